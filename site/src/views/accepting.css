.accepting { width: 38rem; max-width: calc(100vw - 1rem); overflow-wrap: anywhere }
h2 { font: 600 1.5rem var(--font-serif); outline: none }
.stack { gap: 1rem }
form { max-width: none }
footer { justify-content: end }
