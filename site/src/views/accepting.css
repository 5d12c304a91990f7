.accepting { width: 38rem; max-width: calc(100vw - 1rem); overflow-wrap: anywhere }
h2 { font: 600 1.5rem var(--font-serif) }
.stack { gap: 1rem }
footer { justify-content: end; margin-top: 0.25rem }
