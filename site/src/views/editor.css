.editor { width: 46rem; max-width: calc(100vw - 1rem) }
h2 { font: 600 1.5rem var(--font-serif) }
form { max-width: none }
.fields { display: grid; grid-template-columns: repeat(3, minmax(0, 1fr)); gap: 0.8rem }
.forget { align-self: end; justify-self: start }
footer { justify-content: end }
.delete { margin-right: auto }

@media (width < 40rem) { .fields { grid-template-columns: repeat(2, minmax(0, 1fr)) } }
