.summary { display: grid; grid-template-columns: minmax(0, 7fr) minmax(0, 5fr); align-items: center; gap: 1.2rem 3rem; overflow-wrap: anywhere }
/* There is room for a few moves, so that the timeline stays still as they come and go. */
.summary:has(.moves) { min-height: 11.5rem }
@media (width < 56rem) { .summary { grid-template-columns: minmax(0, 1fr) } }

h1 { font: 600 clamp(1.8rem, 3.6vw, 2.9rem)/1.08 var(--font-serif); text-wrap: balance }
hgroup p { max-width: 38rem; margin-top: 0.7rem; font-size: 1.1rem }
button { margin-top: 1.2rem }

.moves { display: grid; gap: 0.6rem; padding: 1.1rem 1.3rem; border-radius: 12px; background: #2b2a5c; color: #fff }
h2 { color: #f0b443; font-size: 0.75rem; letter-spacing: 0.08em; text-transform: uppercase }
ol { display: grid; gap: 0.35rem; margin: 0; padding-left: 1.3rem; font-size: 0.95rem }
li { margin: 0 }
li::marker { color: #f0b443; font-weight: 700 }
a { color: inherit; outline-color: #fff; text-decoration-color: #ffffff70; text-underline-offset: 3px }
.moves p { color: #c9c8ee; font-size: 0.8rem }
.moves .shared { color: #f0b443; font-size: 0.9rem }
.sent { color: #c9c8ee }
.sent a { text-decoration-line: line-through }
