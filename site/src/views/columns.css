.stages { display: grid; grid-template-columns: repeat(6, minmax(0, 1fr)); gap: 0.5rem }
@media (width < 72rem) { .stages { grid-template-columns: repeat(3, minmax(0, 1fr)) } }
@media (width < 40rem) { .stages { grid-template-columns: minmax(0, 1fr) } }

.stage { display: flex; flex-direction: column; padding: 0.4rem; border-radius: 16px; background: var(--well) }

h3 {
  display: flex;
  justify-content: space-between;
  padding: 0.4rem 0.5rem 0.6rem;
  font-size: 0.75rem;
  letter-spacing: 0.06em;
  text-transform: uppercase;
}

h3 span { color: var(--muted-foreground) }

.application { display: grid; gap: 0.3rem; padding: 0.65rem; font-size: 0.8rem; overflow-wrap: anywhere }
.title { display: flex; align-items: center; gap: 0.4rem }
h4 { font-size: 0.9rem; line-height: 1.2 }
h4 button { white-space: normal }
h4 button:hover { text-decoration: underline }
.outcome { display: grid; margin-top: 0.2rem }
