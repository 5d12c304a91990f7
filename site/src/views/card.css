.application { display: grid; flex: 1; gap: 0.3rem; padding: 0.65rem; font-size: 0.8rem; overflow-wrap: anywhere }
.title { display: flex; align-items: center; gap: 0.4rem; padding-right: 1.1rem }
h4 { font-size: 0.9rem; line-height: 1.2 }
h4 button { white-space: normal }
h4 button:hover { text-decoration: underline }
.outcome { display: grid; margin-top: 0.2rem }
.firm { display: flex; align-items: center; justify-content: space-between; font-weight: 600 }

.next { display: flex; flex-wrap: wrap; align-items: center; gap: 0.4rem 0.2rem; margin-top: 0.2rem; padding-top: 0.5rem; border-top: 1px solid var(--border) }
.next p { display: grid; flex: 1 }
.next span { color: var(--muted-foreground); font-size: 0.75rem }
.next .overdue { color: var(--amber); font-weight: 600 }
.answers { display: flex; flex-basis: 100%; gap: 0.3rem }
.answers button { flex: 1; padding-inline: 0.2rem }
