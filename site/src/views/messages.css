header { display: flex; flex-wrap: wrap; align-items: end; justify-content: space-between; gap: 0.6rem }

.requests { display: grid; grid-template-columns: repeat(auto-fill, minmax(min(100%, 28rem), 1fr)); gap: 1rem }

.nothing { padding: 1.2rem; border-radius: 12px; background: var(--well); color: var(--muted-foreground) }
