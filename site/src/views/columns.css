.stages { display: grid; grid-template-columns: repeat(6, minmax(0, 1fr)); gap: 0.5rem }
@media (width < 72rem) { .stages { grid-template-columns: repeat(3, minmax(0, 1fr)) } }
@media (width < 40rem) { .stages { grid-template-columns: minmax(0, 1fr) } }

.stage { display: flex; flex-direction: column; padding: 0.4rem; border-radius: 16px; background: var(--well) }

h3 {
  display: flex;
  justify-content: space-between;
  padding: 0.4rem 0.5rem 0.6rem;
  font-size: 0.75rem;
  letter-spacing: 0.06em;
  text-transform: uppercase;
}

h3 span { color: var(--muted-foreground) }

.cards { flex: 1; gap: 0.4rem }
.cards :global(.sortable-row) { position: relative; padding: 0; border-radius: 11px; background: var(--paper) }
.cards :global(.sortable-handle) { position: absolute; top: 0.35rem; right: 0 }
