.timeline { --names: 15.5rem; --free: color-mix(in srgb, #3d9be0 13%, transparent); overflow: clip }

.scroller { overflow-x: auto }
.pinned { position: sticky; top: var(--top-bar); z-index: 5; background: var(--paper); scrollbar-width: none }
.chart { min-width: calc(var(--names) + var(--days) * 1.5rem) }
.head { display: grid; grid-template-columns: var(--names) 1fr; border-bottom: 1px solid var(--border) }

.corner {
  position: sticky;
  left: 0;
  z-index: 3;
  display: grid;
  align-content: end;
  padding: 0.5rem 0.9rem;
  background: var(--paper);
  font-weight: 600;
}

.lanes { position: relative }
/* What takes the focus is scrolled clear of the dates. */
.lanes :global(:is(button, [tabindex])) { scroll-margin-top: 4.5rem }
.no-lanes { width: var(--names); padding: 1.5rem 0.9rem; color: var(--muted-foreground) }

/* A row and its handle take no width from a lane, which has to line up with the days above it. */
.ranking { gap: 0; min-height: 0 }

.ranking :global(.sortable-row) {
  gap: 0;
  padding: 0;
  border-width: 0 0 1px;
  border-color: color-mix(in srgb, var(--border) 60%, transparent);
  border-radius: 0;
  background: none;
}

.ranking :global(.sortable-handle) { position: sticky; left: 0; z-index: 4; width: 2rem; min-width: 0; margin: 0 -2rem 0 0 }

.backdrop { position: absolute; inset: 0 0 0 var(--names); display: flex; pointer-events: none }
.stripe { flex: 1 }
.stripe.weekend { background: color-mix(in srgb, var(--well) 55%, transparent) }
.stripe.free { background: var(--free) }

.deadline { position: absolute; z-index: 2; inset-block: 0; margin-left: -1px; border-left: 2px dotted var(--tone) }
.deadline[data-outlook=best_offer] { border-left-style: solid }

.deadline span {
  position: absolute;
  right: 0;
  bottom: 0;
  padding: 0.1rem 0.4rem;
  border-radius: 6px 0 0;
  background: var(--tone);
  color: var(--paper);
  font-size: 0.7rem;
  font-weight: 700;
  white-space: nowrap;
}

.deadline span.after { right: auto; border-radius: 0 6px 0 0 }

footer {
  display: flex;
  flex-wrap: wrap;
  align-items: center;
  justify-content: space-between;
  gap: 0.6rem 2rem;
  padding: 0.6rem 0.9rem;
  border-top: 1px solid var(--border);
  font-size: 0.8rem;
}

.legend { display: flex; flex-wrap: wrap; gap: 0.2rem 1rem; margin: 0; padding: 0; color: var(--muted-foreground) }
.legend li { display: flex; align-items: center; gap: 0.4rem; margin: 0 }
.legend i { width: 0.65rem; height: 0.65rem; border: 2px solid; border-radius: 1rem }
.legend .key-answer { width: 1.5rem; border-radius: 3px; background: currentColor }
.legend .key-quick { background: currentColor }
.legend .key-promise { border-radius: 0; background: currentColor; rotate: 45deg }

/* On a phone each name goes above its lane, so that the days get the whole width. */
@media (width < 40rem) {
  .timeline { --names: 0rem }
  .head { display: block }
  .corner { display: none }
  .no-lanes { width: auto }
  .ranking :global(.sortable-handle) { align-self: start; height: 2.25rem; min-height: 0 }
}
