.lane { display: grid; flex: 1; grid-template-columns: var(--names) 1fr; min-height: 4rem }

.who {
  position: sticky;
  left: 0;
  z-index: 3;
  display: flex;
  align-items: center;
  gap: 0.6rem;
  padding: 0.3rem 0.4rem 0.3rem 2.1rem;
  border-right: 1px solid var(--border);
  background: var(--paper);
}

.who div { display: grid; min-width: 0; line-height: 1.3 }
.who button { display: flex; justify-content: start; min-width: 0 }
.who button:hover { text-decoration: underline }
.who strong { overflow: hidden; text-overflow: ellipsis; white-space: nowrap }

.track { position: relative; display: flex; align-items: center; font-size: 0.78rem }
.remark { color: var(--tone) }

.bar {
  position: absolute;
  display: flex;
  align-items: center;
  height: 1.5rem;
  border-radius: 6px;
  background: color-mix(in srgb, var(--fill) 45%, var(--paper));
  box-shadow: inset 0 0 0 1.5px var(--fill);
  font-weight: 600;
  white-space: nowrap;
}

/* Words cover a deadline's line, so that it never strikes them through. */
.bar span, .remark { z-index: 2; margin-inline: 0.25rem; padding-inline: 0.25rem; border-radius: 4px }
.bar span { position: absolute; background: inherit }
.bar.short span, .remark { background: var(--paper) }
.bar.short span { left: 100% }
.bar.short.near-end span { right: 100%; left: auto }

/* The extension follows an offer's bar, so a label that doesn't fit goes above it. */
[data-outlook=best_offer] .bar.short span { bottom: 100%; left: 0 }

.extension {
  position: absolute;
  display: grid;
  place-content: center;
  height: 1.5rem;
  border: 1.5px dashed var(--fill);
  border-radius: 6px;
  background: repeating-linear-gradient(135deg, var(--paper) 0 5px, color-mix(in srgb, var(--fill) 16%, var(--paper)) 0 10px);
  color: var(--tone);
  font-weight: 600;
  white-space: nowrap;
}

/* The quick route runs above the bar and the slow one below, and each bends in to meet it. */
.route { position: absolute; inset-inline: 0; height: 0.55rem }
.quick { bottom: calc(50% + 0.75rem) }
.slow { top: calc(50% + 0.75rem) }
.line { height: 100%; border: 0 solid var(--fill) }
.quick .line { border-width: 2px 2px 0 0; border-top-right-radius: 0.5rem }
.slow .line { border-width: 0 2px 2px 0; border-style: dotted; border-bottom-right-radius: 0.5rem }

.stop { position: absolute; width: 12px; height: 12px; margin-left: -6px; border: 2px solid var(--fill); border-radius: 50% }
.quick .stop { top: -5px; background: var(--fill) }
.slow .stop { bottom: -5px; background: var(--paper) }

/* It sits on the bar's upper edge, clear of the dates that are written in it. */
.promised-day { position: absolute; z-index: 2; bottom: calc(50% + 0.7rem); width: 11px; height: 11px; margin-left: -5.5px; rotate: 45deg; background: var(--foreground); box-shadow: 0 0 0 2px var(--paper) }

@media (prefers-reduced-motion: no-preference) {
  .bar, .line, .stop { transition: left 0.25s, width 0.25s, background-color 0.25s }
}

@media (width < 40rem) {
  .lane { grid-template: minmax(2.25rem, auto) 3.75rem / 1fr }
  .who { justify-self: start; width: calc(100vw - 1.5rem); border: 0 }
  .who div { grid-template-columns: auto auto; align-items: center; column-gap: 0.6rem; white-space: nowrap }
  .who div > :global(.promise) { grid-column: 1 / -1 }
}
