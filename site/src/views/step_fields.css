.steps { display: grid; gap: 0.5rem; padding: 0.9rem; border-radius: 12px; background: var(--desk) }
h3 { font-size: 1rem }

.step { display: grid; grid-template-columns: minmax(0, 1fr) 5rem 5rem 10.5rem 2.25rem; gap: 0.5rem }
.step label, .booking { display: grid; align-content: start; gap: 0.2rem }
.step span { color: var(--muted-foreground); font-size: 0.75rem; font-weight: 600 }
.step input { width: 100%; min-width: 0 }
.step button { align-self: end }

.below { display: flex; flex-wrap: wrap; align-items: center; justify-content: space-between; gap: 0.5rem }
.preview { font-weight: 600 }

@media (width >= 40rem) { .step:not(.first) span { display: none } }

@media (width < 40rem) {
  .step { grid-template-columns: 3.3rem 3.3rem minmax(0, 1fr) 2.25rem; padding-bottom: 0.7rem; border-bottom: 1px solid var(--border) }
  .kind { grid-column: 1 / 4 }
  .kind span, .booking.unused { display: none }
  .step button { grid-area: 1 / 4 }
  .step label:not(.kind) { grid-row: 2 }
  .booking { grid-area: 2 / 3 / 3 / 5 }
}
