@import "stet/look";

@palette { color: #4644b8; gray: warm }

:root {
  --font-serif: "Iowan Old Style", "Palatino Linotype", Palatino, Georgia, "Liberation Serif", serif;
  --desk: light-dark(#f7f4ee, #161513);
  --paper: light-dark(#fff, #22201d);
  --well: light-dark(#eeeae1, #1c1b18);
  --green: light-dark(#17754f, #63d0a0);
  --teal: light-dark(#0f6c80, #6cc9dc);
  --amber: light-dark(#965c00, #f0b443);
  --red: light-dark(#b8342c, #ff8f85);
  --indigo: light-dark(#4644b8, #aaa9ff);
  --top-bar: 3.1875rem;
  scroll-padding-top: 4.5rem;
}

/* Buttons are taller under a finger. */
@media (pointer: coarse) { :root { --top-bar: 3.9375rem } }

html, body { background: var(--desk) }
h1, h2, h3, h4, p { margin: 0 }

/* An outlook has the same color wherever it's shown: --tone for text, and --fill for shapes. */
[data-outlook] { --tone: var(--muted-foreground); --fill: light-dark(#bdb7ab, #66615a) }
[data-outlook=safe], [data-outlook=accepted] { --tone: var(--green); --fill: #3fb383 }
[data-outlook=promised] { --tone: var(--teal); --fill: #45a9bd }
[data-outlook=uncertain], [data-outlook=overdue] { --tone: var(--amber); --fill: #eba92f }
[data-outlook=late], [data-outlook=no_free_day] { --tone: var(--red); --fill: #e5675d }
[data-outlook=best_offer], [data-outlook=waiting], [data-outlook=to_decline], [data-outlook=to_withdraw] { --tone: var(--indigo); --fill: #7f7de6 }

.part { display: grid; grid-template-columns: minmax(0, 1fr); gap: 0.9rem }
.part > header h2 { font: 600 1.6rem/1.2 var(--font-serif) }
.part > header p { margin-top: 0.2rem; color: var(--muted-foreground) }

.paper {
  border: 1px solid var(--border);
  border-radius: 12px;
  background: var(--paper);
  box-shadow: 0 1px 2px #0000000d;
}
