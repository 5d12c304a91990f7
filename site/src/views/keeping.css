.example, footer { display: flex; flex-wrap: wrap; align-items: center; gap: 0.4rem }
.example p, footer p { margin-right: auto }

.example {
  margin-bottom: -0.75rem;
  padding: 0.45rem 0.5rem 0.45rem 0.9rem;
  border-radius: 10px;
  background: color-mix(in srgb, #eba92f 20%, var(--paper));
}

.example button { background: var(--paper) }
footer { padding-top: 1rem; border-top: 1px solid var(--border); color: var(--muted-foreground) }
