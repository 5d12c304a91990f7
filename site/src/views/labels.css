.rank {
  position: relative;
  display: inline-grid;
  flex: none;
  place-items: center;
  width: 1.4rem;
  height: 1.4rem;
  border-radius: 50%;
  background: color-mix(in srgb, var(--fill) 25%, transparent);
  font-size: 0.75rem;
  font-weight: 700;
}

.verdict {
  display: inline-flex;
  align-items: center;
  gap: 0.3em;
  color: var(--tone);
  font-size: 0.8rem;
  font-weight: 600;
}

.promise { color: var(--muted-foreground); font-size: 0.75rem }
.promise.broken { color: var(--amber); font-weight: 600 }
