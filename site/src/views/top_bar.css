header {
  position: sticky;
  top: 0;
  z-index: 10;
  display: flex;
  align-items: center;
  gap: 0 clamp(0.5rem, 3vw, 2.5rem);
  height: var(--top-bar);
  padding: 0 calc(max(0px, 50% - 43rem) + clamp(0.75rem, 2.5vw, 2rem));
  border-bottom: 1px solid var(--border);
  background: var(--paper);
}

.name { display: flex; align-items: center; gap: 0.6rem; font: 600 1.2rem var(--font-serif) }
nav { display: flex; gap: 1.4rem }
nav a { color: var(--muted-foreground); font-weight: 500; text-decoration: none }
nav a:hover { color: var(--foreground) }
.tools { display: flex; gap: 0.25rem; margin-left: auto }

@media (width < 56rem) { nav { display: none } }
@media (width < 36rem) { .name span { display: none } }
