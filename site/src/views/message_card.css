.request {
  display: flex;
  flex-direction: column;
  gap: 0.7rem;
  padding: 1.1rem;
  border-top: 4px solid var(--fill);
  overflow-wrap: anywhere;
}

h3 { display: flex; align-items: center; gap: 0.5rem; color: var(--tone); font-size: 1.1rem }
