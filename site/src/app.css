main {
  display: grid;
  grid-template-columns: minmax(0, 1fr);
  gap: 2rem;
  max-width: 86rem;
  margin: auto;
  padding: 1.25rem clamp(0.75rem, 2.5vw, 2rem) 3rem;
}
