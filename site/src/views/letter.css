.letter {
  display: grid;
  flex: 1;
  align-content: start;
  gap: 0.7rem;
  padding: 1rem 1.2rem;
  border-radius: 8px;
  background: var(--desk);
  font: 1.02rem/1.45 var(--font-serif);
  white-space: pre-line;
}

.subject { padding-bottom: 0.6rem; border-bottom: 1px solid var(--border); font: 600 0.85rem var(--font-sans) }
.withheld, .too-long { display: flex; align-items: center; gap: 0.5rem; color: var(--amber); font-size: 0.8rem }
.send { display: flex; flex-wrap: wrap; align-items: center; gap: 0.5rem }
.sent-mark { margin-left: auto }
