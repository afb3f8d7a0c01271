.controls {
  display: grid;
  grid-template-columns: repeat(3, 1fr);
  column-gap: 0.4rem;
}

button {
  gap: 0.3rem;
  min-height: 2.6rem;
  padding-inline: 0.4rem;
  border: 0;
  background: var(--paper);
  box-shadow: var(--lift);
  color: var(--ink);
}

button:hover:enabled { background: white; }

[role="status"] { grid-column: 1 / -1; }

.hint {
  margin: 0.6rem 0 0;
  padding: 0.5rem 0.75rem;
  border-radius: 0.75rem;
  background: var(--gem-ink);
  color: white;
  font-size: 0.85rem;
}
