.controls {
  display: flex;
  gap: 0.4rem;
}

button {
  flex: 1;
  gap: 0.3rem;
  min-height: 2.6rem;
  padding-inline: 0.4rem;
  border: 0;
  background: var(--paper);
  box-shadow: var(--lift);
  color: var(--ink);
}

button:hover:enabled { background: white; }
