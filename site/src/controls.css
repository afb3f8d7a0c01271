.controls {
  display: grid;
  grid-template-columns: repeat(4, 1fr);
  column-gap: 0.4rem;
}

button {
  flex-direction: column;
  gap: 0.1rem;
  min-height: 2.6rem;
  padding: 0 0.2rem;
  border: 0;
  background: var(--paper);
  box-shadow: var(--lift);
  color: var(--ink);
  font-size: 0.8rem;
  line-height: 1.1;
}

button:hover:enabled { background: white; }

[role="status"] { grid-column: 1 / -1; }

.hint {
  margin: 0.6rem 0 0;
  padding: 0.5rem 0.75rem;
  border-radius: 0.75rem;
  background: var(--gem-ink);
  color: white;
  font-size: 0.85rem;
}

/* Phone. A hint shares the buttons' row, so that it doesn't push the mirage off the screen.
   Finish stays put beyond it, so that a double tap on Hint or on Finish can't press another
   button. */
@media (max-width: 44rem), (max-height: 30rem) {
  .controls { grid-template-columns: repeat(3, 1fr) auto 18%; column-gap: 0; }
  button { min-height: 2.4rem; font-size: 0.72rem; }
  button + button { margin-left: 0.25rem; }
  button:last-of-type { grid-area: 1 / 5; }
  [role="status"] { display: grid; grid-column: auto; }

  .hint {
    align-content: center;
    max-width: 9.5rem;
    margin: 0 0 0 0.25rem;
    padding: 0.2rem 0.4rem;
    font-size: 0.7rem;
    line-height: 1.25;
  }
}
