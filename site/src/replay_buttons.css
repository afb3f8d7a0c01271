button {
  min-height: 2.2rem;
  padding: 0 0.4rem;
  font-size: 0.8rem;
  white-space: nowrap;
}

button:not(.primary) { background: var(--well); }

.watch-best {
  min-height: 1.7rem;
  font-size: 0.75rem;
}

.friend {
  display: grid;
  gap: 0.35rem;
  margin-bottom: 0.75rem;
}

.friend p {
  margin: 0;
  color: var(--gem-ink);
  font-size: 0.9rem;
  font-weight: 700;
}

.replay {
  display: grid;
  grid-template-columns: repeat(3, auto);
  gap: 0.35rem;
  margin-bottom: 0.75rem;
}

.caption {
  grid-column: 1 / -1;
  font-size: 0.9rem;
  line-height: 1.25;
}

.caption p {
  margin: 0;
  color: var(--ember);
  font-weight: 700;
  white-space: nowrap;
}

.mine {
  display: grid;
  grid-auto-flow: column;
  grid-column: 1 / -1;
  gap: inherit;
}

.mine button { padding: 0 0.2rem; font-size: 0.72rem; white-space: normal; }

/* Phone. */
@media (max-width: 44rem), (max-height: 30rem) {
  button { min-height: 2rem; padding: 0 0.2rem; font-size: 0.72rem; }
  .watch-best { min-height: 1.5rem; padding: 0; border-radius: 0.4rem; font-size: 0.62rem; }

  .friend { grid-column: 1 / -1; grid-template-columns: 1fr auto; align-items: center; margin: 0; }
  .friend p { font-size: 0.72rem; line-height: 1.1; }
  .friend button { min-height: 1.5rem; padding: 0 0.5rem; border-radius: 0.4rem; }

  .replay { grid-template-columns: auto repeat(3, 1fr); align-content: center; gap: 0.25rem; margin: 0; }
  .caption { grid-column: auto; align-self: center; font-size: 0.72rem; }
}
