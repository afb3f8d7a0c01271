.hand {
  display: grid;
  gap: 0.9rem;
}

ol {
  display: flex;
  align-items: end;
  gap: 0.35rem;
  height: 3.1rem;
  margin: 0;
  padding: 0;
  list-style: none;
}

.spent {
  margin: 0;
  border: 2px dashed #dcc39a;
  border-radius: 0.45rem;
}

.tile, .spent {
  width: 2.4rem;
  height: 2.3rem;
  font-size: 1.2rem;
}

.tile.next {
  width: 3.6rem;
  height: 3.1rem;
  margin-right: 0.25rem;
  font-size: 2rem;
  outline: 2px solid var(--ink);
}

.wind li {
  display: grid;
  flex: 1;
  align-content: center;
  height: 100%;
  border-radius: 0.5rem;
  background: var(--well);
  font-size: 1.3rem;
  font-weight: 700;
  line-height: 1.15;
  text-align: center;
}

.wind small {
  color: var(--soft-ink);
  font-size: 0.7rem;
}

/* Phone. */
@media (max-width: 44rem), (max-height: 30rem) {
  .hand { grid-template-columns: auto 1fr; gap: 0.7rem; }
  ol { gap: 0.2rem; height: 1.9rem; }
  .tile, .spent { width: 1.7rem; height: 1.6rem; font-size: 1rem; }
  .tile.next { width: 2.5rem; height: 1.9rem; font-size: 1.4rem; }
  .wind li { font-size: 1rem; line-height: 1.05; }
  .wind small { font-size: 0.6rem; }
}
