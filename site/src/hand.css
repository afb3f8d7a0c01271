.hand {
  display: grid;
  gap: 0.9rem;
}

ol {
  display: flex;
  align-items: end;
  gap: 0.35rem;
  height: 3.1rem;
  margin: 0;
  padding: 0;
  list-style: none;
}

.tile {
  width: 2.4rem;
  height: 2.3rem;
  font-size: 1.2rem;
}

.tile.next {
  width: 3.6rem;
  height: 3.1rem;
  margin-right: 0.25rem;
  font-size: 2rem;
  outline: 2px solid var(--ink);
}

.wind li {
  display: grid;
  flex: 1;
  align-content: center;
  height: 100%;
  border-radius: 0.5rem;
  background: var(--well);
  font-size: 1.3rem;
  font-weight: 700;
  line-height: 1.15;
  text-align: center;
}

.wind small {
  color: var(--soft-ink);
  font-size: 0.7rem;
}
