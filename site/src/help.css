.help {
  width: min(36rem, 100vw - 1.5rem);
  max-width: none;
  background: var(--paper);
  color: var(--ink);
}

h2 {
  margin: 0;
  font: 700 1.7rem var(--font-heading);
  outline: none;
}

ol {
  display: grid;
  gap: 0.6rem;
  margin: 0.75rem 0;
  padding: 0;
  list-style: none;
}

li {
  display: grid;
  grid-template-columns: 5.5rem 1fr;
  align-items: center;
  gap: 0.9rem;
  margin: 0;
}

p {
  margin: 0;
  font-size: 0.9rem;
}

.sketch {
  display: flex;
  align-items: center;
  justify-content: center;
  gap: 2px;
  height: 4.75rem;
  border-radius: 0.75rem;
  background: #8f4824;
}

.tile {
  width: 1.5rem;
  height: 1.35rem;
  border-radius: 0.3rem;
  font-size: 0.85rem;
}

.pile { flex-direction: column; gap: 0; }
.pile .tile { width: 2.6rem; height: 0.95rem; font-size: 0.6rem; }
.pile .tile:first-child { height: 1.8rem; background: #f59a4e; font-size: 1.2rem; }
.pile .tile:last-child { background: #fdf0d5; }

.burst {
  display: grid;
  grid: ". north ." "west . east" ". south .";
  place-content: center;
  gap: 0;
}

.burst :nth-child(1) { grid-area: north; }
.burst :nth-child(2) { grid-area: west; }
.burst :nth-child(3) { grid-area: east; }
.burst :nth-child(4) { grid-area: south; }
.word .tile { background: white; box-shadow: 0 0 0.6rem #ffe296; }

.points { color: var(--soft-ink); }
.about-button { margin-top: 0.6rem; }
details p { margin-bottom: 0.5rem; }
.primary { width: 100%; }
