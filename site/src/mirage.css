.mirage {
  display: grid;
  gap: 0.6rem;
}

.pictures {
  display: grid;
  grid-template-columns: 1fr 1fr;
  gap: 0.5rem;
}

figure {
  container-type: inline-size;
  margin: 0;
}

figcaption {
  margin-top: 0.2rem;
  color: var(--soft-ink);
  font-size: 0.7rem;
  text-align: center;
}

.stacks {
  display: grid;
  grid-template: repeat(5, minmax(0, 1fr)) / repeat(5, minmax(0, 1fr));
  gap: 2px;
  aspect-ratio: 1;
  padding: 4px;
  border-radius: 0.55rem;
  background: #8f4824;
  font-size: 11.5cqi;
}

.stacks span { border-radius: 4px; }
.bare { background: rgb(60 20 5 / 0.3); }
.idle .stacks { background: var(--well); }
.idle .bare { background: var(--paper); }
.height-1:not(.gem) { background: #fdf0d5; }
.height-3:not(.gem) { background: #f59a4e; }
.same:not(.word) { opacity: 0.6; }
.tile.word { outline: 2px solid white; }
.tile.word:not(.gem) { background: white; }

.reading {
  display: grid;
  align-content: start;
  gap: 0.3rem;
  min-height: 5.6rem;
  font-size: 0.85rem;
}

.reading h2, .reading p { margin: 0; }

.again {
  color: var(--ember);
  font-weight: 700;
}

@media (max-width: 44rem) {
  .mirage { grid-template-columns: 54% minmax(0, 1fr); }
  .pictures { gap: 0.3rem; }
  .stacks { gap: 1px; padding: 3px; font-size: 13cqi; }
  figcaption { margin-top: 0; font-size: 0.62rem; }
  .reading { gap: 0.15rem; font-size: 0.75rem; }
}
