.mirage {
  display: grid;
  gap: 0.6rem;
}

.pictures {
  display: grid;
  grid-template-columns: 1fr 1fr;
  gap: 0.5rem;
}

figure {
  container-type: inline-size;
  margin: 0;
}

figcaption {
  margin-top: 0.2rem;
  color: var(--soft-ink);
  font-size: 0.7rem;
  text-align: center;
}

.stacks {
  display: grid;
  grid-template: repeat(5, minmax(0, 1fr)) / repeat(5, minmax(0, 1fr));
  gap: 2px;
  aspect-ratio: 1;
  padding: 4px;
  border-radius: 0.55rem;
  background: #8f4824;
  font-size: 11.5cqi;
}

.stacks span { border-radius: 4px; }
.bare { background: rgb(60 20 5 / 0.3); }
.idle .stacks { background: var(--well); }
.idle .bare { background: var(--paper); }
.height-1:not(.gem) { background: #fdf0d5; }
.height-3:not(.gem) { background: #f59a4e; }
.same:not(.word) { opacity: 0.6; }
.tile.word { outline: 2px solid white; }
.tile.word:not(.gem) { background: white; }

.reading {
  display: grid;
  align-content: start;
  gap: 0.3rem;
  min-height: 5.6rem;
  font-size: 0.85rem;
}

.reading h2, .reading p { margin: 0; }

.again {
  color: var(--ember);
  font-weight: 700;
}

/* Phone. The words and points come first, and the pictures may be below the screen. */
@media (max-width: 44rem), (max-height: 30rem) {
  .mirage { gap: 0.3rem; }
  .pictures { grid-template-columns: repeat(2, minmax(0, 8rem)); justify-content: center; }
  .stacks { gap: 1px; padding: 3px; font-size: 13cqi; }
  figcaption { margin-top: 0; font-size: 0.62rem; }

  .reading {
    order: -1;
    grid-template-columns: 1fr auto;
    align-items: baseline;
    gap: 0.15rem;
    min-height: 4.4rem;
    font-size: 0.75rem;
    line-height: 1.3;
  }

  .reading p, .reading :global(ul) { grid-column: 1 / -1; }
  .reading .again { grid-area: 1 / 2; }
}
