.score {
  display: grid;
  grid-template-columns: auto 1fr;
  align-items: baseline;
  padding-bottom: 0.6rem;
}

.score h2 { margin: 0; }

.score strong { grid-area: 2 / 1; font: 700 2.8rem/1.1 var(--font-heading); font-variant-numeric: lining-nums; }
.score small { grid-area: 1 / 2; line-height: 1; text-align: right; }
.score :global(button) { grid-area: 2 / 2; place-self: center end; }

small {
  color: var(--soft-ink);
  font-size: 0.75rem;
  font-weight: 400;
}

ul {
  display: grid;
  gap: 0.55rem;
  margin: 0;
  padding: 0.75rem 0 0;
  border-top: 1px solid var(--well);
  font-size: 0.9rem;
  list-style: none;
}

li {
  display: flex;
  align-items: start;
  gap: 0.5rem;
  margin: 0;
}

li :global(.star) { font-size: 1.2rem; }

.buried {
  display: grid;
  gap: 0.25rem;
}

.clue { text-wrap: balance; }

.gems {
  display: flex;
  gap: 0.2rem;
}

.gems .tile {
  width: 1.75em;
  height: 1.75em;
  font-size: 1.1rem;
}

/* Tablet. Where the goals are above the mirage, a replay's buttons take their place. */
@media (max-width: 60rem), (max-height: 30rem) {
  :global(.replay) + ul { display: none; }
}

/* Phone. */
@media (max-width: 44rem), (max-height: 30rem) {
  .scoreboard {
    display: grid;
    grid-template-columns: 3.9rem 1fr;
    gap: 0.2rem 0.3rem;
    line-height: 1.3;
  }

  /* There's always room for Watch best, so that the dune stays put when it comes. */
  .score { display: block; min-height: 4.45rem; padding: 0; }
  .score h2 { line-height: 1; }
  .score :global(button) { display: flex; width: 100%; }
  .score strong { display: block; font-size: 1.5rem; line-height: 1; }
  .score small { display: block; line-height: 1.2; text-align: left; }
  small { font-size: 0.64rem; }
  ul { display: flex; flex-wrap: wrap; gap: 0.15rem 0.5rem; padding: 0; border: 0; font-size: 0.7rem; }
  li { gap: 0.2rem; }
  li:first-child { width: 100%; }
  li :global(.star) { font-size: 0.85rem; }

  .buried {
    display: flex;
    flex-wrap: wrap;
    gap: 0 0.4rem;
  }

  .gems { gap: 2px; }
  .gems .tile { width: 1.5em; height: 1.5em; border-radius: 0.3rem; font-size: 0.8rem; }
  .clue { width: 100%; }
}
