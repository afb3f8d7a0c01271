header {
  display: grid;
  grid-template-columns: minmax(max-content, 1fr) auto minmax(max-content, 1fr);
  align-items: center;
  gap: 0.5rem 1rem;
  max-width: 90rem;
  margin: 0 auto;
  padding: 0.6rem 1rem 0;
  color: var(--sky-ink);
}

h1 {
  margin: 0;
  color: inherit;
  font-size: 1.7rem;
  line-height: 1.15;
  white-space: nowrap;
}

.stages {
  display: flex;
  gap: 0.2rem;
  padding: 0.25rem;
  border: 0;
  border-radius: 1rem;
  background: rgb(255 246 228 / 0.8);
  box-shadow: none;
}

.stages :global([role="tab"]) {
  flex: 1;
  justify-content: center;
  gap: 0.4rem;
  margin: 0;
  padding: 0.45rem 0.8rem;
  border: 0;
  border-radius: 0.75rem;
  box-shadow: none;
  color: var(--ink);
}

.stages :global([aria-selected="true"]) {
  background: var(--ink);
  color: var(--paper);
}

.days {
  display: flex;
  align-items: center;
  margin: 0 0 0 -0.4rem;
  color: inherit;
  font-size: 0.85rem;
}

/* Where the row is short of room, the date goes under its number. */
.date { line-height: 1.1; }
.date span { white-space: nowrap; }

.days button {
  flex: none;
  display: grid;
  place-items: center;
  width: auto;
  min-width: 1.75rem;
  height: 1.75rem;
  border-radius: 0.5rem;
  color: inherit;
}

.days button:disabled { opacity: 0.35; }

.days .today {
  padding: 0 0.5rem;
  background: var(--paper);
  color: var(--ink);
}

.tools {
  display: flex;
  justify-content: end;
  gap: 0.4rem;
}

.tools button {
  min-height: 2.5rem;
  padding-inline: 0.75rem;
  border: 0;
  background: rgb(255 246 228 / 0.8);
  box-shadow: none;
  color: var(--ink);
}

.tools button:hover { background: white; }

/* Tablet. */
@media (max-width: 60rem), (max-height: 30rem) {
  .tools .wide-only { display: none; }
}

/* Narrow tablet. The stars go under each tab's name, to leave room for the title and the day. */
@media (44rem < width <= 52rem) and (height > 30rem) {
  .stages :global([role="tab"]) { flex-direction: column; gap: 0; padding-block: 0.25rem; }
}

/* Phone. */
@media (max-width: 44rem), (max-height: 30rem) {
  header {
    grid-template-columns: 1fr auto;
    gap: 0 0.2rem;
    max-width: 33rem;
    padding: 0.2rem 0.5rem 0;
  }

  h1 { font-size: 1.2rem; }
  .days { font-size: min(0.85rem, 3.25vw); }

  .stages {
    grid-area: 2 / 1 / auto / -1;
    padding: 0.15rem;
  }

  .stages :global([role="tab"]) {
    min-height: 2.1rem;
    padding: 0 0.2rem;
    font-size: 0.85rem;
  }
}

/* Narrow phone. A scroll bar may take some of even the narrowest window. */
@media (max-width: 21rem) {
  .stages :global([role="tab"]) { gap: 0.15rem; }
}

/* Sideways. */
@media (max-height: 30rem) and (min-width: 35rem) {
  header { grid-template-columns: 1fr auto auto; gap: 0.4rem; max-width: none; }
  hgroup { display: flex; flex-wrap: wrap; align-items: center; gap: 0 0.6rem; }
  .stages { grid-area: auto; }
  .stages :global([role="tab"]) { padding-inline: 0.4rem; font-size: 0.8rem; }
}

/* Narrow sideways. */
@media (max-height: 30rem) and (35rem <= width <= 44rem) {
  .stages :global([role="tab"]) { flex-direction: column; gap: 0; }
}
