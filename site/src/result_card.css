.veil {
  position: absolute;
  inset: 5.15% 5.15% 3.95%;
  border-radius: 5%;
  background: rgb(45 16 4 / 0.55);
  animation: arrive 0.5s;
  display: grid;
  place-items: center;
}

.result-card {
  display: grid;
  justify-items: center;
  gap: 0.2rem;
  width: min(21rem, 92%);
  padding: 1.25rem;
  box-shadow: 0 0.75rem 3rem rgb(40 12 0 / 0.6);
  text-align: center;
}

.arriving .result-card { pointer-events: none; }

.earned-here { font-size: 2.2rem; line-height: 1; }
strong { font: 700 2rem/1.2 var(--font-heading); font-variant-numeric: lining-nums; }

p {
  margin: 0;
  font-size: 0.9rem;
}

.streak { color: var(--ember); }

.onward {
  display: flex;
  flex-wrap: wrap;
  gap: 0.5rem;
  width: 100%;
  margin-top: 0.75rem;
}

.onward button { flex: 1; padding-inline: 0.4rem; }
.onward button:not(.primary) { background: var(--well); }
.onward .primary, .onward p, .onward .challenge { flex-basis: 100%; }

/* On a small dune, the card shrinks to stay within it. */
@container (max-width: 25rem) {
  .result-card { gap: 0.1rem; width: 96%; padding: 2.5cqi; }
  .earned-here { font-size: 8cqi; }
  strong { font-size: 7.5cqi; }
  p { font-size: 3.9cqi; line-height: 1.35; }
  .onward { gap: 1.5cqi; margin-top: 1.5cqi; }
  .onward button { padding: 0 0.2rem; font-size: 4.2cqi; line-height: 1.15; white-space: normal; }
  .onward .challenge { flex-basis: 0; }
}

@keyframes arrive {
  from { opacity: 0; }
}
