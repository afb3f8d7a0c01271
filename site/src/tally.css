.finds p {
  margin: 0;
  color: var(--soft-ink);
  font-size: 0.85rem;
}

ul {
  display: flex;
  flex-wrap: wrap;
  gap: 0.3rem;
  margin: 0;
  padding: 0;
  list-style: none;
}

li {
  margin: 0;
  padding: 0.1rem 0.5rem;
  border-radius: 0.45rem;
  background: var(--well);
  font-size: 0.8rem;
  white-space: nowrap;
}

li small { color: var(--ember); }
li.buried { background: var(--gem); }
li.buried small { color: inherit; }
li.rest { display: none; }

.bar {
  display: flex;
  height: 0.6rem;
  overflow: hidden;
  border-radius: 0.3rem;
}

.bar span { transition: flex-grow 0.3s; }
.on-dune { background: #eeb352; }
.in-words { background: var(--ember); }
.off-edge { background: #a899b5; }

dl {
  display: grid;
  gap: 0.1rem;
  margin: 0.5rem 0 0;
  font-size: 0.85rem;
}

dl div {
  display: flex;
  justify-content: space-between;
}

dt {
  color: inherit;
  font-weight: 400;
}

dd {
  margin: 0;
  font-weight: 700;
  font-variant-numeric: tabular-nums;
}

i {
  display: inline-block;
  width: 0.6rem;
  height: 0.6rem;
  margin-right: 0.45rem;
  border-radius: 50%;
}

/* Phone. */
@media (max-width: 44rem), (max-height: 30rem) {
  ul { gap: 0.15rem; }
  li { padding: 0 0.3rem; font-size: 0.68rem; }
  li small { font-size: 0.6rem; }
  li.wide-only { display: none; }
  li.rest { display: block; }
}
