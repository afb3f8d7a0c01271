header {
  padding: 0.75rem 1.5rem;
  color: var(--sky-ink);
}

main {
  display: grid;
  justify-content: center;
  grid-template-columns: min(100%, 100dvh - 6rem);
}
