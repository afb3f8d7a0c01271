.unsaved {
  position: fixed;
  inset: auto 1rem 1rem;
  z-index: 10;
  display: flex;
  align-items: center;
  gap: 1rem;
  width: fit-content;
  margin-inline: auto;
  padding: 0.6rem 1rem;
  border-radius: 0.75rem;
  background: var(--ink);
  color: var(--paper);
}

.unsaved button {
  flex: none;
  min-height: 2rem;
  color: inherit;
  text-decoration: underline;
}
