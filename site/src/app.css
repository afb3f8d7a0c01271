.playfield {
  display: grid;
  grid-template-columns: 16rem minmax(0, clamp(28rem, 100dvh - 6rem, 54rem)) 18rem;
  justify-content: center;
  padding: 0 1rem 0.75rem;
}

.beside {
  display: grid;
  grid-template-columns: minmax(0, 1fr);
  align-content: start;
  gap: 0.75rem;
  padding-top: 2.2rem;
}

/* On a tablet the dune keeps one column beside it, and on a phone none. */
@media (max-width: 60rem) {
  .playfield {
    grid-template-columns: minmax(0, clamp(20rem, 100dvh - 6rem, 44rem)) 17rem;
    grid-template-areas: "board goals" "board hand" "board controls" "finds mirage" "ledger mirage";
    grid-template-rows: repeat(4, auto) 1fr;
    align-items: start;
    gap: 0.6rem;
    margin-top: 0.6rem;
  }

  .beside { display: contents; }
  .middle { grid-area: board; }
  .playfield :global(.goals) { grid-area: goals; }
  .playfield :global(.hand) { grid-area: hand; }
  .playfield :global(.controls) { grid-area: controls; }
  .playfield :global(.mirage) { grid-area: mirage; }
  .playfield :global(.finds) { grid-area: finds; }
  .playfield :global(.ledger) { grid-area: ledger; }
}

@media (max-width: 44rem) {
  .playfield {
    grid-template-columns: minmax(0, 32rem);
    grid-template-areas: "goals" "hand" "board" "mirage" "controls" "finds" "ledger";
    grid-template-rows: none;
    gap: 0.4rem;
    margin-top: 0.4rem;
    padding-inline: 0.5rem;
  }

  .middle { margin: -0.4rem -0.5rem; }
}
