.playfield {
  display: grid;
  grid-template-columns: 16rem minmax(0, clamp(28rem, 100dvh - 6rem, 54rem)) 18rem;
  justify-content: center;
  padding: 0 1rem 0.75rem;
}

.beside {
  display: grid;
  grid-template-columns: minmax(0, 1fr);
  align-content: start;
  gap: 0.75rem;
  padding-top: 2.2rem;
}

/* Tablet. The dune keeps one column beside it. */
@media (max-width: 60rem), (max-height: 30rem) {
  .playfield {
    grid-template-columns: minmax(0, clamp(20rem, 100dvh - 6rem, 44rem)) 17rem;
    grid-template-areas: "board scoreboard" "board hand" "board controls" "finds mirage" "ledger mirage";
    grid-template-rows: repeat(4, auto) 1fr;
    align-items: start;
    gap: 0.6rem;
    margin-top: 0.6rem;
  }

  .beside { display: contents; }
  .middle { grid-area: board; }
  .playfield :global(.scoreboard) { grid-area: scoreboard; }
  .playfield :global(.hand) { grid-area: hand; }
  .playfield :global(.controls) { grid-area: controls; }
  .playfield :global(.mirage) { grid-area: mirage; }
  .playfield :global(.finds) { grid-area: finds; }
  .playfield :global(.ledger) { grid-area: ledger; }
}

/* Phone. The dune gets the height that the other parts of a drop leave it. That's in svh, so that
   it stays put as the browser's bars come and go. The mirage is the last of those parts, since it's
   the one that grows. */
@media (max-width: 44rem), (max-height: 30rem) {
  .playfield {
    grid-template-columns: minmax(0, 32rem);
    grid-template-areas: "scoreboard" "hand" "board" "controls" "mirage" "finds" "ledger";
    grid-template-rows: none;
    gap: 0.25rem;
    margin-top: 0.25rem;
    padding-inline: 0.5rem;
  }

  /* The 23.1rem is the height of those parts, as measured at 390 by 664: 5.75 for the header, 5.15
     for the scoreboard, 3.5 for the hand, 2.4 for the controls, 5.05 for the mirage down to its
     pictures, and five gaps of 0.25. If one of them grows, so must this. */
  .middle {
    justify-self: center;
    width: min(100% + 1rem, max(100svh - 23.1rem, 18rem) - var(--friend, 0rem));
  }

  /* A friend's score takes a row. */
  .playfield:has(:global(.friend)) { --friend: 1.7rem; }
}

/* Sideways. The dune has the left to itself. */
@media (max-height: 30rem) and (min-width: 35rem) {
  .playfield {
    grid-template-columns: min(100% - 19.5rem, max(100svh - 3.25rem, 18rem)) minmax(0, 27rem);
    grid-template-areas:
      "board scoreboard" "board hand" "board controls" "board mirage" "finds mirage" "ledger mirage";
    grid-template-rows: repeat(3, min-content) 1fr auto auto;
    gap: 0.25rem 0.5rem;
  }

  /* The margin is for the welcome line, if it wraps. */
  .middle { width: 100%; margin-bottom: 1.25rem; }
}
