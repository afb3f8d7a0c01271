.board {
  container-type: inline-size;
  position: relative;
  user-select: none;
}

canvas {
  display: block;
  width: 100%;
  height: auto;
}

.cells {
  position: absolute;
  display: grid;
  grid-template: repeat(5, 1fr) / repeat(5, 1fr);
  touch-action: manipulation;
}

.cells button {
  position: relative;
  min-width: 0;
  min-height: 0;
  padding: 0;
  border-radius: 16%;
  background: none;
  cursor: pointer;
  -webkit-tap-highlight-color: transparent;
}

.cells button:focus-visible {
  outline: 3px solid white;
  outline-offset: -2px;
}

.playing .cells button { cursor: default; }

.tracks {
  position: absolute;
  inset: 0;
  border: 4px dashed var(--gem);
  border-radius: inherit;
}

.tracks :global(svg) {
  position: absolute;
  top: -12%;
  left: -12%;
  width: 38%;
  height: 38%;
  padding: 6%;
  border-radius: 50%;
  background: var(--gem-ink);
  color: white;
}

.welcome {
  position: absolute;
  inset: 94.5% 0 auto;
  width: fit-content;
  margin: 0 auto;
  padding: 0.3em 1em;
  border-radius: 1em;
  background: var(--ink);
  color: var(--paper);
  font-size: clamp(0.6rem, 2.3cqi, 1rem);
  text-align: center;
  pointer-events: none;
}

/* Phone. Upright, there's only room below row 5 for one line, which may be wider than the dune. */
@media (max-width: 44rem), (max-height: 30rem) {
  .welcome { inset-inline: calc(50% - 50vw); padding: 0.15em 0.4em; }
}

/* Narrow phone. The vw above counts any scroll bar, which the line mustn't reach. */
@media (max-width: 21rem) {
  .welcome { letter-spacing: -0.02em; }
}

/* Sideways. */
@media (max-height: 30rem) and (min-width: 35rem) {
  .welcome { inset-inline: 0; }
}
