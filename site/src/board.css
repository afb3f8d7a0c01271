.board {
  position: relative;
  user-select: none;
}

canvas {
  display: block;
  width: 100%;
  height: auto;
}

.cells {
  position: absolute;
  display: grid;
  grid-template: repeat(5, 1fr) / repeat(5, 1fr);
  touch-action: manipulation;
}

.cells button {
  min-width: 0;
  min-height: 0;
  padding: 0;
  border-radius: 16%;
  background: none;
  cursor: pointer;
  -webkit-tap-highlight-color: transparent;
}

.cells button:focus-visible {
  outline: 3px solid white;
  outline-offset: -2px;
}

.playing .cells button { cursor: default; }
