.desert {
  position: absolute;
  inset: 0;
  z-index: -1;
  overflow: hidden;
  background: linear-gradient(var(--sky-top), var(--sky-low) 15rem);
}

.sun {
  position: absolute;
  top: var(--sun-top);
  left: var(--sun-left);
  width: 5.5rem;
  height: 5.5rem;
  border-radius: 50%;
  background: var(--sun);
  box-shadow: 0 0 4rem 1.5rem var(--sun);
  transition: top 1.2s, left 1.2s, background 1.2s;
}

svg {
  position: absolute;
  top: 3.75rem;
  width: 100%;
  height: calc(100% - 3.75rem);
}

path { transition: fill 1.2s; }
.far { fill: var(--sand-far); }
.middle { fill: var(--sand-middle); }
.near { fill: var(--sand-near); }
.lee { fill: rgb(110 40 30 / 0.14); }
