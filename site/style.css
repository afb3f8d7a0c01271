@import "stet/look";

@palette { color: #b4481b; gray: warm }

:root {
  --radius: 12px;
  --font-sans: "Avenir Next", "Segoe UI", system-ui, sans-serif;
  --font-heading: "Iowan Old Style", "Palatino Linotype", Palatino, Georgia, serif;
  --ink: #3a1d0c;
  --soft-ink: #74492c;
  --paper: #fff6e4;
  --gem: #5fe3d0;
  --gem-ink: #0c5f56;
}

.page {
  position: relative;
  isolation: isolate;
  min-height: 100dvh;
  color: var(--ink);
}

.page.dawn {
  --sky-top: #c9b6e4;
  --sky-low: #ffc9a3;
  --sky-ink: #3a1d0c;
  --sun: #fff1c9;
  --sun-top: 4.2rem;
  --sun-left: 5%;
  --sand-far: #e2a79a;
  --sand-middle: #eab189;
  --sand-near: #f5c88f;
}

.page.noon {
  --sky-top: #7cc2e8;
  --sky-low: #e6f4ef;
  --sky-ink: #3a1d0c;
  --sun: #fffdf0;
  --sun-top: -1.5rem;
  --sun-left: 66%;
  --sand-far: #e9cb9b;
  --sand-middle: #edbd74;
  --sand-near: #f8d98e;
}

.page.dusk {
  --sky-top: #2c2159;
  --sky-low: #e2606a;
  --sky-ink: #fff6e4;
  --sun: #ffb066;
  --sun-top: 5rem;
  --sun-left: 89%;
  --sand-far: #6f3a6b;
  --sand-middle: #a84f5c;
  --sand-near: #e08f63;
}
