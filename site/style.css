@import "stet/look";

@palette { color: #b4481b; gray: warm }

/* The layouts. With no query, the page is a laptop's, with a column on each side of the dune. A
   tablet has one column beside it, and a phone stacks everything. A phone that's sideways has the
   dune on the left and the rest on the right. app.css places the parts.

     Tablet            (max-width: 60rem), (max-height: 30rem)
     Narrow tablet     (44rem < width <= 52rem) and (height > 30rem)
     Phone             (max-width: 44rem), (max-height: 30rem)
     Narrow phone      (max-width: 21rem)
     Sideways          (max-height: 30rem) and (min-width: 35rem)
     Narrow sideways   (max-height: 30rem) and (35rem <= width <= 44rem)

   They build on one another: a phone also gets the tablet's rules, and the narrow and sideways
   layouts add to those. CSS can't name a query, so each sheet repeats the ones that it needs, in
   this order and under these names. To move a boundary, change it in every sheet, and in
   masthead.tests and test/scroll-bar.mjs, which try the header just past it. */

:root {
  --radius: 12px;
  --font-sans: "Avenir Next", "Segoe UI", system-ui, sans-serif;
  --font-heading: "Iowan Old Style", "Palatino Linotype", Palatino, Georgia, serif;
  --ink: #3a1d0c;
  --soft-ink: #74492c;
  --paper: #fff6e4;
  --well: #f6e4c1;
  --ember: #b4481b;
  --lift: 0 3px 0 rgb(110 50 20 / 0.25);
  --gem: #5fe3d0;
  --gem-ink: #0c5f56;
}

.page {
  position: relative;
  isolation: isolate;
  min-height: 100dvh;
  color: var(--ink);
}

.page.dawn {
  --sky-top: #c9b6e4;
  --sky-low: #ffc9a3;
  --sky-ink: #3a1d0c;
  --sun: #fff1c9;
  --sun-top: 4.2rem;
  --sun-left: 5%;
  --sand-far: #e2a79a;
  --sand-middle: #eab189;
  --sand-near: #f5c88f;
}

.page.noon {
  --sky-top: #7cc2e8;
  --sky-low: #e6f4ef;
  --sky-ink: #3a1d0c;
  --sun: #fffdf0;
  --sun-top: -1.5rem;
  --sun-left: 66%;
  --sand-far: #e9cb9b;
  --sand-middle: #edbd74;
  --sand-near: #f8d98e;
}

.page.dusk {
  --sky-top: #2c2159;
  --sky-low: #e2606a;
  --sky-ink: #fff6e4;
  --sun: #ffb066;
  --sun-top: 5rem;
  --sun-left: 89%;
  --sand-far: #6f3a6b;
  --sand-middle: #a84f5c;
  --sand-near: #e08f63;
}

.panel {
  padding: 0.85rem 1rem 1rem;
  border-radius: 1rem;
  background: var(--paper);
  box-shadow: var(--lift);
}

.panel h2 {
  margin: 0 0 0.45rem;
  color: var(--soft-ink);
  font: 700 0.72rem var(--font-sans);
  letter-spacing: 0.08em;
  text-transform: uppercase;
}

/* A letter outside the canvas. Its colors match those in stones.stet. */
.tile {
  display: grid;
  place-items: center;
  margin: 0;
  border-radius: 0.45rem;
  background: #f8cf7e;
  box-shadow: inset 0 -0.14em 0 rgb(90 42 20 / 0.35);
  color: var(--ink);
  font-weight: 700;
  line-height: 1;
}

.tile.gem { background: var(--gem); }

/* Phone. */
@media (max-width: 44rem), (max-height: 30rem) {
  .panel { padding: 0.35rem 0.5rem; border-radius: 0.75rem; }
  .panel h2 { margin-bottom: 0.2rem; font-size: 0.62rem; }
}
