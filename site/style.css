@import "stet/look";

@palette { color: #b4432f; gray: warm }

:root {
  --font-heading: "Iowan Old Style", "Palatino Linotype", Palatino, Georgia, serif;
  --bench: light-dark(#e9e2d5, #1c1917);
  --panel: light-dark(#fbf8f2, #272321);
}

@page { size: landscape; margin: 10mm; }
@page portrait { size: portrait; }
@media screen { html, body { background: var(--bench); } }

/* A picture keeps its --shape, and is as wide as it can be without being taller than --tallest. */
canvas {
  display: block;
  width: min(100%, var(--tallest) * var(--shape));
  aspect-ratio: var(--shape);
  margin-inline: auto;
}

h2, h3 { font-family: var(--font-heading); }

/* The picture is as large as it can be while it and the stages below it fit the window. */
.page {
  --picture-width: max(36rem, (100dvh - 11rem) * 1.1);
  --controls-width: 23.5rem;
  --tallest: calc(0.705 * var(--picture-width));
  --tallest-stage: calc(0.14 * var(--picture-width));
  max-width: calc(var(--picture-width) + var(--controls-width) + 4.5rem);
  margin-inline: auto;
  padding: 0 1.5rem 1rem;
}

.masthead {
  display: flex;
  flex-wrap: wrap;
  align-items: center;
  justify-content: space-between;
  gap: 0.5rem 1.5rem;
  padding-block: 0.6rem 0.75rem;
}

.masthead h1 { font-size: 1.7rem; line-height: 1.1; }
.masthead p { margin: 0; font-size: 0.85rem; }

.bench {
  display: grid;
  grid-template-columns: minmax(0, 1fr) var(--controls-width);
  align-items: start;
  gap: 1.5rem;
}

.waiting { display: grid; place-items: center; aspect-ratio: 4 / 3; }

.controls { border-radius: 0.75rem; background: var(--panel); box-shadow: 0 1px 3px #0002; }

.controls [role="tablist"] { display: flex; gap: 0; margin: 0; padding: 0; }
.controls [role="tabpanel"] { display: block; margin: 0; padding: 0; }

.controls [role="tab"] {
  flex: 1;
  justify-content: center;
  height: 2.8rem;
  font-size: 0.95rem;
  font-weight: 600;
}

.group { display: grid; gap: 0.35rem; padding: 0.5rem 1rem 0.7rem; }
.group + .group { border-top: 1px solid var(--border); }
.group > header { display: flex; align-items: center; gap: 0.5rem; min-height: 1.8rem; }
.group h2 { margin: 0 auto 0 0; font-size: 1.15rem; }

/* A row of tiles, one of which is chosen. */
.choices { display: grid; grid-auto-flow: column; grid-auto-columns: 1fr; gap: 0.4rem; }

.choices button {
  flex-direction: column;
  gap: 0.15rem;
  height: auto;
  padding: 0.4rem 0.3rem 0.25rem;
  font-size: 0.78rem;
}

.choices [aria-pressed="true"] { border-color: var(--primary); box-shadow: 0 0 0 1px var(--primary); }

/* A color that's set in the markup is an ink, a paper or a legend's, so high contrast must keep it. */
[style*="background-color"] { forced-color-adjust: none; }

/* When storage is full, Stet's own notice takes the foot of the window. */
.toasts:has([data-kind="error"]) { --toasts-inset: auto 1rem 5.5rem auto; }

.swatch {
  display: inline-block;
  flex: none;
  width: 1.6em;
  height: 1.6em;
  border-radius: 0.3em;
  box-shadow: inset 0 0 0 1px #8886;
  print-color-adjust: exact;
}

/* An upright picture has the stages beside it, and takes the window's whole height. */
@media screen and (width > 54rem) {
  .upright {
    --tallest: max(16rem, 100dvh - 13rem);
    --tallest-stage: calc(var(--tallest) / 6.2);
    display: grid;
    grid-template-columns: minmax(0, 1fr) minmax(6rem, var(--tallest-stage));
    align-items: start;
    gap: 1.25rem;
  }
}

@media screen and (max-width: 54rem) {
  html, .page { --tallest: min(100dvh - 3rem, max(46dvh, min(71vw, 26rem))); }
  .page { max-width: 38rem; padding-inline: 0.75rem; }
  .bench { grid-template-columns: minmax(0, 1fr); gap: 0.75rem; }
}

/* A phone has room for the header's buttons in one row, but not for their words and icons both. */
@media (max-width: 32rem) {
  .masthead .row { flex-wrap: nowrap; gap: 0.25rem; width: 100%; }
  .masthead .row button:not(.icon) { flex: auto; padding-inline: 0.2rem; font-size: min(0.9rem, 3.75vw); }
  .masthead .row button:not(.icon) svg { display: none; }
  .masthead .row .icon { flex: 0 1 auto; min-width: 1.5rem; }
}

/* On an upright phone the picture stays in view while the dials scroll under it. */
@media screen and (max-width: 54rem) and (min-height: 40rem) and (orientation: portrait) {
  html { scroll-padding-top: calc(var(--tallest) + 4rem); }
  .worktop, .easel { display: contents; }
  .page .easel .stand { position: sticky; top: 0; z-index: 2; }
  .stand:not(.mount) { background: var(--bench); }
}

/* Only the sheets go on paper. With any padding they're too wide for Letter, and would be shrunk. */
@media print {
  .page { max-width: none; padding: 0; }
  .page > :not(.printout), body > :not(.page) { display: none; }
}
