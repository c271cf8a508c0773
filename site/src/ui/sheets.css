.toolbar { display: flex; flex-wrap: wrap; align-items: center; gap: 0.5rem; }
.toolbar p { flex: 1 1 16rem; margin: 0; }

/* --width and --height are a guide's, in millimeters. Its parts are on leaves too. */
:global(.leaf) {
  --widest: 320mm;
  --tallest: 320mm;
  --picture: min(var(--width) * 1mm, var(--widest), var(--tallest) * var(--width) / var(--height));
  display: grid;
  grid-template-columns: minmax(0, var(--picture)) minmax(30mm, 1fr);
  align-items: start;
  gap: 3mm 4mm;
  background: white;
  color: #222;
  font-size: 9.5pt;
  line-height: 1.35;
}

.cover { --widest: 200mm; --tallest: 150mm; }
.divided .cover { --widest: 150mm; }
.portrait .cover { --widest: 120mm; --tallest: 210mm; }
.mapped { --widest: 110mm; --tallest: 110mm; }
.leaves :global(.part) { grid-template-columns: minmax(0, 1fr); gap: 1mm; }

.leaf h2, .foot { display: flex; grid-column: 1 / -1; align-items: center; gap: 3mm; margin: 0; }
.leaf h2 { font-size: 15pt; }
.leaves :global(canvas) { margin: 0; outline: 0.2mm solid #222; }

.margin { --tallest: 60mm; display: grid; gap: 1.5mm; max-width: 110mm; }
.margin :global(h3) { margin: 2mm 0 0; font-size: 11pt; }
.margin :global(p) { margin: 0; color: inherit; }
.ink { display: flex; align-items: center; gap: 2mm; }

.foot { flex-wrap: wrap; row-gap: 1mm; justify-content: space-between; }
.foot small { overflow-wrap: anywhere; }

.leaves :global(.ruler) {
  flex: none;
  inline-size: 50mm;
  border: 0.3mm solid;
  border-block-start: none;
  text-align: center;
}

@media screen {
  .printout { display: none; }
  .sheets { width: 68rem; max-width: 96vw; background: var(--bench); }
  .portrait { max-width: 210mm; margin-inline: auto; }
  :global(.leaf) { margin-top: 1rem; padding: 3%; box-shadow: 0 1px 4px #0004; }
}

@media screen and (max-width: 54rem) {
  :global(.leaf) { grid-template-columns: minmax(0, 1fr); }
}

/* A4 and Letter both have room for 259 by 190 mm, either way round. */
@media print {
  .leaves { width: 259mm; }
  .portrait { page: portrait; width: 189.5mm; }
  :global(.leaf) { margin: 0; padding: 0.25mm; break-inside: avoid; }
  :global(.leaf + .leaf) { break-before: page; }
  .leaves :global(.tall) { grid-template-columns: auto minmax(0, 1fr); align-items: stretch; }

  /* A guide has to come out at exactly its real size, but a browser rounds a box to its own pixels,
     which are larger than a guide's. So it's laid out at 3px to the millimeter, and then scaled. */
  .whole > :global(canvas), .leaves :global(.life-size > *) {
    width: calc(var(--width) * 3px);
    margin: 0 calc(var(--width) * (1mm - 3px)) calc(var(--height) * (1mm - 3px)) 0;
    scale: calc(96 / 25.4 / 3);
    transform-origin: 0 0;
  }
}
