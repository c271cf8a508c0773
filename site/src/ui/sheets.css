.toolbar { display: flex; flex-wrap: wrap; align-items: center; gap: 0.5rem; }
.toolbar p { flex: 1 1 16rem; margin: 0; }

.leaf {
  --tallest: 320mm;
  display: grid;
  grid-template-columns: minmax(0, 200fr) minmax(0, 50fr);
  align-items: start;
  gap: 3mm 5mm;
  background: white;
  color: #222;
  font-size: 9.5pt;
  line-height: 1.35;
}

.leaf h2, .foot { display: flex; grid-column: 1 / -1; align-items: center; gap: 3mm; margin: 0; }
.leaf h2 { font-size: 15pt; }
.leaf :global(canvas) { outline: 0.2mm solid #222; }

.margin { display: grid; gap: 1.5mm; }
.margin h3 { margin: 2mm 0 0; font-size: 11pt; }
.margin p { margin: 0; color: inherit; }
.ink { display: flex; align-items: center; gap: 2mm; }

.foot { flex-wrap: wrap; row-gap: 1mm; justify-content: space-between; }
.foot small { overflow-wrap: anywhere; }
.ruler { width: 50mm; border: 0.3mm solid; border-top: none; text-align: center; }

@media screen {
  .printout { display: none; }
  .sheets { width: 68rem; max-width: 96vw; background: var(--bench); }
  .leaf { margin-top: 1rem; padding: 3%; box-shadow: 0 1px 4px #0004; }
}

@media screen and (max-width: 54rem) {
  .leaf { grid-template-columns: minmax(0, 1fr); }
}

/* A guide has to come out at exactly the block's size. */
@media print {
  .leaf { grid-template-columns: 200mm 50mm; margin: 0; padding: 0.5mm; break-inside: avoid; }
  .leaf + .leaf { break-before: page; }
}
