svg { position: absolute; top: 0; width: 100%; height: auto; overflow: visible; forced-color-adjust: none; }

.map { position: relative; max-width: var(--picture); margin: 0; }
.map rect { fill: none; stroke: #222; stroke-width: 1.2; }
.map circle { fill: white; stroke: #222; stroke-width: 1.2; }
.map text { fill: #222; font-size: 22px; font-weight: 600; text-anchor: middle; dominant-baseline: central; }
.map figcaption { margin-top: 2mm; color: inherit; font-size: 11pt; font-weight: 600; }

header { display: flex; flex-wrap: wrap; align-items: center; gap: 1mm 5mm; font-size: 12pt; }
header h2 { display: flex; align-items: center; gap: 2mm; margin: 0; font-size: inherit; }
header :global(.ruler) { margin-inline-start: auto; font-size: 9.5pt; }

/* The marks and the word "Top" are in this margin, where they hide nothing. */
.gutter { position: relative; box-sizing: content-box; max-width: calc(var(--width) * 1mm); padding: 4mm; }
.top { position: absolute; inset: 0 0 auto; font-size: 8pt; font-weight: 600; line-height: 3.6mm; text-align: center; }
.life-size { position: relative; }
.mark { fill: none; stroke: black; stroke-width: 0.2; }

@media print {
  .gutter { width: calc(var(--width) * 1mm); }
  .tall .gutter { order: -1; }
  .tall header { writing-mode: vertical-rl; }
}
