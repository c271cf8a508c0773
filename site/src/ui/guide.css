.legend { display: flex; flex-wrap: wrap; gap: 0.3em 1.1em; margin: 0; padding: 0; list-style: none; }
.legend li { display: flex; align-items: center; gap: 0.4em; margin: 0; }

.striped :global(.swatch) {
  background-image: repeating-linear-gradient(135deg, #e8664f 0 2.5px, transparent 0 5px);
}

.instructions { display: grid; gap: 0.35em; margin: 0; padding-inline-start: 1.3em; font-size: 0.95em; }
.instructions li { margin: 0; }
