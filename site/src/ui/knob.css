.knob {
  position: relative;
  justify-items: center;
  gap: 0;
  font-size: 0.78rem;
  font-weight: 400;
  white-space: nowrap;
  user-select: none;
}

svg { width: 3.7rem; border-radius: 0.6rem; cursor: grab; touch-action: none; }
.held svg { cursor: grabbing; }
input:focus-visible + svg { outline: 2px solid var(--primary); }

.track, .amount { fill: none; stroke-width: 3.5; stroke-linecap: round; }
.track { stroke: var(--border); }
.amount { stroke: var(--primary); }
.cap { fill: #35302e; transition: fill 0.15s; }
svg:hover .cap, .held .cap { fill: #524a46; }
.notch { stroke: #f4d58d; stroke-width: 2.5; }
text { fill: #faf3e0; font-size: 12.5px; text-anchor: middle; }
