.easel { margin: 0; }

.mount {
  position: relative;
  padding: 3%;
  box-shadow: 0 1px 2px #0003, 0 12px 30px -12px #0006;
}

.paper { width: min(100%, var(--tallest) * var(--shape) + 6%); margin-inline: auto; }
.block { padding-bottom: 0.25rem; border-radius: 0.4rem; background: #5b4636; }

/* Dragging stops at this box's edges, so it mustn't be any wider than the guide. */
.block :global(.zoomable-fit) { max-width: min(100%, var(--tallest) * var(--shape)); }

/* The buttons go below the guide, since in its corner they would hide cuts. */
.block :global(.zoomable-buttons) { position: static; justify-content: end; margin-top: 0.25rem; }

figcaption {
  display: flex;
  flex-wrap: wrap;
  align-items: center;
  justify-content: space-between;
  gap: 0.3rem 0.8rem;
  min-height: 3.3rem;
  margin: 0;
  padding-block: 0.4rem;
  color: var(--foreground);
  font-size: 0.82rem;
  line-height: 1.25;
}

figcaption p { flex: 1 1 10rem; margin: 0; }

.pull { position: relative; }
.fresh { position: absolute; inset: 0; animation: spread 1.2s ease-in-out both; }

.roller {
  position: absolute;
  inset-block: -2.5%;
  width: 6%;
  translate: -50%;
  border-radius: 0.5rem;
  background-image: linear-gradient(90deg, #0005, #fff6 35%, #0000 60%, #0006);
  box-shadow: 0.3rem 0.4rem 0.8rem #0006;
  animation: roll 1.2s ease-in-out both, lift 0.2s 1.2s forwards;
}

@keyframes spread { from { clip-path: inset(0 100% 0 0); } to { clip-path: inset(0); } }
@keyframes roll { from { left: 0; } to { left: 100%; } }
@keyframes lift { to { opacity: 0; } }

@media (prefers-reduced-motion: reduce) {
  .fresh { animation: none; }
  .roller { display: none; }
}

@media (max-width: 34rem) {
  figcaption { padding-block: 0; }
  figcaption p { order: 1; flex-basis: 100%; }
}
