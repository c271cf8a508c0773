/* These are close, so that the block and all the dials fit a laptop's window. */
.group { gap: 0.1rem; padding-block: 0.2rem 0.3rem; }
.knobs { display: grid; grid-template-columns: repeat(4, 1fr); }
.tool-mark { width: 2.2rem; margin-block: auto; border-radius: 1rem; background: currentColor; }
