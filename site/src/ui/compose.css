.knobs { display: grid; grid-template-columns: repeat(4, 1fr); }
.tool-mark { width: 2.2rem; margin-block: auto; border-radius: 1rem; background: currentColor; }
