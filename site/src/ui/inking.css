.sets { grid-auto-flow: row; grid-template-columns: repeat(3, 1fr); }

.ribbon { display: flex; width: 94%; height: 1.9rem; overflow: hidden; border-radius: 0.25rem; }
.ribbon span { flex: 1; }

input { width: 100%; height: 2.9rem; cursor: pointer; }

.order { display: grid; gap: 0.4rem; margin: 0; padding: 0; list-style: none; }
.order li { display: flex; align-items: center; gap: 0.7rem; margin: 0; }
.order small { margin-inline-start: auto; }

.warnings p { margin: 0.3rem 0 0; font-size: 0.82rem; }
