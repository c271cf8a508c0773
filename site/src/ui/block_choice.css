.group { grid-template-columns: minmax(0, 1fr); gap: 0.3rem; padding-block: 0.35rem; }
h2 { white-space: nowrap; }

select, input { height: 1.8rem; min-height: 0; margin: 0; padding-block: 0; font-size: 0.82rem; }
select { width: auto; min-width: 0; }
input { width: 2.9rem; padding-inline: 0.3rem; text-align: center; }

.sides { display: flex; flex-wrap: wrap; align-items: center; gap: 0.3rem 0.45rem; font-size: 0.78rem; }
.sides label { display: flex; align-items: center; gap: 0.3rem; font-size: inherit; font-weight: 400; }
.sides label:first-child { justify-content: space-between; min-width: 5.7rem; }
.sides button, .border-note { margin-inline-start: auto; }

/* A phone zooms in on a field whose text is any smaller. */
@media (pointer: coarse) {
  select, input { height: 2.4rem; font-size: 16px; }
}
