.days { display: grid; grid-template-columns: auto repeat(10, minmax(0, 1fr)); gap: 3px 2px; align-items: center }

.date { color: var(--muted-foreground); font-size: 0.6875rem; line-height: 1.2; text-align: center }
.date b { display: block; font-size: 0.8125rem }
.date.today { color: var(--ready) }

.name { --face-size: 1.25rem; display: flex; gap: 0.375rem; align-items: center; padding-inline-end: 0.375rem; font-size: 0.8125rem }
.name.chosen { font-weight: 700 }

.cell {
  display: grid;
  gap: 2px;
  place-content: center;
  place-items: center;
  height: 2.25rem;
  min-width: 0;
  min-height: 0;
  padding: 0;
  border: 1.5px dashed transparent;
  border-radius: 5px;
  background: var(--paper);
  font-size: 0.6875rem;
  font-weight: 600;
  line-height: 1;
}

/* The weekend is a gap before Monday. */
.monday { margin-inline-start: 4px }

.cell:hover { box-shadow: 0 0 0 1.5px var(--away) }
.cell.working { background: var(--person); color: #fff }
.cell.would-work { border-color: var(--ready); background: color-mix(in srgb, var(--ready) 10%, transparent); color: var(--ready) }

.cell[aria-pressed="true"] {
  --stripe: color-mix(in srgb, var(--away) 17%, transparent);
  background: repeating-linear-gradient(135deg, var(--stripe) 0 3px, transparent 3px 6px);
  color: var(--away);
}

.review {
  display: grid;
  place-content: center;
  width: 1.0625rem;
  height: 1.0625rem;
  border-radius: 50%;
  box-shadow: 0 0 0 1.5px var(--surface);
}

.review :global(svg) { width: 0.75rem; height: 0.75rem }
.review.promised { background: var(--foreground); color: var(--surface) }
.review.would-review { background: var(--ready); color: var(--surface); outline: 1.5px dashed var(--ready); outline-offset: 1.5px }

/* Under a ticket's number, the mark is smaller, so that both fit. */
.id + .review { width: 0.875rem; height: 0.875rem; outline-offset: 0.5px }

.legend {
  display: flex;
  gap: 1rem;
  margin: 0.75rem 0 0;
  padding: 0;
  color: var(--muted-foreground);
  font-size: 0.75rem;
  list-style: none;
}

.legend li { display: flex; gap: 0.375rem; align-items: center; margin: 0 }
.swatch { width: 1.25rem; height: 0.875rem; border: 1.5px dashed var(--ready); border-radius: 4px }

@media (max-width: 38rem) {
  .name :global(.face) { display: none }
  .cell, .date { font-size: 0.625rem }
}
