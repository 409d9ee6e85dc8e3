/* The diagrams share one grid, so that the small ones fill the gaps beside the large. */
.chains {
  display: grid;
  grid-auto-columns: 14.5rem;
  grid-auto-flow: dense;
  grid-auto-rows: 3.125rem;
  grid-template-columns: repeat(auto-fill, minmax(14.5rem, 1fr));
  overflow-x: auto;
}

.chain {
  position: relative;
  display: grid;
  grid-area: span var(--rows) / span var(--columns);
  grid-template: subgrid / subgrid;
}

/* These are packed together, off the chains' columns, so that none seems to follow another. */
.alone { margin-top: 0.75rem; padding-top: 0.75rem; border-top: 1px solid var(--border) }
.alone h3 { margin: 0 0 0.5rem; font-size: 0.875rem }
.alone > div { display: flex; flex-wrap: wrap; gap: 0.5rem }
.alone .stop { max-width: 100% }

svg { position: absolute; inset: 0; width: 100%; height: 100%; overflow: visible }

path {
  fill: none;
  stroke: var(--muted-foreground);
  stroke-dasharray: 4 4;
  stroke-width: 1.25;
  vector-effect: non-scaling-stroke;
}

path.last { stroke: var(--ready); stroke-dasharray: none; stroke-width: 2.25 }

.stop {
  position: relative;
  display: grid;
  gap: 0;
  align-self: center;
  justify-content: stretch;
  padding: 0.3rem 0.5rem;
  border-radius: 8px;
  background: color-mix(in srgb, var(--tone) 13%, var(--surface));
  font-size: 0.75rem;
  line-height: 1.3;
  text-align: start;
}

.stop:hover { box-shadow: inset 0 0 0 2px var(--tone) }
.stop small { color: var(--tone); font-size: 0.6875rem; font-weight: 600 }
.stop span { overflow: hidden; text-overflow: ellipsis; white-space: nowrap }
.stop.is-ready { background: var(--tone); color: var(--surface) }
.stop.is-ready small { color: inherit }

.legend { display: flex; flex-wrap: wrap; gap: 0 1rem }
.legend span { display: flex; gap: 0.375rem; align-items: center }
.legend i { width: 1.5rem; border-top: 1.5px dashed var(--muted-foreground) }
.legend i.last { border-top: 2.5px solid var(--ready) }
