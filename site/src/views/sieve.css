.sieve {
  --per-row: 7;
  --row-height: 1.625rem;
  --inset: 1.125rem;
  position: relative;
  padding: 0.75rem 0 0;
  overflow: hidden;
  background:
    linear-gradient(to right, transparent 75%, color-mix(in srgb, var(--ready) 8%, transparent) 0),
    var(--surface);
}

h2, h3, p, li { margin: 0 }
h2 { padding-inline: var(--inset); color: var(--muted-foreground); font-size: 0.8125rem; font-weight: 400 }

.progress { position: absolute; top: 0.75rem; right: var(--inset); color: var(--muted-foreground); font-size: 0.75rem }

.bins { display: grid; grid-template-columns: repeat(4, minmax(0, 1fr)); margin: 0; padding: 0; list-style: none }
.bin { position: relative; padding: 0.25rem var(--inset) 0.5rem }
.bin h3 { color: var(--tone); font-size: 0.9375rem }
.bin strong { font-size: 1.375rem; letter-spacing: -0.02em }
.bin p { color: var(--muted-foreground); font-size: 0.75rem; line-height: 1.3 }

/* An arrow points on from each bin to the next. */
.bin:not(:last-child)::after {
  content: "";
  position: absolute;
  top: 1.125rem;
  right: 0.875rem;
  width: 0.55rem;
  height: 0.55rem;
  border: solid var(--muted-foreground);
  border-width: 2px 2px 0 0;
  opacity: 0.5;
  rotate: 45deg;
}

.tiles {
  position: relative;
  height: calc(round(up, var(--most) / var(--per-row), 1) * var(--row-height) + 0.75rem);
  transition: height 0.4s;
}

.tile {
  --step: calc((25% - 2 * var(--inset) + 3px) / var(--per-row));
  position: absolute;
  top: calc(round(down, var(--slot) / var(--per-row), 1) * var(--row-height));
  left: calc(var(--bin) * 25% + var(--inset) + mod(var(--slot), var(--per-row)) * var(--step));
  display: grid;
  place-content: center;
  width: calc(var(--step) - 3px);
  height: calc(var(--row-height) - 3px);
  min-height: 0;
  padding: 0;
  border-radius: 6px;
  background: color-mix(in srgb, var(--tone) 15%, var(--surface));
  color: var(--tone);
  font-size: 0.75rem;
  font-weight: 600;
  transition: 0.6s cubic-bezier(0.3, 0, 0.1, 1);
  transition-property: top, left, background-color, color;
}

.tile:hover { box-shadow: 0 0 0 2px var(--tone) }
.tile.is-ready:not(.switched-off) { background: var(--tone); color: var(--surface) }

@media (max-width: 68rem) {
  .sieve { --per-row: 5; --inset: 0.875rem }
}

@media (max-width: 46rem) {
  .sieve { --per-row: 3; --row-height: 1.5rem; --inset: 0.375rem }
  h2 { padding-inline: 0.5rem }
  .bin h3 { font-size: 0.75rem; line-height: 1.2 }
  .bin strong { display: block }
  .bin p, .progress { display: none }
  .tile { font-size: 0.6875rem }
}
