.pick {
  display: grid;
  grid-template-columns: 4.25rem minmax(0, 1fr) 8.5rem;
  gap: 0.625rem 1rem;
  padding: 0.875rem 1rem;
  animation: arrive 0.3s ease-out;
}

.pick:hover, .pick.best { border-color: var(--ready) }
.pick.best { box-shadow: 0 6px 20px -12px var(--ready) }

@keyframes arrive {
  from { opacity: 0; translate: 0 0.375rem }
}

p, h3, ul { margin: 0 }
h3 { font-size: 1.03rem; line-height: 1.3 }
.title { display: inline; padding: 0; font: inherit; text-align: start }
.title:hover { text-decoration: underline }

.new {
  padding: 0.125rem 0.4rem;
  border-radius: 1rem;
  background: var(--ready);
  color: var(--surface);
  font-size: 0.6875rem;
  vertical-align: 0.125rem;
}

.score {
  display: grid;
  align-content: center;
  padding: 0.375rem;
  border-radius: 10px;
  background: color-mix(in srgb, var(--ready) 11%, transparent);
  color: var(--ready);
  font-size: 0.6875rem;
  line-height: 1.15;
  text-align: center;
}

.score strong { font-size: 1.75rem; letter-spacing: -0.03em }
.best .score { background: var(--ready); color: var(--surface) }
.score.nothing { background: var(--paper); color: var(--muted-foreground) }

.body { display: grid; gap: 0.375rem; align-content: center }

.facts {
  display: flex;
  flex-wrap: wrap;
  gap: 0.125rem 0.625rem;
  align-items: baseline;
  color: var(--muted-foreground);
  font-size: 0.8125rem;
}

.length { color: var(--foreground); font-weight: 600 }

.releases { display: flex; flex-wrap: wrap; gap: 0.25rem; padding: 0; list-style: none }

.releases li {
  display: flex;
  gap: 0.3rem;
  align-items: center;
  margin: 0;
  padding: 0.125rem 0.5rem;
  border-radius: 6px;
  background: color-mix(in srgb, var(--ready) 9%, transparent);
  font-size: 0.8125rem;
}

.releases :global(svg) { flex: none; width: 0.8rem; color: var(--ready) }
.releases small { color: var(--ready); font-weight: 600; white-space: nowrap }
.no-credit { color: var(--muted-foreground); font-size: 0.75rem }

.plan { display: grid; gap: 0.5rem; align-content: center }
.review { display: flex; gap: 0.5rem; align-items: center; font-size: 0.8125rem; line-height: 1.25 }
.reviewer span { display: block; color: var(--muted-foreground) }

@media (max-width: 38rem) {
  .pick { grid-template-columns: 3.75rem minmax(0, 1fr); gap: 0.625rem 0.75rem; padding: 0.75rem }
  .score { align-self: start }
  .plan { display: flex; flex-direction: row-reverse; grid-column: 1 / -1; justify-content: space-between }
  .plan button { min-width: 7rem }
}
