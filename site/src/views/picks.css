section { display: grid; grid-template-columns: minmax(0, 1fr); gap: 0.75rem }

header {
  display: flex;
  flex-wrap: wrap;
  gap: 0.5rem 1rem;
  align-items: center;
  justify-content: space-between;
}

/* A long line wraps, so that a claim doesn't push the switch onto a row of its own. */
hgroup { flex: 1 1 20rem }

h2 { margin: 0; font-size: 1.25rem; letter-spacing: -0.015em }
hgroup p { margin: 0; color: var(--muted-foreground); font-size: 0.8125rem }
ol { display: grid; gap: 0.625rem; margin: 0; padding: 0; outline: 0; list-style: none }
.empty { display: grid; justify-items: center; margin: 0; padding-block: 2.5rem }

.finale {
  --face-size: 2.5rem;
  display: grid;
  gap: 0.5rem;
  justify-items: center;
  padding-block: 3.5rem;
  background: color-mix(in srgb, var(--ready) 9%, var(--surface));
  text-align: center;
}

.finale > :global(svg) { width: 3rem; height: 3rem; color: var(--ready) }
.finale h3 { margin: 0; font-size: 1.5rem }
.finale p { margin: 0; color: var(--muted-foreground) }
.faces { display: flex; gap: 0.375rem; margin-top: 0.75rem }
