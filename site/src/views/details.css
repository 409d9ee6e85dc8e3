.details { width: min(30rem, 100vw); max-width: none; background: var(--surface) }

article { display: grid; gap: 1.25rem; align-content: start; outline: 0 }
header { display: grid; grid-template-columns: minmax(0, 1fr) auto; gap: 0.125rem; align-items: center }
header h2, header p:last-child { grid-column: 1 / -1 }

h2, article :global(p) { margin: 0 }
h2 { font-size: 1.375rem; letter-spacing: -0.015em }

.facts { color: var(--muted-foreground); font-size: 0.8125rem }
.outlook { padding: 0.75rem; border-radius: 10px; background: var(--paper) }

.changes { display: grid; gap: 0.625rem }

/* The drawer's lists all look alike, including the one that hand_over.stet draws. */
article :global(h3:has(+ ul)) { margin: 0 0 0.25rem; font-size: 0.875rem }
article :global(ul) { margin: 0; padding: 0; list-style: none }
article :global(li) { margin: 0; border-top: 1px solid var(--border) }

.related li { display: flex; gap: 0.625rem; align-items: center }
.related .plain { flex: 1; min-width: 0 }

article :global(.teammate), .related .plain {
  display: grid;
  grid-template-columns: auto minmax(0, 1fr) auto;
  gap: 0.625rem;
  align-items: center;
  width: 100%;
  padding-block: 0.5rem;
  text-align: start;
}

article :global(.teammate) { --face-size: 1.75rem; line-height: 1.3 }
article :global(.teammate small) { display: block; color: var(--muted-foreground) }
.related .plain:hover span:nth-child(2) { text-decoration: underline }
