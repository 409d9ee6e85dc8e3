.help { width: min(36rem, calc(100vw - 1.5rem)); max-width: none; background: var(--surface) }

h2 { outline: 0 }
ol { display: grid; gap: 0.5rem; margin-block: 1rem; padding: 0; list-style: none }
li { margin: 0; padding-inline-start: 0.75rem; border-inline-start: 3px solid var(--tone) }
strong { color: var(--tone) }
button { display: flex; margin: 1rem 0 0 auto }
