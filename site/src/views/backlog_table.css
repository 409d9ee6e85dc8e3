section :global(tr) { --row-background: var(--surface) }

.title { padding: 0; font-weight: 600; text-align: start }
.title:hover { text-decoration: underline }
