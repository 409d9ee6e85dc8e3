header {
  display: flex;
  flex-wrap: wrap;
  gap: 0.75rem 1rem;
  align-items: center;
  justify-content: end;
  padding-block: 1.25rem 1rem;
}

hgroup { margin-inline-end: auto }
h1 { margin: 0; font-size: 1.625rem; letter-spacing: -0.025em }
hgroup p { margin: 0; color: var(--muted-foreground) }
strong { color: var(--foreground) }

header :global(.new-ticket) { margin-inline-start: auto }
header:has(:global(#why-full)) { row-gap: 1.25rem; padding-bottom: 1.375rem }
.buttons { display: flex; gap: 0.25rem; align-items: center }
.next { margin-inline-start: 0.25rem; background: var(--foreground); color: var(--surface) }
.next:hover { background: color-mix(in srgb, var(--foreground) 82%, var(--surface)) }

@media (max-width: 76rem) {
  header { column-gap: 0.75rem }
  .prompt { display: none }
}

@media (max-width: 38rem) {
  header { gap: 0.5rem; padding-block: 0.875rem 0.75rem }
  h1 { font-size: 1.375rem }
  header :global([role="tablist"]) { flex: 1; order: 1 }
  header :global(.new-ticket) { order: 1 }
  header :global([role="tab"]) { flex: 1; justify-content: center }
  .buttons { gap: 0; width: 100% }
  .buttons .ghost { padding-inline: 0.5rem }
  .next { margin-inline-start: auto }
}
