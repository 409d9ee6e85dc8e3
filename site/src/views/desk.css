.desk {
  --face-size: 2.25rem;
  display: grid;
  grid-template-columns: auto minmax(0, 1fr) auto;
  gap: 0.5rem 0.75rem;
  align-items: center;
  padding-block: 0.75rem;
  outline: 0;
  background: color-mix(in srgb, var(--person) 7%, var(--surface));
}

p { display: grid; margin: 0; line-height: 1.35 }
p span { font-size: 0.8125rem }
p span:not(.danger) { color: var(--muted-foreground) }
.buttons { display: flex; gap: 0.25rem; justify-content: end }
.holdup { grid-column: 1 / -1; font-size: 0.8125rem; text-align: end }

@media (max-width: 38rem) {
  .desk { grid-template-columns: auto minmax(0, 1fr); padding-inline: 0.75rem }
  .buttons { grid-column: 1 / -1 }
}
