.desk {
  --face-size: 2.25rem;
  display: flex;
  flex-wrap: wrap;
  gap: 0.5rem 0.75rem;
  align-items: center;
  padding-block: 0.75rem;
  outline: 0;
  background: color-mix(in srgb, var(--person) 7%, var(--surface));
}

p { display: grid; flex: 1 1 15rem; min-width: 0; margin: 0; line-height: 1.35 }
p span { font-size: 0.8125rem }
p span:not(.danger) { color: var(--muted-foreground) }
.buttons { display: flex; flex-wrap: wrap; gap: 0.25rem; justify-content: end; margin-inline-start: auto }
.holdup { flex-basis: 100%; font-size: 0.8125rem; text-align: end }

@media (max-width: 38rem) {
  .desk { padding-inline: 0.75rem }
  p { flex-basis: 10rem }
  .buttons { width: 100% }
  .buttons :global(button) { padding-inline: 0.4375rem; font-size: 0.8125rem }
  .buttons :global(svg) { display: none }
}
