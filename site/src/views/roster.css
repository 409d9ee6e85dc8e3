.roster { display: grid; grid-template-columns: repeat(6, minmax(0, 1fr)); gap: 0.625rem }

.member {
  --face-size: 2.25rem;
  position: relative;
  display: grid;
  grid-template-columns: auto minmax(0, 1fr);
  gap: 0 0.625rem;
  align-content: start;
  justify-items: start;
  padding: 0.75rem;
  border: 1px solid var(--border);
  border-radius: 14px;
  background: var(--surface);
  line-height: 1.3;
  text-align: start;
  transition: border-color 0.15s, box-shadow 0.15s;
}

.member:hover { border-color: var(--person) }

.member[aria-pressed="true"] {
  border-color: var(--person);
  background: color-mix(in srgb, var(--person) 7%, var(--surface));
  box-shadow: 0 0 0 1.5px var(--person);
}

.member :global(.face) { grid-row: span 2 }
.about { display: contents; font-size: 0.8125rem }
.doing { color: var(--muted-foreground) }
.doing.free { color: var(--ready); font-weight: 600 }

.options {
  display: flex;
  grid-column: 1 / -1;
  gap: 0.25rem;
  align-items: center;
  justify-self: stretch;
  margin-top: 0.5rem;
  padding-top: 0.5rem;
  border-top: 1px solid var(--border);
  white-space: nowrap;
}

.count { font-weight: 600 }
.best { margin-inline-start: auto; color: var(--muted-foreground) }

.change {
  padding-inline: 0.3rem;
  border-radius: 5px;
  background: color-mix(in srgb, currentColor 14%, transparent);
  font-size: 0.75rem;
  font-weight: 700;
  animation: pop 0.45s ease-out;
}

.gained { color: var(--ready) }
.lost { color: var(--in-use) }

@keyframes pop {
  from { scale: 0 }
  60% { scale: 1.35 }
}

@media (min-width: 68.01rem) and (max-width: 78rem) {
  .member { --face-size: 1.75rem; column-gap: 0.4rem; padding-inline: 0.5rem }
  .about { font-size: 0.75rem }
  .options:has(.gained):has(.lost) .best { display: none }
}

@media (max-width: 68rem) {
  .roster { grid-template-columns: repeat(3, minmax(0, 1fr)) }
}

@media (max-width: 38rem) {
  .roster { gap: 0.375rem }
  .member { --face-size: 1.5rem; gap: 0.25rem 0.375rem; align-items: center; padding: 0.5rem }
  .member :global(.face) { grid-row: auto }
  .about { font-size: 0.75rem }
  .doing { grid-column: 1 / -1 }
  .options { margin: 0; padding: 0; border: 0 }
  .best { display: none }
}
