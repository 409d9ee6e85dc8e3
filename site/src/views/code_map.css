.areas { display: grid; grid-template-columns: repeat(3, minmax(0, 1fr)); gap: 0.75rem 0.625rem }

h3 { display: flex; gap: 0.375rem; align-items: center; margin: 0 0 0.25rem; font-size: 0.8125rem }
.experts { display: flex; gap: 2px; padding-block: 0.25rem }
.dot { width: 0.5rem; height: 0.5rem; border-radius: 50%; background: var(--person) }

ul { display: grid; gap: 2px; margin: 0; padding: 0; list-style: none }

li {
  display: flex;
  align-items: center;
  justify-content: space-between;
  height: 1.5rem;
  margin: 0;
  padding-inline: 0.3rem;
  border: 1.5px dashed transparent;
  border-radius: 5px;
  background: var(--paper);
  color: var(--muted-foreground);
  font-size: 0.8125rem;
  transition: background-color 0.2s;
}

li code { color: inherit }
li span { font-size: 0.6875rem; font-weight: 600 }
.in-use { background: var(--person); color: #fff }

.would-change {
  border-color: var(--ready);
  background: color-mix(in srgb, var(--ready) 10%, transparent);
  color: var(--ready);
}

@media (max-width: 38rem) {
  .areas { grid-template-columns: repeat(2, minmax(0, 1fr)) }
}
