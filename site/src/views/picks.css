section { display: grid; grid-template-columns: minmax(0, 1fr); gap: 0.75rem }

header {
  display: flex;
  flex-wrap: wrap;
  gap: 0.5rem 1rem;
  align-items: center;
  justify-content: space-between;
}

h2 { margin: 0; font-size: 1.25rem; letter-spacing: -0.015em }
hgroup p { margin: 0; color: var(--muted-foreground); font-size: 0.8125rem }
ol { display: grid; gap: 0.625rem; margin: 0; padding: 0; outline: 0; list-style: none }
