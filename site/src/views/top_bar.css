header {
  display: flex;
  flex-wrap: wrap;
  gap: 0.75rem 1.5rem;
  align-items: center;
  justify-content: space-between;
  padding-block: 1.25rem 1rem;
}

h1 { margin: 0; font-size: 1.625rem; letter-spacing: -0.025em }
hgroup p { margin: 0; color: var(--muted-foreground) }
strong { color: var(--foreground) }
