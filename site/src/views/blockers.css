form { display: grid; grid-template-columns: minmax(0, 1fr) 7rem auto; gap: 0.375rem; align-items: center }
form > * { margin: 0 }
label { font-size: 0.875rem; font-weight: 600 }
form button { align-self: stretch }
.field-error { grid-column: 1 / -1; overflow-wrap: anywhere }
.inherited { color: var(--muted-foreground); white-space: nowrap }
