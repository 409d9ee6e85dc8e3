.new-ticket { position: relative; display: grid }
.new-ticket small { position: absolute; top: calc(100% + 0.3rem); right: 0; font-size: 0.6875rem; line-height: 1.1; white-space: nowrap }

.ticket-form { width: min(30rem, 100vw - 1.5rem) }
form { display: grid; gap: 0.375rem }
.field { display: grid; gap: 0.25rem; margin: 0 }
.field small { min-height: 1lh; margin: 0 }
.field small:not(.field-error) { color: var(--muted-foreground) }
footer { align-items: center; margin: 0 }

/* Here the longest mistake takes two lines. */
@media (max-width: 30rem) {
  #modules-note { min-height: 2lh }
}
