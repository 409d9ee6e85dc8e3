aside { position: relative; align-self: stretch }
#steady { display: grid; grid-template-columns: minmax(0, 1fr); gap: 1rem }

/* app.css makes this sticky where it's beside the shortlist. A calendar that's partly scrolled out of the
   window then isn't pulled back by a longer shortlist. */
#steady { position: var(--steady-position, static); top: min(1rem, var(--held-top, 1rem)) }
