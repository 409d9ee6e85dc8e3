aside { position: relative; align-self: stretch }
#steady { display: grid; grid-template-columns: minmax(0, 1fr); gap: 1rem }

@media (min-width: 68.01rem) {
  /* A calendar that's partly scrolled out of the window isn't pulled back by a longer shortlist. */
  #steady { position: sticky; top: min(1rem, var(--held-top, 1rem)) }
}
