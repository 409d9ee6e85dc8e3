.page { max-width: 82rem; margin-inline: auto; padding: 0 clamp(0.75rem, 2.5vw, 2rem) 3rem }

main { display: grid; grid-template-columns: minmax(0, 1fr); gap: 1rem; padding: 0 }

.alert { margin: 0 }
.workspace { display: grid; grid-template-columns: minmax(0, 1fr); gap: 1rem; align-items: start }
.column { display: grid; grid-template-columns: minmax(0, 1fr); gap: 1rem; margin: 0; padding: 0 }

/* From this width the calendar is beside the shortlist. views/steady.css and views/news_list.css learn that
   from these variables, and so don't need the width. */
@media (min-width: 68.01rem) {
  .workspace { --steady-position: sticky; grid-template-columns: minmax(0, 1fr) 28rem }

  /* The calendar and the Claim buttons are both to the right, so the news goes to the left. */
  .page { --news-inset: auto auto 1rem 1rem }
}

/* On a phone the shortlist comes first, and the reasons for it follow. */
@media (max-width: 38rem) {
  .workspace { display: contents }
  .workspace > :first-child { order: -1 }
}
