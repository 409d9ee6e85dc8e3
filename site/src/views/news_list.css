/* app.css sets --news-inset where the calendar is beside the shortlist. Elsewhere the calendar is as wide
   as the page, so the news leaves its usual corner for the top when a low row is clicked. */
.news { --toasts-inset: var(--news-inset) }
.news.above { --toasts-inset: var(--news-inset, 1rem 1rem auto auto) }
