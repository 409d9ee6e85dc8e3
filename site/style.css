@import "stet/look";

@palette { color: #0f766e; gray: warm }

:root {
  --radius: 10px;
  --paper: light-dark(#f6f4ef, #151413);
  --surface: light-dark(#fff, #201f1d);
  --mono: ui-monospace, "SF Mono", Menlo, Consolas, "Liberation Mono", monospace;

  /* Each reason for setting a ticket aside has one color, wherever it's shown. */
  --blocked: light-dark(#6b665e, #a8a29a);
  --in-use: light-dark(#a84f08, #f0a35c);
  --away: light-dark(#6d48c2, #b9a1f5);
  --ready: light-dark(#0f766e, #54cdbd);
}

html, body { background: var(--paper) }

/* A scroll bar that came or went with a booking would move the calendar sideways. */
html:has(.workspace) { overflow-y: scroll }

/* A title that someone has typed may be one long word. */
.title, .releases li, .desk strong, .details h2, .related .plain, .floating-panel { overflow-wrap: anywhere }

code { padding: 0; border: 0; background: none; font: 0.92em var(--mono) }

.panel {
  padding: 1rem 1.125rem;
  border: 1px solid var(--border);
  border-radius: 14px;
  background: var(--surface);
}

.panel > header {
  display: flex;
  flex-wrap: wrap;
  gap: 0 1rem;
  align-items: baseline;
  justify-content: space-between;
  margin-bottom: 0.625rem;
}

.panel > header h2 { margin: 0; font-size: 1rem }
.panel > header p { margin: 0; color: var(--muted-foreground); font-size: 0.75rem }

.is-ready { --tone: var(--ready) }
.is-in_use { --tone: var(--in-use) }
.is-away { --tone: var(--away) }
.is-blocked, .is-done { --tone: var(--blocked) }
.is-claimed { --tone: light-dark(#2159ad, #8db8f7) }

.badge.standing { background: color-mix(in srgb, var(--tone) 14%, transparent); color: var(--tone) }

/* Each person has one color too. */
.person-priya { --person: #be3a6c }
.person-kenji { --person: #2667c9 }
.person-amara { --person: #4d7c0f }
.person-mateo { --person: #b9501a }
.person-noor { --person: #7c4dc4 }
.person-jonas { --person: #4b5d78 }

.avatar.face {
  flex: none;
  width: var(--face-size, 1.5rem);
  height: var(--face-size, 1.5rem);
  background: var(--person);
  color: #fff;
  font-size: calc(var(--face-size, 1.5rem) * 0.4);
  font-weight: 600;
}

/* The look keeps the browser from recoloring what's pressed, so none of our own colors may show there. */
@media (forced-colors: active) {
  [aria-pressed="true"] { border-color: Highlight !important; background: Highlight !important; color: HighlightText !important; box-shadow: none !important }
  [aria-pressed="true"] * { border-color: currentColor !important; background: none !important; color: inherit !important }
}

@media (prefers-reduced-motion: reduce) {
  *, ::before, ::after { animation: none !important; transition: none !important }
}
