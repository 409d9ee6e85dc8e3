import icons { Icon }
import widgets/dialog
import widgets/tabs
import ../calendar { date_text }
import ../standup
import ./new_ticket { NewTicketButton }

pub view TopBar() {
  <header>
    <hgroup>
      <h1>"What to pick up next"</h1>
      <p>
        "Team Larder's standup, "
        <strong id="today">{date_text(standup.board.today, pattern: "%A %-d %B")}</strong>
        <span class="prompt">". Who needs a ticket?"</span>
      </p>
    </hgroup>
    <tabs.Tabs
      id="screens"
      aria-label="Screens"
      items={standup.Screen.all}
      selected={standup.screen}
      on.select={standup.show(value)}
    >
      view label(screen) { {screen.label} }
    </tabs.Tabs>
    <NewTicketButton/>
    <div class="buttons">
      <button
        class="ghost icon"
        aria-label="How it works"
        data-tip="How it works"
        on.click={standup.show_help(true)}
      >
        <Icon name={icons.info}/>
      </button>
      <button class="ghost" disabled={not standup.has_moves} on.click={standup.undo()}>
        <Icon name={icons.undo_2}/>"Undo"
      </button>
      <button class="ghost" disabled={not standup.has_moves} on.click={ask_to_start_over()}>
        "Start over"
      </button>
      <button class="next" on.click={standup.play(:end_day)}>
        "Next standup"<Icon name={icons.arrow_right}/>
      </button>
    </div>
  </header>
}

action ask_to_start_over() {
  skip if running

  detail = "Every claim, day off and change to the backlog will be forgotten."
  if await dialog.confirm(
    "Go back to the first standup?",
    detail: detail,
    accept: "Go back",
    is_destructive: true,
  ) {
    standup.start_over()
  }
}
