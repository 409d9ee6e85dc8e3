import ../calendar { date_text }
import ../standup

pub view TopBar() {
  <header>
    <hgroup>
      <h1>"What to pick up next"</h1>
      <p>
        "Team Larder's standup, "
        <strong id="today">{date_text(standup.board.today, pattern: "%A %-d %B")}</strong>
      </p>
    </hgroup>
  </header>
}
