// What the chosen person is on now. It's drawn even when they're free, so that a claim doesn't
// slide its buttons under the second half of a double click.
import icons { Icon }
import ../board { Holdup }
import ../calendar { date_text }
import ../plans { Job }
import ../standup
import ../team { Area, knows }
import ../words { listed }
import ./estimate { ResizeButton }
import ./parts { Face }

pub view Desk() {
  <section class="panel desk person-{standup.person.name}" aria-label="Current work" tabindex="-1">
    <Face person={standup.person}/>
    match standup.board.jobs.get(standup.person) {
      some(job) => <Busy job={job}/>
      none => <Free/>
    }
  </section>
}

view Free() {
  live known = Area.all.filter(area => knows(standup.person, area)).map(area => Text(area.label))
  live is_in = standup.board.calendar.is_in(standup.person, standup.board.today)

  <p>
    <strong>"{standup.person.first_name} is {if @is_in { "free" } else { "off today" }}"</strong>
    <span>"Knows {listed(@known)}. {next_day_off()}"</span>
  </p>
}

fn next_day_off() -> Text {
  board = standup.board
  ahead =
    board.calendar.days_off.filter(((who, day)) => who == standup.person and day > board.today)
  next = ahead.map(((_, day)) => day).min() else return "No days off ahead."
  "Next day off: {date_text(next)}."
}

view Busy(job: Job) {
  live holdup = standup.board.holdup(standup.person, job.ticket)

  <p>
    <strong>"{standup.person.first_name} is on #{job.ticket.id}: {job.ticket.title}"</strong>
    match job.reviewer {
      some(reviewer) => <span>"{reviewer.first_name} reviews on {date_text(job.last_day)}."</span>
      none => <span class="danger">
        "Nobody can review it on {date_text(job.last_day)}, so it will wait."
      </span>
    }
  </p>
  <div class="buttons">
    <button class="ghost" on.click={standup.play(:put_back(standup.person))}>"Put it back"</button>
    <ResizeButton id={job.ticket.id} change={:day_more} class="ghost">
      "Needs another day"
    </ResizeButton>
    <button
      class="primary"
      disabled={@holdup is not none}
      aria-describedby={if @holdup is none { none } else { "holdup" }}
      on.click={standup.play(:finish(standup.person))}
    >
      <Icon name={icons.check}/>"Finished early"
    </button>
  </div>
  if @holdup is some(holdup) {
    <p id="holdup" class="holdup">
      "It can't be finished today: {explain(holdup, job.ticket.area)}."
    </p>
  }
}

fn explain(holdup: Holdup, area: Area) -> Text {
  match holdup {
    :holder_off => "{standup.person.first_name} is off"
    :no_reviewer => "nobody else who knows {area.label} is in to review it"
  }
}
