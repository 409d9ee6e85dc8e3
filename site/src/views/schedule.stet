// The next two weeks, with a row for each person. A click on a day books it off, or cancels that.
import icons { Icon }
import ../calendar { Day, date_text, days_a_week, days_in_view }
import ../standup
import ../team { Person }
import ../words { numbers }
import ./last_booking
import ./news_list
import ./parts { Face, top_of }
import ./steady

pub view Schedule() {
  live today = standup.board.today

  <section class="panel" aria-labelledby="schedule-title">
    <header>
      <h2 id="schedule-title">"Who's in"</h2>
      <p>"Click a day to book it off"</p>
    </header>
    <div class="days">
      <span></span>
      for day in @today..@today + days_in_view {
        <span
          class="date"
          class.today={day == @today}
          class.monday={is_monday(day)}
          aria-hidden="true"
        >
          "{date_text(day, pattern: "%a")} " <b>{date_text(day, pattern: "%-d")}</b>
        </span>
      }
      for person in Person.all {
        <span id={row_id(person)} class="name" class.chosen={person == standup.person}>
          <Face person={person}/>{person.first_name}
        </span>
        for day in @today..@today + days_in_view { <Cell person={person} day={day}/> }
      }
    </div>
    <Legend/>
  </section>
}

view Cell(person: Person, day: Day) {
  live is_off = not standup.board.calendar.is_in(person, day)
  live job = standup.board.jobs.get(person)
  live is_working = not @is_off and @job is some(job) and day <= job.last_day
  live reviews =
    standup.board.jobs.values().filter(job => job.reviewer == person and job.last_day == day)
  live would_work =
    person == standup.person and standup.preview is some(pick) and day <= pick.last_day
  live would_review =
    standup.preview is some(pick) and pick.reviewer == person and pick.last_day == day

  <button
    class="plain cell person-{person.name}"
    class.monday={is_monday(day)}
    class.working={@is_working}
    class.would-work={@would_work}
    aria-label="{person.first_name} off on {date_text(day)}"
    aria-pressed={@is_off}
    data-tip={
      if @reviews.is_empty() { none } else { "Reviews {numbers(@reviews.map(it => it.ticket.id))}" }
    }
    on.click={toggle_day_off(person, day)}
  >
    if @is_off { "off" }
    if @is_working and @job is some(job) { <span class="id">"{job.ticket.id}"</span> }
    if @would_work and standup.preview is some(pick) { <span class="id">"{pick.ticket.id}"</span> }
    if @would_review or not @reviews.is_empty() {
      <span
        class="review"
        class.promised={not @reviews.is_empty()}
        class.would-review={@would_review}
      >
        <Icon name={icons.eye}/>
      </span>
    }
  </button>
}

action toggle_day_off(person: Person, day: Day) {
  queue if running

  place = steady.calendar_place()
  news_list.keep_clear_of(top_of(row_id(person)))
  standup.play(:toggle_day_off(person, day))
  last_booking.remember()
  await steady.return_to(place)
}

// A row has no element of its own, so it's measured by the name at its start.
fn row_id(person: Person) -> HtmlName { "row-{person.name}" }

view Legend() {
  <ul class="legend">
    <li><span class="review promised"><Icon name={icons.eye}/></span>"Review"</li>
    if standup.preview is some(pick) {
      <li><span class="swatch"></span>"If {standup.person.first_name} claims #{pick.ticket.id}"</li>
    }
  </ul>
}

fn is_monday(day: Day) -> Bool { day % days_a_week == 0 }
