// The row of people, each with what they're doing and how many tickets they could pick up.
import ../calendar { date_text }
import ../news
import ../shortlist { shortlist }
import ../standup
import ../team { Person }
import ../words { numbers }
import ./parts { Face }

pub view Roster() {
  <div class="roster" role="group" aria-label="Whose shortlist">
    for person in Person.all { <Member person={person}/> }
  </div>
}

view Member(person: Person) {
  live options = shortlist(standup.board, person, :either)
  live ripple = news.ripple(standup.previous, standup.board, person)
  live is_free =
    not standup.board.jobs.has(person) and standup.board.calendar.is_in(person, standup.board.today)

  <button
    class="plain member person-{person.name}"
    aria-label={person.first_name}
    aria-describedby="about-{person.name}"
    aria-pressed={standup.person == person}
    data-tip={changes(@ripple)}
    on.click={standup.select(person)}
  >
    <Face person={person}/>
    <strong>{person.first_name}</strong>
    <span id="about-{person.name}" class="about">
      <span class="doing" class.free={@is_free}>{doing(person)}</span>
      <span class="options">
        <span class="count">"{@options.size} ready"</span>
        if not @ripple.gained.is_empty() {
          <span class="change gained">"+{@ripple.gained.size}"</span>
        }
        if not @ripple.lost.is_empty() {
          <span class="change lost">"−{@ripple.lost.size}"</span>
        }
        if @options.first() is some(best) { <span class="best">"#{best.ticket.id} first"</span> }
      </span>
    </span>
  </button>
}

fn changes(ripple: news.Ripple) -> Text? {
  var phrases = List<Text>()
  if not ripple.gained.is_empty() { phrases.push("Gained {numbers(ripple.gained)}") }
  if not ripple.lost.is_empty() { phrases.push("Lost {numbers(ripple.lost)}") }
  if phrases.is_empty() { none } else { phrases.join(". ") }
}

fn doing(person: Person) -> Text {
  board = standup.board
  if not board.calendar.is_in(person, board.today) { return "Off today" }
  job = board.jobs.get(person) else return "Free"
  if job.reviewer is none { return "#{job.ticket.id}, no reviewer" }
  until = if job.last_day == board.today {
    "today"
  } else {
    date_text(job.last_day, pattern: "%a %-d")
  }

  "#{job.ticket.id}, ends {until}"
}
