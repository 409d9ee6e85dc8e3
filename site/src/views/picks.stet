// The chosen person's shortlist, with the switch for familiar and unfamiliar areas.
import icons { Icon }
import ../shortlist { Familiarity, shortlist }
import ../standup
import ../team { Person }
import ./parts { Face }
import ./pick_card { PickCard }

pub view Picks() {
  <section aria-labelledby="picks-title">
    <header>
      <hgroup>
        <h2 id="picks-title">"{standup.person.first_name}'s shortlist"</h2>
        <p>
          if standup.board.jobs.get(standup.person) is some(job) {
            "Finish #{job.ticket.id} or put it back to claim one of these. The dates assume a start today."
          } else {
            "Ranked by the days of waiting work that each one releases"
          }
        </p>
      </hgroup>
      <FamiliaritySwitch/>
    </header>
    if standup.board.finished.size == standup.board.tickets.size {
      <Finale/>
    } else if standup.picks.is_empty() {
      <p class="panel empty"><Icon name={icons.coffee}/>{why_empty()}</p>
    }
    <ol tabindex="-1">
      for rank, pick in standup.picks key pick.ticket.id {
        <PickCard pick={pick} is_best={rank == 0}/>
      }
    </ol>
  </section>
}

view FamiliaritySwitch() {
  <div class="segmented" role="group" aria-label="Areas">
    for choice in Familiarity.all {
      <button
        aria-pressed={standup.familiarity == choice}
        on.click={standup.set_familiarity(choice)}
      >
        "{choice.label} "
        <span class="muted">"{shortlist(standup.board, standup.person, choice).size}"</span>
      </button>
    }
  </div>
}

view Finale() {
  <div class="panel finale">
    <Icon name={icons.party_popper}/>
    <h3>"Nothing left to pick up"</h3>
    <p>
      "Team Larder finished all {standup.board.finished.size} tickets, and no two people were ever in the same code."
    </p>
    <div class="faces">
      for person in Person.all { <Face person={person}/> }
    </div>
  </div>
}

fn why_empty() -> Text {
  (board, person) = (standup.board, standup.person)
  if not board.calendar.is_in(person, board.today) { return "{person.first_name} is off today." }
  if shortlist(board, person, :either).is_empty() {
    return "Nothing is ready for {person.first_name} today. There may be more at the next standup."
  }

  "Nothing is ready in {standup.familiarity.name} areas. Try “{Familiarity.either.label}”."
}
