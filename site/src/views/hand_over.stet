// The list in a claimed ticket's drawer of who could take it over. details.css lays it out, along
// with the drawer's other lists.
import ../backlog { TicketId }
import ../calendar { date_text }
import ../standup
import ../team { Person }
import ./parts { Face }

pub view HandOver(id: TicketId, holder: Person) {
  <section class="hand-over" tabindex="-1">
    <h3>"Hand it over"</h3>
    <ul>
      for person in Person.all if person != holder { <Colleague id={id} person={person}/> }
    </ul>
  </section>
}

view Colleague(id: TicketId, person: Person) {
  takeover = standup.board.takeover(id, person) else return

  <li class="colleague teammate">
    <Face person={person}/>
    <p>
      <strong>{person.first_name}</strong>
      if takeover is :ends_on(day) {
        " " <small id="would-end-{person.name}">"Would end on {date_text(day)}."</small>
      }
    </p>
    match takeover {
      :off_today => <span class="badge">"Off today"</span>
      :busy(theirs) => <span class="badge">"On #{theirs}"</span>
      :ends_on(_) => <button
        class="small"
        aria-describedby="would-end-{person.name}"
        on.click={standup.play(:hand_over(id, person))}
      >
        "Hand to {person.first_name}"
      </button>
    }
  </li>
}
