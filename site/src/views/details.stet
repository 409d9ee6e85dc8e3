// One ticket in a drawer: why it stands where it does, who could take it, what it waits for, and
// what waits for it.
import icons { Icon }
import widgets/dialog
import ../backlog { Ticket }
import ../shortlist { jointly_blocked_by, released_by }
import ../standing { judged }
import ../standup
import ../team { Person }
import ../words { days_text }
import ./blockers { AddBlocker, BlockerNote }
import ./estimate { EstimateRow }
import ./hand_over { HandOver }
import ./parts { Face, StandingBadge }

pub view Details(ticket: Ticket) {
  live blockers = ticket.all_blockers().filter_map(id => standup.board.ticket(id))

  <dialog.Sheet
    side={:right}
    aria-label="Ticket #{ticket.id}"
    class="details"
    on.close={standup.open(none)}
  >
    <article key={ticket.id} tabindex="-1">
      <header>
        <p class="facts">
          "#{ticket.id} · {days_text(ticket.days)} · {ticket.area.label}"
          if ticket.parent is some(epic) { " · Part of “{epic.title}”" }
        </p>
        <button class="ghost icon" aria-label="Close" autofocus on.click={standup.open(none)}>
          <Icon name={icons.x}/>
        </button>
        <h2>{ticket.title}</h2>
        <p class="facts">
          "Changes " <code>{ticket.touches.map(module => module.path()).join(", ")}</code>
        </p>
      </header>
      if not standup.board.finished.has(ticket.id) {
        <div class="changes"><EstimateRow ticket={ticket}/><AddBlocker ticket={ticket}/></div>
      }
      <Outlook ticket={ticket}/>
      if standup.board.holder_of(ticket.id) is some(holder) {
        <HandOver id={ticket.id} holder={holder}/>
      }
      <Related title="Its blockers" tickets={@blockers}>
        view beside(blocker) { <BlockerNote ticket={ticket} blocker={blocker.id}/> }
      </Related>
      <Related title="It's the last blocker of" tickets={released_by(standup.board, ticket.id)}/>
      <Related
        title="It's one of several blockers of"
        tickets={jointly_blocked_by(standup.board, ticket.id)}
      />
    </article>
  </dialog.Sheet>
}

view Outlook(ticket: Ticket) {
  live own = judged(standup.board, standup.person, ticket)

  // These three are the same whoever is asking.
  if @own.standing is :blocked | :claimed | :done {
    <p class="outlook"><StandingBadge standing={@own.standing}/>" {@own.reason}"</p>
  } else {
    <section>
      <h3>"Who could start it today"</h3>
      <ul>
        for person in Person.all { <Candidate person={person} ticket={ticket}/> }
      </ul>
    </section>
  }
}

view Candidate(person: Person, ticket: Ticket) {
  live theirs = judged(standup.board, person, ticket)

  // The drawer stays open, or a double click would go on to book off the day that's behind it.
  fn take_it() {
    standup.select(person)
    standup.play(:pick_up(person, ticket.id))
  }

  <li class="candidate teammate">
    <Face person={person}/>
    <p><strong>{person.first_name}</strong> " " <small>{@theirs.reason}</small></p>
    if @theirs.standing != :ready {
      <StandingBadge standing={@theirs.standing}/>
    } else if standup.board.jobs.get(person) is some(job) {
      <span class="badge">"On #{job.ticket.id}"</span>
    } else {
      <button class="small" aria-label="Claim for {person.first_name}" on.click={take_it()}>
        "Claim"
      </button>
    }
  </li>
}

view Related(title: Str, tickets: [Ticket], beside: view(Ticket)) {
  if not tickets.is_empty() {
    <section class="related">
      <h3>{title}</h3>
      <ul>
        for ticket in tickets {
          <li>
            <button
              class="plain"
              aria-label="Go to #{ticket.id}"
              on.click={standup.open(ticket.id)}
            >
              <span class="muted">"#{ticket.id} "</span>
              <span>"{ticket.title} "</span>
              <StandingBadge standing={judged(standup.board, standup.person, ticket).standing}/>
            </button>
            " "
            beside(ticket)
          </li>
        }
      </ul>
    </section>
  }
}
