// Verdicts as the page shows them: in a few broad groups, each with a sentence that says why.
import ./backlog { Ticket }
import ./board { Board }
import ./calendar { date_text }
import ./team { Person }
import ./verdict { Verdict, is_pickable }
import ./words { numbers }

pub table Standing | label: Str {
  ready            | "Ready"
  in_use           | "Code in use"
  away             | "Days off"
  blocked          | "Blocked"
  claimed          | "Claimed"
  done             | "Done"
}

pub table standing_of(verdict: Verdict) -> Standing {
  :ready(_, _)                        => :ready
  :overlaps(_, _)                     => :in_use
  :leaves_first(_) or :no_reviewer(_) => :away
  :blocked(_)                         => :blocked
  :taken(_)                           => :claimed
  :finished                           => :done
}

pub data Judged { ticket: Ticket, standing: Standing, reason: Text }

pub fn judged(board: Board, person: Person, ticket: Ticket) -> Judged {
  // Wherever the page says "Ready", the ticket has passed every test.
  claim (result.standing == :ready) == is_pickable(board, person, ticket)
  claim result.ticket == ticket

  found = verdict.judge(board, person, ticket)
  Judged { ticket, standing: standing_of(found), reason: explain(found, person, ticket) }
}

pub fn judge_all(board: Board, person: Person) -> List<Judged> {
  claim result.size == board.tickets.size
  claim every i, ticket in board.tickets {
    result[i].ticket == ticket
      and (result[i].standing == :ready) == is_pickable(board, person, ticket)
  }

  board.tickets.map(ticket => judged(board, person, ticket))
}

fn explain(found: Verdict, person: Person, ticket: Ticket) -> Text {
  match found {
    :finished => "Finished and reviewed."
    :taken(holder) => "{holder.first_name} is on it."
    :blocked(blockers) => explain_blockers(blockers, ticket)
    :overlaps(colleague, module) => "{colleague.first_name} is changing {module.path()}."
    :leaves_first(day) => "{person.first_name} is off on {date_text(day)}, before it would be done."
    :no_reviewer(day) =>
      "Nobody else who knows {ticket.area.label} is in on {date_text(day)} to review it."
    :ready(day, reviewer) => "{reviewer.first_name} can review it on {date_text(day)}."
  }
}

fn explain_blockers(blockers: [backlog.TicketId], ticket: Ticket) -> Text {
  own = blockers.filter(id => ticket.blockers.has(id))
  inherited = blockers.filter(id => not own.has(id))
  var sentences = List<Text>()
  if not own.is_empty() { sentences.push("Waits for {numbers(own)}.") }
  if not inherited.is_empty() and ticket.parent is some(epic) {
    sentences.push("Its parent, “{epic.title}”, waits for {numbers(inherited)}.")
  }

  sentences.join(" ")
}
