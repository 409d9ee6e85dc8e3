// What a move changed, found by comparing the boards before and after it.
import ./backlog { TicketId }
import ./board { Board }
import ./calendar { date_text }
import ./moves { Move }
import ./shortlist { shortlist }
import ./team { Person }
import ./words { days_text, numbers }

pub data Ripple { gained: List<TicketId>, lost: List<TicketId> }

// How one person's shortlist changed.
pub fn ripple(before: Board, after: Board, person: Person) -> Ripple {
  (had, has) = (on_offer(before, person), on_offer(after, person))
  Ripple { gained: has.filter(id => not had.has(id)), lost: had.filter(id => not has.has(id)) }
}

fn on_offer(board: Board, person: Person) -> List<TicketId> {
  shortlist(board, person, :either).map(pick => pick.ticket.id).sorted()
}

pub fn headline(move: Move, before: Board, after: Board) -> Text {
  match move {
    :pick_up(person, id) =>
      "{person.first_name} claimed #{id}.{held_back(id, person, before, after)}"
    :finish(person) => "{person.first_name} finished early.{progress(before, after)}"
    :put_back(person) => "{person.first_name}'s ticket is back in the backlog."
    :toggle_day_off(person, day) => {
      state = if after.calendar.is_in(person, day) { "in" } else { "off" }
      "{person.first_name} is {state} on {date_text(day)}.{moved_reviews(before, after)}"
    }
    :end_day => "It's {date_text(after.today, pattern: "%A")}.{progress(before, after)}"
    :add_ticket(_, _, _, _) => "#{after.newest_id()} has been added to the backlog."
    :resize(id, _) => "{new_estimate(id, after)}{moved_reviews(before, after)}"
    :add_blocker(id, blocker) => match before.holder_of(id) {
      some(holder) => "{holder.first_name} put #{id} back to wait for #{blocker}."
      none => "#{id} now waits for #{blocker}."
    }
    :remove_blocker(id, blocker) => "#{blocker} is no longer a blocker of #{id}."
    :hand_over(id, colleague) => {
      holder = before.holder_of(id) else panic("only claimed work is handed over")
      ending =
        "it ends on {date_text(after.jobs[colleague].last_day)}.{moved_reviews(before, after)}"
      "{holder.first_name} handed #{id} to {colleague.first_name}, and {ending}"
    }
  }
}

fn new_estimate(id: TicketId, board: Board) -> Text {
  ticket = board.ticket(id) else panic("only the backlog's tickets are changed")
  ending = match board.holder_of(id) {
    some(holder) => ", and ends on {date_text(board.jobs[holder].last_day)}"
    none => ""
  }

  "#{id} now takes {days_text(ticket.days)}{ending}."
}

// The other tickets that a claim has taken off colleagues' lists.
fn held_back(claimed: TicketId, claimant: Person, before: Board, after: Board) -> Text {
  colleagues = Person.all.filter(person => person != claimant)
  lost = Set.of(colleagues.flat_map(person => ripple(before, after, person).lost))
  others = lost.keys().filter(id => id != claimed).sorted()
  if others.is_empty() { "" } else { " That takes {numbers(others)} off the others' lists too." }
}

// A sentence for each claimed ticket whose reviewer has changed, whoever was on it before.
fn moved_reviews(before: Board, after: Board) -> Text {
  moved = after.jobs.values().filter(job => {
    before.jobs.any((_, was) => was.ticket.id == job.ticket.id and was.reviewer != job.reviewer)
  })

  sentences = moved.sorted_by(job => job.ticket.id).map(job => match job.reviewer {
    some(reviewer) => " {reviewer.first_name} now reviews #{job.ticket.id}."
    none => " Nobody can review #{job.ticket.id}, so it will wait."
  })

  sentences.join("")
}

fn progress(before: Board, after: Board) -> Text {
  done = after.finished.filter(id => not before.finished.has(id))
  if done.is_empty() { return "" }

  released = after.tickets.filter(ticket => {
    ticket.unfinished_blockers(after.finished).is_empty()
      and not ticket.unfinished_blockers(before.finished).is_empty()
  })

  ending = if released.is_empty() {
    ""
  } else {
    ", which releases {numbers(released.map(ticket => ticket.id))}"
  }

  " {numbers(done)} {if done.size == 1 { "is" } else { "are" }} done{ending}."
}
