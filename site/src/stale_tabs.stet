// Changing the saved list of moves from a tab that may be stale, which means that it has missed
// moves that another tab saved. `shown` is what the tab had drawn, and `newest` is what's saved.
import ./backlog { Ticket, TicketId }
import ./board { Board }
import ./moves { Move, finishes, is_allowed, play, replay }
import ./team { Person }
import ./verdict { judge }

// Why a tab can't change the saved list, whatever the board's rules say.
pub type TabRefusal = out_of_date | nothing_to_undo

// Adds a move that was made while `shown` was on the screen. It's tried on the board that `played`
// gives, since another tab may have got there first.
pub fn record(edit played: List<Move>, move: Move, shown: Board) {
  spec newest = replay(old played)
  claim succeeds == (is_allowed(move, newest) and means_the_same(move, shown, newest))
  claim played == if succeeds { old played + [move] } else { old played }

  // A tab that's up to date can make any move that the rules allow.
  claim if identical(shown, newest) { succeeds == is_allowed(move, newest) }

  // Whatever the move, it finishes just the tickets that it would have on the board that was shown.
  claim if succeeds {
    every id: TicketId { finishes(move, newest, id) == finishes(move, shown, id) }
  }

  // Nobody finishes or puts back a ticket other than the one that they saw.
  claim if succeeds and move is :finish(person) | :put_back(person) {
    newest.jobs.get(person)?.ticket.id == shown.jobs.get(person)?.ticket.id
      and newest.jobs.get(person)?.ticket.title == shown.jobs.get(person)?.ticket.title
  }

  // A claim gets the last day and the reviewer that its card showed.
  claim if succeeds and move is :pick_up(person, id) and newest.ticket(id) is some(ticket) {
    shown.ticket(id) == ticket and judge(newest, person, ticket) == judge(shown, person, ticket)
  }

  // A change is made only to a ticket whose estimate, blockers and holder are as they were shown.
  claim if succeeds and move is :resize(id, _) | :add_blocker(id, _) | :remove_blocker(id, _) {
    newest.ticket(id) == shown.ticket(id) and newest.holder_of(id) == shown.holder_of(id)
  }

  // A handover has the holder, the estimate and the last day that its drawer showed.
  claim if succeeds and move is :hand_over(id, colleague) {
    newest.holder_of(id) == shown.holder_of(id)
      and newest.ticket(id)?.days == shown.ticket(id)?.days
      and newest.takeover(id, colleague) == shown.takeover(id, colleague)
  }

  // No standup is skipped, and a click that was meant to book a day off never cancels one.
  claim if succeeds and move is :end_day { newest.today == shown.today }
  claim if succeeds and move is :toggle_day_off(person, day) {
    newest.calendar.is_in(person, day) == shown.calendar.is_in(person, day)
  }

  var current = replay(played)
  if not means_the_same(move, shown, current) { fail TabRefusal.out_of_date }
  play(edit current, move)
  played.push(move)
}

// Takes back the latest of the `shown` moves. A tab that has missed a move would otherwise take
// back one that it has never shown.
pub fn take_back(edit played: List<Move>, shown: [Move]) {
  claim succeeds == (old played == shown and not shown.is_empty())
  claim if fails { played == old played }
  claim if succeeds { shown.starts_with(played) and played.size == shown.size - 1 }

  if played != shown { fail TabRefusal.out_of_date }
  _ = played.pop() else fail TabRefusal.nothing_to_undo
}

// Whether the move would do to the newest board what the person meant by it.
fn means_the_same(move: Move, shown: Board, newest: Board) -> Bool {
  match move {
    :pick_up(person, id) => has_same_card(person, id, shown, newest)
    :finish(person) | :put_back(person) => is_on_same_ticket(person, shown, newest)
    :toggle_day_off(person, day) =>
      shown.calendar.is_in(person, day) == newest.calendar.is_in(person, day)
    :end_day => has_same_work_due(shown, newest)
    :add_ticket(_, _, _, _) => true
    :resize(id, _) => has_same_details_and_holder(id, shown, newest)
    :add_blocker(id, blocker) | :remove_blocker(id, blocker) => has_same_details_and_holder(
      id, shown, newest,
    ) and is_same_ticket(shown.ticket(blocker), newest.ticket(blocker))
    :hand_over(id, colleague) => offers_same_handover(id, colleague, shown, newest)
  }
}

// The ticket hasn't changed, and claiming it would give the last day and reviewer that were shown.
fn has_same_card(person: Person, id: TicketId, shown: Board, newest: Board) -> Bool {
  newest.ticket(id) is some(ticket)
    and shown.ticket(id) == ticket
    and judge(shown, person, ticket) == judge(newest, person, ticket)
}

// It's still the same day, and ending it would finish the same tickets for the same holders.
fn has_same_work_due(shown: Board, newest: Board) -> Bool {
  shown.today == newest.today and Person.all.all(holder => {
    due = shown.due_ticket(holder)
    due == newest.due_ticket(holder) and (due is none or is_on_same_ticket(holder, shown, newest))
  })
}

// Nothing about the ticket has changed, including its estimate, its blockers and who is on it.
fn has_same_details_and_holder(id: TicketId, shown: Board, newest: Board) -> Bool {
  shown.ticket(id) == newest.ticket(id) and shown.holder_of(id) == newest.holder_of(id)
}

// The ticket has the same estimate and holder, and the colleague would end it on the same day. Its
// blockers don't matter, since a claimed ticket's are all finished.
fn offers_same_handover(id: TicketId, colleague: Person, shown: Board, newest: Board) -> Bool {
  is_same_ticket(shown.ticket(id), newest.ticket(id))
    and shown.ticket(id)?.days == newest.ticket(id)?.days
    and shown.holder_of(id) == newest.holder_of(id)
    and shown.takeover(id, colleague) == newest.takeover(id, colleague)
}

// The person is on the ticket that they were shown on, or is still free.
fn is_on_same_ticket(person: Person, shown: Board, newest: Board) -> Bool {
  is_same_ticket(shown.jobs.get(person)?.ticket, newest.jobs.get(person)?.ticket)
}

// No other ticket has taken its number, though its estimate and blockers may have changed. It's
// also true if there's no ticket on either side.
fn is_same_ticket(shown: read Ticket?, newest: read Ticket?) -> Bool {
  was = shown else return newest is none
  newest is some(ticket) and ticket.is_version_of(was)
}
