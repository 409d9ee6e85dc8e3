// The tickets that one person could pick up today, best first.
import ./backlog { Ticket, TicketId, is_ready, total_days, waits_for }
import ./board { Board }
import ./calendar { Day, is_present }
import ./plans { is_first_choice }
import ./team { Area, Person, knows }
import ./verdict { is_pickable }

pub table Familiarity | label: Str {
  either              | "Any area"
  familiar            | "Familiar"
  unfamiliar          | "Unfamiliar"
}

pub fn Familiarity.allows(self, person: Person, area: Area) -> Bool {
  claim result == (self == :either or (self == :familiar) == knows(person, area))

  match self {
    :either => true
    :familiar => knows(person, area)
    :unfamiliar => not knows(person, area)
  }
}

pub data Pick { ticket: Ticket, last_day: Day, reviewer: Person, releases: List<Ticket> }

// The tickets for which `id` is the last blocker.
pub fn released_by(board: Board, id: TicketId) -> List<Ticket> {
  claim result == board.tickets.filter(ticket => is_freed(ticket, id, board))

  board.tickets.filter(ticket => ticket.is_released_by(id, board.finished))
}

spec fn is_freed(ticket: Ticket, blocker: TicketId, board: Board) -> Bool {
  not is_ready(ticket, board.finished) and is_ready(ticket, board.finished + [blocker])
}

// The tickets that wait for `id` and for something else too, so that it gets no credit for them.
pub fn jointly_blocked_by(board: Board, id: TicketId) -> List<Ticket> {
  claim result == board.tickets.filter(
    ticket => waits_for(ticket, id, board.finished) and not is_freed(ticket, id, board)
  )

  board.tickets.filter(ticket => {
    ticket.unfinished_blockers(board.finished).has(id)
      and not ticket.is_released_by(id, board.finished)
  })
}

pub fn shortlist(board: Board, person: Person, familiarity: Familiarity) -> List<Pick> {
  // It has every ticket that the person could pick up and that the switch allows, and no others.
  claim every pick in result {
    board.tickets.has(pick.ticket) and is_wanted(pick.ticket, board, person, familiarity)
  }

  claim every ticket in board.tickets {
    if is_wanted(ticket, board, person, familiarity) { result.any(pick => pick.ticket == ticket) }
  }

  // No ticket is listed twice.
  claim result.all_distinct(pick => pick.ticket.id)

  // Nobody is left to review their own work, or to wait for a reviewer who's away.
  claim every pick in result {
    pick.last_day == board.today + pick.ticket.days - 1
      and pick.reviewer != person
      and knows(pick.reviewer, pick.ticket.area)
      and is_present(board.calendar, pick.reviewer, pick.last_day)
  }

  claim every pick in result {
    is_first_choice(pick.reviewer, person, pick.ticket, pick.last_day, board.jobs, board.calendar)
  }

  // Each pick shows the plan that claiming it would give, even if two reviewers are equally busy.
  claim every pick in result {
    verdict.judge(board, person, pick.ticket) == :ready(pick.last_day, pick.reviewer)
  }

  // Each pick is credited with just what it would free, and those that free the most come first.
  claim every pick in result {
    pick.releases == board.tickets.filter(ticket => is_freed(ticket, pick.ticket.id, board))
  }

  claim every i in 1..result.size {
    result[i - 1].releases.sum(ticket => ticket.days)
      >= result[i].releases.sum(ticket => ticket.days)
  }

  // A tie goes to the shorter ticket, and then to the lower number.
  claim every i in 1..result.size {
    (first, second) = (result[i - 1].ticket, result[i].ticket)
    if result[i - 1].releases.sum(ticket => ticket.days)
        == result[i].releases.sum(ticket => ticket.days) {
      first.days < second.days or (first.days == second.days and first.id < second.id)
    }
  }

  var picks = List<Pick>()
  for at, ticket in board.tickets {
    invariant picks.all_distinct(pick => pick.ticket.id)
    invariant every pick in picks { board.tickets[..at].has(pick.ticket) }

    if not familiarity.allows(person, ticket.area) { continue }
    :ready(last_day, reviewer) = verdict.judge(board, person, ticket) else continue
    picks.push(Pick { ticket, last_day, reviewer, releases: released_by(board, ticket.id) })
  }

  // Of two that release as much, the shorter releases it sooner.
  picks.sort_by(pick => (-total_days(pick.releases), pick.ticket.days, pick.ticket.id))
  picks
}

spec fn is_wanted(ticket: Ticket, board: Board, person: Person, familiarity: Familiarity) -> Bool {
  is_pickable(board, person, ticket) and familiarity.allows(person, ticket.area)
}
