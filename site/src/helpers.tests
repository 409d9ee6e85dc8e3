import ./backlog { Epic, Estimate, Ticket, TicketId }
import ./board { Board }
import ./calendar { Calendar, Day }
import ./team { Module, Person }

pub fn ticket(
  id: TicketId,
  module: Module,
  days: Estimate = 1,
  after: List<TicketId> = [],
  parent: Epic? = none,
) -> Ticket {
  Ticket {
    id,
    title: "Ticket {id}",
    days,
    area: module.area,
    touches: [module],
    blockers: after,
    parent,
  }
}

// A board on its first day, on which each of these people has claimed their ticket in turn.
pub fn claimed(
  claims: List<(Person, Ticket)>,
  unclaimed: List<Ticket> = [],
  days_off: List<(Person, Day)> = [],
) -> Board {
  var board = Board(claims.map(((_, theirs)) => theirs) + unclaimed, Calendar { days_off })
  for (person, theirs) in claims { board.pick_up(person, theirs) }
  board
}
