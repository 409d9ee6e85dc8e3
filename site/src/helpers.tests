import ./backlog { Epic, Estimate, Ticket, TicketId }
import ./team { Module }

pub fn ticket(
  id: TicketId,
  module: Module,
  days: Estimate = 1,
  after: List<TicketId> = [],
  parent: Epic? = none,
) -> Ticket {
  Ticket {
    id,
    title: "Ticket {id}",
    days,
    area: module.area,
    touches: [module],
    blockers: after,
    parent,
  }
}
