// Keeps any ticket from waiting for itself, whether directly, through others or through an epic.
import graph
import ./backlog { Ticket, TicketId, waits_for }

// Some ticket in the group has `id` as its own blocker, or as its epic's.
spec fn is_awaited(id: TicketId, group: [TicketId], tickets: [Ticket]) -> Bool {
  any waiter in tickets { group.has(waiter.id) and waits_for(waiter, id, []) }
}

// In a knot, each ticket is awaited by one of the group. Every loop is one, and every knot has a
// loop in it.
spec fn is_knot(group: [TicketId], tickets: [Ticket]) -> Bool {
  not group.is_empty() and every id in group { is_awaited(id, group, tickets) }
}

pub spec fn has_no_loops(tickets: [Ticket]) -> Bool {
  every group: List<TicketId> { not is_knot(group, tickets) }
}

// There would be a knot, if `id` waited for `blocker` too.
pub spec fn would_loop(tickets: [Ticket], id: TicketId, blocker: TicketId) -> Bool {
  any group: List<TicketId> {
    not group.is_empty() and every member in group {
      is_awaited(member, group, tickets) or (member == blocker and group.has(id))
    }
  }
}

pub fn makes_loop(tickets: [Ticket], id: TicketId, blocker: TicketId) -> Bool {
  graph.reachable([blocker], next => blockers_of(next, tickets)).has(id)
}

fn blockers_of(id: TicketId, tickets: [Ticket]) -> List<TicketId> {
  at = tickets.find_where(ticket => ticket.id == id) else return []
  tickets[at].all_blockers()
}

// A shortest loop that the new blocker would make, from `id` round to `id` again.
pub fn shortest_loop(tickets: [Ticket], id: TicketId, blocker: TicketId) -> List<TicketId>? {
  ids = tickets.map(ticket => ticket.id)
  waits = graph.Graph.of_lists(tickets.map(ticket => {
    blockers: List<TicketId> = if ticket.id == id { [blocker] } else { ticket.all_blockers() }
    blockers.filter_map(other => ids.find(other).map(at => Int(at)))
  }))

  start = try ids.find(id)
  (try waits.shortest_path(start, at => at == start)).map(at => ids[at])
}
