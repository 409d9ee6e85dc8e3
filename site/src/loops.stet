// Keeps any ticket from waiting for itself, whether directly, through others or through an epic.
import graph
import ./backlog { Ticket, TicketId, waits_for }

// Some ticket in the group has `id` as its own blocker, or as its epic's.
spec fn is_awaited(id: TicketId, group: [TicketId], tickets: [Ticket]) -> Bool {
  any waiter in tickets { group.has(waiter.id) and waits_for(waiter, id, []) }
}

// In a knot, each ticket is awaited by one of the group. Every loop is one, and every knot has a
// loop in it.
spec fn is_knot(group: [TicketId], tickets: [Ticket]) -> Bool {
  not group.is_empty() and every id in group { is_awaited(id, group, tickets) }
}

pub spec fn has_no_loops(tickets: [Ticket]) -> Bool {
  every group: List<TicketId> { not is_knot(group, tickets) }
}

// That means what it says: no path, in which each ticket waits for the next, ends where it began.
pub proof fn no_path_comes_back(tickets: [Ticket], path: List<TicketId>) {
  require has_no_loops(tickets) and path.size >= 2
  require every i in 1..path.size {
    any waiter in tickets { waiter.id == path[i - 1] and waits_for(waiter, path[i], []) }
  }

  claim path[0] != path[path.size - 1]

  // If it did, its tickets would be a knot.
  prove not is_knot(path, tickets)
}

pub spec fn has_known_blockers(tickets: [Ticket]) -> Bool {
  every waiter in tickets {
    every id: TicketId {
      if waits_for(waiter, id, []) { tickets.any(ticket => ticket.id == id) }
    }
  }
}

// There would be a knot, if `id` waited for `blocker` too.
pub spec fn would_loop(tickets: [Ticket], id: TicketId, blocker: TicketId) -> Bool {
  any group: List<TicketId> { is_knot_with(group, tickets, id, blocker) }
}

spec fn is_knot_with(
  group: [TicketId],
  tickets: [Ticket],
  id: TicketId,
  blocker: TicketId,
) -> Bool {
  not group.is_empty() and every member in group {
    is_awaited(member, group, tickets) or (member == blocker and group.has(id))
  }
}

pub fn makes_loop(tickets: [Ticket], id: TicketId, blocker: TicketId) -> Bool {
  proved require tickets.all_distinct(ticket => ticket.id) and has_no_loops(tickets)
  claim result == would_loop(tickets, id, blocker)

  blockers = Map.of(tickets, ticket => (ticket.id, ticket.all_blockers()))
  reached = graph.reachable([blocker], next => blockers.get(next) else [])

  // What's reached is a knot if it has `id`, and otherwise nothing is.
  spec found = reached.keys()
  prove every waiter in tickets {
    blockers.get(waiter.id) is some(ids)
      and every next: TicketId { ids.has(next) == waits_for(waiter, next, []) }
  }

  prove every next, _ in blockers { tickets.any(ticket => ticket.id == next) }
  prove is_closed(found, tickets)
  prove every member in found { member == blocker or is_awaited(member, found, tickets) }
  prove if reached.has(id) { is_knot_with(found, tickets, id, blocker) }
  prove every group: List<TicketId> {
    reached.has(id) or not is_knot_with(group, tickets, id, blocker)
  } by {
    no_knot_with(group, found, tickets, id, blocker)
  }

  reached.has(id)
}

// The group has all that its tickets wait for.
spec fn is_closed(group: [TicketId], tickets: [Ticket]) -> Bool {
  every waiter in tickets {
    every id: TicketId {
      if group.has(waiter.id) and waits_for(waiter, id, []) { group.has(id) }
    }
  }
}

// A knot that used the new blocker would have `id` in it, and its part that the blocker doesn't
// reach would have been a knot already.
proof fn no_knot_with(
  group: List<TicketId>,
  reached: [TicketId],
  tickets: [Ticket],
  id: TicketId,
  blocker: TicketId,
) {
  require has_no_loops(tickets) and is_closed(reached, tickets) and reached.has(blocker)
  claim reached.has(id) or not is_knot_with(group, tickets, id, blocker)

  rest = group.filter(member => not reached.has(member))
  prove not is_knot(group, tickets)
  prove not is_knot(rest, tickets)
}

// A shortest loop that the new blocker would make, from `id` round to `id` again.
pub fn shortest_loop(tickets: [Ticket], id: TicketId, blocker: TicketId) -> List<TicketId>? {
  ids = tickets.map(ticket => ticket.id)
  waits = graph.Graph.of_lists(tickets.map(ticket => {
    blockers: List<TicketId> = if ticket.id == id { [blocker] } else { ticket.all_blockers() }
    blockers.filter_map(other => ids.find(other).map(at => Int(at)))
  }))

  start = try ids.find(id)
  (try waits.shortest_path(start, at => at == start)).map(at => ids[at])
}
