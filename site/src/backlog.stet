// Tickets, what blocks them, and what finishing one would release.
import unicode
import ./team { Area, Module }

pub type TicketId = Int

pub const most_tickets = 100
pub const longest_title = 80
pub const most_modules = 3
pub const most_days = 20

// A length of time, in working days.
pub type Estimate = Int where 1 <= it <= most_days

pub table Resize | days: Int {
  day_more       | 1
  day_less       | -1
}

// An epic is a ticket's parent. Whatever blocks the epic blocks every ticket in it.
pub data Epic { title: Text, blockers: List<TicketId> }

pub data Ticket {
  key id: TicketId,
  title: Text,
  days: Estimate,
  area: Area,
  touches: List<Module>,
  blockers: List<TicketId> = [],
  parent: Epic? = none,
}

pub fn is_title(title: Str) -> Bool {
  title == unicode.trim(title) and 1 <= title.char_count() <= longest_title
}

pub fn are_modules(touches: [Module]) -> Bool {
  1 <= touches.size <= most_modules and every later in 0..touches.size {
    every earlier in 0..later { touches[earlier] != touches[later] }
  }
}

// Whether these are one piece of work, of which only the estimate and blockers can change. The
// number alone doesn't tell, since Undo frees it for another.
pub fn Ticket.is_version_of(self, other: Ticket) -> Bool {
  claim result == (other == Ticket { ..self, days: other.days, blockers: other.blockers })

  @id == other.id
    and @title == other.title
    and @area == other.area
    and @touches == other.touches
    and @parent == other.parent
}

// The brief's first rule, as the claims use it. The code below never calls this.
pub spec fn is_ready(ticket: Ticket, finished: [TicketId]) -> Bool {
  ticket.blockers.all(id => finished.has(id))
    and (if ticket.parent is some(epic) { epic.blockers.all(id => finished.has(id)) } else { true })
}

// `id` is an unfinished blocker of the ticket or of its parent. Only claims use this.
pub spec fn waits_for(ticket: Ticket, id: TicketId, finished: [TicketId]) -> Bool {
  is_inherited = ticket.parent is some(epic) and epic.blockers.has(id)
  (ticket.blockers.has(id) or is_inherited) and not finished.has(id)
}

// The ticket's own blockers and then its parent's, with each named once.
pub fn Ticket.all_blockers(self) -> List<TicketId> {
  claim every id: TicketId {
    result.has(id) == (@blockers.has(id) or (@parent is some(epic) and epic.blockers.has(id)))
  }

  inherited = @parent?.blockers else []
  @blockers + inherited.filter(id => not @blockers.has(id))
}

pub fn Ticket.unfinished_blockers(self, finished: [TicketId]) -> List<TicketId> {
  claim result.is_empty() == is_ready(self, finished)
  claim every id: TicketId { result.has(id) == waits_for(self, id, finished) }

  @all_blockers().filter(id => not finished.has(id))
}

// Whether `blocker` is the last thing that this ticket is waiting for.
pub fn Ticket.is_released_by(self, blocker: TicketId, finished: [TicketId]) -> Bool {
  // The credit is never empty: it's given just when finishing `blocker` makes the difference.
  claim result == (not is_ready(self, finished) and is_ready(self, finished + [blocker]))

  waiting_for = @unfinished_blockers(finished)
  waiting_for.has(blocker) and waiting_for.all(id => id == blocker)
}

// The same waiting work is never promised twice.
pub proof fn credit_is_never_shared(
  ticket: Ticket,
  one: TicketId,
  other: TicketId,
  finished: [TicketId],
) {
  claim if ticket.is_released_by(one, finished) and ticket.is_released_by(other, finished) {
    one == other
  }
}

// The first module that both tickets would change.
pub fn Ticket.shared_module(self, other: Ticket) -> Module? {
  claim (result is none) == are_apart(self, other)
  claim if result is some(module) { @touches.has(module) and other.touches.has(module) }

  @touches.first_where(module => other.touches.has(module))
}

pub spec fn are_apart(one: Ticket, other: Ticket) -> Bool {
  every module: Module { not (one.touches.has(module) and other.touches.has(module)) }
}

pub fn total_days(tickets: [Ticket]) -> Int { tickets.sum(ticket => ticket.days) }
