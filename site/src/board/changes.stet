// Changes to the backlog: new tickets, estimates and blockers.
part of board

// The highest number that a ticket has, or 0 if there are none.
pub fn Board.newest_id(self) -> TicketId { @tickets.map(ticket => ticket.id).max() else 0 }

// Finished tickets count too.
pub fn Board.is_full(self) -> Bool { @tickets.size >= backlog.most_tickets }

pub spec fn is_addable(board: Board, title: Str, days: Int, touches: [Module]) -> Bool {
  board.tickets.size < 100
    and title == unicode.trim(title)
    and 1 <= title.char_count() <= 80
    and 1 <= days <= 20
    and 1 <= touches.size <= 3
    and touches.all_distinct(module => module)
}

pub fn Board.add_ticket(edit self, title: Str, days: Int, touches: [Module], parent: Epic?) {
  require (parent?.blockers else []).all(id => @tickets.any(ticket => ticket.id == id))
  claim succeeds == is_addable(old self, title, days, touches)
  claim if fails { identical(self, old self) }
  claim @today == old @today and @calendar == old @calendar and @finished == old @finished
  claim identical(@jobs, old @jobs)

  // It's added as it was given, with the number after the highest, and no other ticket changes.
  claim if succeeds {
    @tickets.last() is some(added)
      and @tickets == old @tickets + [added]
      and added.id == ((old @tickets).map(ticket => ticket.id).max() else 0) + 1
      and added.title == title
      and added.days == days
      and added.touches == touches
      and added.area == touches[0].area
      and added.blockers.is_empty()
      and added.parent == parent
  }

  if @is_full() { fail Refusal.backlog_full }
  estimate = Estimate.of(days) else fail Refusal.outside_limits
  if not backlog.is_title(title) or not backlog.are_modules(touches) { fail Refusal.outside_limits }

  id = @newest_id() + 1
  @tickets.push(Ticket { id, title, days: estimate, area: touches[0].area, touches, parent })
}

// Only an unfinished ticket can be changed, so this refuses any other.
fn Board.position_of_unfinished(self, id: TicketId) -> Size {
  if @finished.has(id) { fail Refusal.already_done }
  @tickets.find_where(ticket => ticket.id == id) else fail Refusal.no_such_ticket
}

// The backlogs are the same, but for the ticket that has this number.
spec fn changes_only(id: TicketId, before: Board, after: Board) -> Bool {
  after.today == before.today
    and after.calendar == before.calendar
    and after.finished == before.finished
    and after.tickets.size == before.tickets.size
    and every at, was in before.tickets { was.id == id or after.tickets[at] == was }
}

// The ticket is unfinished, its estimate stays within 1 to 20, and its holder keeps a day of work.
pub spec fn is_resizable(board: Board, id: TicketId, change: Resize) -> Bool {
  not board.finished.has(id)
    and board.tickets.any(ticket => ticket.id == id and 1 <= ticket.days + change.days <= 20)
    and every holder, job in board.jobs {
      job.ticket.id != id or work_left(board, holder, board.today) + change.days >= 1
    }
}

pub fn Board.can_resize(self, id: TicketId, change: Resize) -> Bool {
  claim result == is_resizable(self, id, change)

  ticket = @ticket(id) else return false
  if @finished.has(id) or Estimate.of(ticket.days + change.days) is none { return false }
  holder = @holder_of(id) else return true
  @jobs[holder].days_left(holder, @today, @calendar) + change.days >= 1
}

// Changes an estimate by a day. Work that's under way moves its last day, and may lose its
// reviewer.
pub fn Board.resize(edit self, id: TicketId, change: Resize) {
  claim succeeds == is_resizable(old self, id, change)
  claim if fails { identical(self, old self) }
  claim changes_only(id, old self, self)
  claim every at, was in old @tickets {
    if succeeds and was.id == id {
      @tickets[at].days == was.days + change.days and @tickets[at].blockers == was.blockers
    }
  }

  // Its holder keeps it, with that much more or less to do, and nobody else's job changes.
  claim every holder: Person {
    if succeeds and (old @jobs).get(holder)?.ticket.id == id {
      @jobs.get(holder)?.ticket.id == id
        and work_left(self, holder, @today) == work_left(old self, holder, @today) + change.days
    } else {
      @jobs.get(holder) == (old @jobs).get(holder)
    }
  }

  claim if succeeds { is_shared_out(old @jobs, @jobs, @calendar) }

  at = @position_of_unfinished(id)
  if not @can_resize(id, change) { fail Refusal.outside_limits }
  claimed_by = @holder_of(id)
  @tickets[at].days += change.days
  prove every was in old @tickets { was.id == id or @tickets.has(was) }
  prove every person, job in @jobs { claimed_by == person or job.ticket.id != id }
  prove @tickets.has(@tickets[at])
  if claimed_by is some(holder) {
    @jobs = plans.resized(@jobs, holder, @tickets[at], change, @today, @calendar)
  }

  // Each job has the changed ticket, or one that the change has left in the backlog.
  prove every _, job in @jobs {
    job.ticket == @tickets[at] or (job.ticket.id != id and (old @tickets).has(job.ticket))
  }

  // Everyone is in the same code as before, so they're still apart.
  prove every person, job in @jobs {
    (old @jobs).get(person) is some(was)
      and job.ticket.id == was.ticket.id
      and job.ticket.touches == was.ticket.touches
  }
}

// If several apply to a new blocker, the first in this order is given.
pub type Objection = no_such_ticket | already_done | already_waits | makes_loop

pub fn Board.objection(self, ticket: Ticket, blocker: TicketId) -> Objection? {
  claim result
    == if not @tickets.any(other => other.id == blocker) {
      some(Objection.no_such_ticket)
    } else if @finished.has(blocker) {
      some(Objection.already_done)
    } else if waits_for(ticket, blocker, @finished) {
      some(Objection.already_waits)
    } else if would_loop(@tickets, ticket.id, blocker) {
      some(Objection.makes_loop)
    } else {
      none
    }

  if @ticket(blocker) is none { return :no_such_ticket }
  if @finished.has(blocker) { return :already_done }
  if ticket.all_blockers().has(blocker) { return :already_waits }
  if makes_loop(@tickets, ticket.id, blocker) { :makes_loop } else { none }
}

// Both tickets are unfinished, the one doesn't wait for the other yet, and no loop would be made.
pub spec fn is_blockable(board: Board, id: TicketId, blocker: TicketId) -> Bool {
  not board.finished.has(id)
    and not board.finished.has(blocker)
    and board.tickets.any(ticket => ticket.id == blocker)
    and board.tickets.any(ticket => ticket.id == id and not waits_for(ticket, blocker, []))
    and not would_loop(board.tickets, id, blocker)
}

// Whoever is on the ticket puts it back.
pub fn Board.add_blocker(edit self, id: TicketId, blocker: TicketId) {
  claim succeeds == is_blockable(old self, id, blocker)
  claim if fails { identical(self, old self) }
  claim changes_only(id, old self, self)
  claim every at, was in old @tickets {
    if succeeds and was.id == id {
      @tickets[at].blockers == was.blockers + [blocker] and @tickets[at].days == was.days
    }
  }

  claim every holder: Person {
    if succeeds and (old @jobs).get(holder)?.ticket.id == id {
      not @jobs.has(holder)
    } else {
      @jobs.get(holder) == (old @jobs).get(holder)
    }
  }

  at = @position_of_unfinished(id)
  if @objection(@tickets[at], blocker) is not none { fail Refusal.unsuitable_blocker }
  if @holder_of(id) is some(holder) { _ = @jobs.swap_remove(holder) }
  @tickets[at].blockers.push(blocker)
}

// The blocker is unfinished, and is the ticket's own.
pub spec fn is_removable(board: Board, id: TicketId, blocker: TicketId) -> Bool {
  not board.finished.has(blocker)
    and board.tickets.any(ticket => ticket.id == id and ticket.blockers.has(blocker))
}

pub fn Board.can_remove(self, id: TicketId, blocker: TicketId) -> Bool {
  claim result == is_removable(self, id, blocker)

  @ticket(id) is some(ticket) and ticket.blockers.has(blocker) and not @finished.has(blocker)
}

// Nobody gets the ticket back, even if they put it back for this blocker.
pub fn Board.remove_blocker(edit self, id: TicketId, blocker: TicketId) {
  claim succeeds == is_removable(old self, id, blocker)
  claim if fails { identical(self, old self) }
  claim changes_only(id, old self, self) and identical(@jobs, old @jobs)
  claim every at, was in old @tickets {
    if succeeds and was.id == id {
      @tickets[at].blockers == was.blockers.filter(other => other != blocker)
        and @tickets[at].days == was.days
    }
  }

  at = @position_of_unfinished(id)
  if not @can_remove(id, blocker) { fail Refusal.unsuitable_blocker }
  @tickets[at].blockers.retain(other => other != blocker)
}
