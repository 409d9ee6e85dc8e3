// Whether one person could pick up one ticket today, and if not, why not.
import ./backlog { Ticket, TicketId, are_apart, is_ready, waits_for }
import ./board { Board }
import ./calendar { Day, is_present }
import ./plans { is_first_choice, promised_reviews }
import ./reviewers
import ./team { Module, Person, knows }

// If a ticket has several things against it, the verdict names the first in this order.
pub type Verdict =
  | finished
  | taken(holder: Person)
  | blocked(blockers: List<TicketId>)
  | overlaps(colleague: Person, module: Module)
  | leaves_first(day_off: Day)
  | no_reviewer(last_day: Day)
  | ready(last_day: Day, reviewer: Person)

// All that the brief asks of a ticket on a shortlist. Only claims use this.
pub spec fn is_pickable(board: Board, person: Person, ticket: Ticket) -> Bool {
  last_day = board.today + ticket.days - 1
  is_open = not board.finished.has(ticket.id)
    and every _, job in board.jobs { job.ticket.id != ticket.id }
  is_clear = every holder, job in board.jobs { holder == person or are_apart(ticket, job.ticket) }
  stays = every day in board.today..=last_day { is_present(board.calendar, person, day) }
  has_reviewer = any other: Person {
    other != person and knows(other, ticket.area) and is_present(board.calendar, other, last_day)
  }

  is_open and is_ready(ticket, board.finished) and is_clear and stays and has_reviewer
}

pub fn judge(board: Board, person: Person, ticket: Ticket) -> Verdict {
  claim (result is :ready(_, _)) == is_pickable(board, person, ticket)
  claim if result is :ready(last_day, reviewer) {
    last_day == board.today + ticket.days - 1
      and reviewer != person
      and knows(reviewer, ticket.area)
      and is_present(board.calendar, reviewer, last_day)
      and is_first_choice(reviewer, person, ticket, last_day, board.jobs, board.calendar)
  }

  claim is_true(result, board, person, ticket)

  if board.finished.has(ticket.id) { return :finished }
  if board.holder_of(ticket.id) is some(holder) { return :taken(holder) }

  blockers = ticket.unfinished_blockers(board.finished)
  if not blockers.is_empty() { return :blocked(blockers) }
  if overlap(board, person, ticket) is some((colleague, module)) {
    return :overlaps(colleague, module)
  }

  judge_timing(board, person, ticket)
}

// Whatever reason is given for leaving a ticket out, it's a fact.
spec fn is_true(found: Verdict, board: Board, person: Person, ticket: Ticket) -> Bool {
  (today, calendar) = (board.today, board.calendar)
  ends_on = today + ticket.days - 1
  match found {
    :finished => board.finished.has(ticket.id)
    :taken(holder) => board.jobs.get(holder)?.ticket.id == ticket.id
    :blocked(ids) => not ids.is_empty()
      and every id: TicketId { ids.has(id) == waits_for(ticket, id, board.finished) }
    :overlaps(colleague, module) => colleague != person
      and ticket.touches.has(module)
      and board.jobs.get(colleague) is some(job)
      and job.ticket.touches.has(module)
    :leaves_first(day_off) => today <= day_off <= ends_on
      and not is_present(calendar, person, day_off)
      and every day in today..day_off { is_present(calendar, person, day) }
    :no_reviewer(last_day) => last_day == ends_on and every other: Person {
      other == person or not knows(other, ticket.area) or not is_present(calendar, other, last_day)
    }
    :ready(_, _) => true
  }
}

fn overlap(board: Board, person: Person, ticket: Ticket) -> (Person, Module)? {
  for holder, job in board.jobs {
    if holder != person and ticket.shared_module(job.ticket) is some(module) {
      return (holder, module)
    }
  }

  none
}

// Work starts today, and today counts as its first day.
fn judge_timing(board: Board, person: Person, ticket: Ticket) -> Verdict {
  last_day = board.today + ticket.days - 1
  if board.calendar.first_day_off(person, board.today, last_day) is some(day_off) {
    return :leaves_first(day_off)
  }

  match reviewers.suggest(person, ticket, last_day, board.calendar, promised_reviews(board.jobs)) {
    some(reviewer) => :ready(last_day, reviewer)
    none => :no_reviewer(last_day)
  }
}
