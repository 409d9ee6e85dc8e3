// Where the team stands on one day: what's finished, who is on what, and who will review it.
// This file has what's true of every board, and its parts in board/ have the moves.
//
// When a move is allowed is written twice, on purpose. A spec function such as `is_resizable` says
// it for the claims, and a method such as `can_resize` works it out for the page.
import unicode
import ./backlog { Epic, Estimate, Resize, Ticket, TicketId, are_apart, is_ready, waits_for }
import ./calendar { Calendar, Day, days_in_view, days_present, is_present }
import ./loops { has_known_blockers, has_no_loops, makes_loop, would_loop }
import ./plans { Job, Jobs, is_first_choice, is_planned, is_review_carried, is_shared_out }
import ./reviewers { can_review }
import ./team { Module, Person, knows }
import ./verdict { is_pickable }

part board/work, board/handovers, board/days, board/changes

pub type Board {
  pub readonly tickets: List<Ticket>,
  pub readonly calendar: Calendar,
  pub readonly today: Day = 0,
  pub readonly finished: List<TicketId> = [],
  pub readonly jobs: Jobs = Map(),
}
  // No two tickets have the same number.
  claim @tickets.all_distinct(ticket => ticket.id)
  // No ticket waits for itself, whether directly, through others or through an epic.
  claim has_no_loops(@tickets)
  // Every blocker is one of the tickets, so nothing is already waiting for a new one.
  claim has_known_blockers(@tickets)
  // Only the backlog's own tickets are claimed, and so no copy can leave out a blocker.
  claim every _, job in @jobs { @tickets.has(job.ticket) }
  // Each finished ticket is counted once, and none is finished while it has an unfinished blocker.
  claim @finished.all_distinct(id => id)
  claim every id in @finished {
    @tickets.any(ticket => ticket.id == id and is_ready(ticket, @finished))
  }
  // Nobody is working on a ticket that's blocked or finished.
  claim every _, job in @jobs {
    is_ready(job.ticket, @finished) and not @finished.has(job.ticket.id)
  }
  // No two people are on the same ticket, or in the same code.
  claim every holder, job in @jobs {
    every colleague, theirs in @jobs {
      holder == colleague
        or (job.ticket.id != theirs.ticket.id and are_apart(job.ticket, theirs.ticket))
    }
  }
  // Every job ends on a day when its holder is in, and has a reviewer then if it can have one.
  claim every holder, job in @jobs { is_planned(job, holder, @today, @calendar) }
  // No move makes a finished ticket unfinished, or goes back a day.
  claim every method {
    @finished.starts_with(old @finished) and @today >= old @today
  }
  // Only the moves that are meant to change the backlog do so.
  claim every method except [add_ticket, resize, add_blocker, remove_blocker] {
    @tickets == old @tickets
  }
  // No ticket is lost, only its estimate and blockers can change, and a finished one never does.
  claim every method {
    @tickets.size >= (old @tickets).size and every at, was in old @tickets {
      @tickets[at].is_version_of(was) and (@tickets[at] == was or not @finished.has(was.id))
    }
  }
  // However a ticket is finished, its holder is in that day, and so is someone who can review it.
  claim every method {
    every id in @finished {
      (old @finished).has(id) or any holder, job in old @jobs {
        job.ticket.id == id and is_finishable(old self, holder, job.ticket)
      }
    }
  }
  // A review never goes to someone who knows part of the code, if one who knows it all can take it.
  claim every method {
    every holder, job in @jobs {
      is_kept = any _, was in old @jobs {
        was.ticket.id == job.ticket.id and was.reviewer == job.reviewer
      }

      is_kept or not plans.passes_over_expert(job, holder, @calendar)
    }
  }

// A review needs the ticket's holder, to answer the comments, and someone else who knows the area.
pub spec fn is_finishable(board: Board, holder: Person, ticket: Ticket) -> Bool {
  is_present(board.calendar, holder, board.today) and any other: Person {
    other != holder and knows(other, ticket.area) and is_present(board.calendar, other, board.today)
  }
}

// Why a move is refused.
pub type Refusal =
  | not_on_offer
  | already_busy
  | not_busy
  | held_up
  | day_out_of_view
  | unclaimed
  | colleague_unavailable
  | backlog_full
  | outside_limits
  | no_such_ticket
  | already_done
  | unsuitable_blocker

pub fn Board.new(take tickets: List<Ticket>, take calendar: Calendar) -> Board {
  proved require tickets.all_distinct(ticket => ticket.id)
  proved require has_no_loops(tickets) and has_known_blockers(tickets)
  claim result.tickets == tickets and result.calendar == calendar
  claim result.today == 0 and result.finished.is_empty() and result.jobs.is_empty()

  Board { tickets, calendar }
}

pub fn Board.ticket(self, id: TicketId) -> Ticket? {
  claim every ticket in @tickets { (result == ticket) == (ticket.id == id) }
  claim if result is some(found) { @tickets.has(found) }

  @tickets.first_where(ticket => ticket.id == id)
}

pub fn Board.holder_of(self, id: TicketId) -> Person? {
  claim (result is none) == every _, job in @jobs { job.ticket.id != id }
  claim if result is some(holder) { @jobs.get(holder)?.ticket.id == id }

  for holder, job in @jobs {
    if job.ticket.id == id { return holder }
  }

  none
}

// How many days the holder is in for, from `first` to the end of their job. The claims use this to
// check what the code does with `Job.days_left`.
spec fn work_left(board: Board, holder: Person, first: Day) -> Int {
  job = board.jobs.get(holder) else return 0
  days_present(board.calendar, holder, first, job.last_day)
}
