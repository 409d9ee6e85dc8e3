// Where the team stands on one day: what's finished, who is on what, and who will review it.
import ./backlog { Ticket, TicketId, are_apart, is_ready }
import ./calendar { Calendar, Day }
import ./reviewers { can_review }
import ./team { Person }
import ./verdict { is_pickable }

// A ticket that someone has claimed.
pub data Job { ticket: Ticket, last_day: Day, reviewer: Person? }

pub type Board {
  pub readonly tickets: List<Ticket>,
  pub readonly calendar: Calendar,
  pub readonly today: Day = 0,
  pub readonly finished: List<TicketId> = [],
  pub readonly jobs: Map<Person, Job> = Map(),
}
  // Nobody is working on a ticket that's blocked or finished.
  claim every _, job in @jobs {
    is_ready(job.ticket, @finished) and not @finished.has(job.ticket.id)
  }
  // No two people are on the same ticket, or in the same code.
  claim every owner, job in @jobs {
    every colleague, theirs in @jobs {
      owner == colleague
        or (job.ticket.id != theirs.ticket.id and are_apart(job.ticket, theirs.ticket))
    }
  }
  // On a job's last day its owner is in, and so is its reviewer, who is someone else.
  claim every owner, job in @jobs { is_planned(job, owner, @today, @calendar) }

spec fn is_planned(job: Job, owner: Person, today: Day, days: Calendar) -> Bool {
  job.last_day >= today
    and days.is_in(owner, job.last_day)
    and (if job.reviewer is some(reviewer) {
      can_review(reviewer, owner, job.ticket.area, job.last_day, days)
    } else {
      true
    })
}

pub type Refusal = not_on_offer | already_busy

pub fn Board.new(take tickets: List<Ticket>, take days: Calendar) -> Board {
  Board { tickets, calendar: days }
}

pub fn Board.ticket(self, id: TicketId) -> Ticket? {
  @tickets.first_where(ticket => ticket.id == id)
}

pub fn Board.owner_of(self, id: TicketId) -> Person? {
  claim (result is none) == every _, job in @jobs { job.ticket.id != id }

  for owner, job in @jobs {
    if job.ticket.id == id { return owner }
  }

  none
}

// Has a name for each review that has been promised.
pub fn promised_reviews(jobs: Map<Person, Job>) -> List<Person> {
  jobs.values().filter_map(job => job.reviewer)
}

// Each person has one ticket at a time.
pub fn Board.pick_up(edit self, person: Person, ticket: Ticket) {
  claim succeeds == (not (old @jobs).has(person) and is_pickable(old self, person, ticket))
  claim if fails { identical(self, old self) }
  claim if succeeds {
    @jobs.get(person) is some(job)
      and job.ticket == ticket
      and job.last_day == @today + ticket.days - 1
      and job.reviewer is not none
  }

  if @jobs.has(person) { fail Refusal.already_busy }
  :ready(last_day, reviewer) = verdict.judge(self, person, ticket) else fail Refusal.not_on_offer
  @jobs[person] = Job { ticket, last_day, reviewer }
}
