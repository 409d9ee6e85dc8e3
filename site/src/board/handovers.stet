// Handing a claimed ticket to a colleague.
part of board

// Someone is on the ticket, and the colleague is free and in today.
pub spec fn is_transferable(board: Board, id: TicketId, colleague: Person) -> Bool {
  not board.jobs.has(colleague)
    and is_present(board.calendar, colleague, board.today)
    and any _, job in board.jobs { job.ticket.id == id }
}

// Someone who's both off and busy is called off.
pub type Takeover = off_today | busy(id: TicketId) | ends_on(last_day: Day)

// When the colleague would end what's left of a ticket, or why they can't take it over. This is
// none if nobody is on the ticket.
pub fn Board.takeover(self, id: TicketId, colleague: Person) -> Takeover? {
  claim (result is none) == every _, job in @jobs { job.ticket.id != id }
  claim (result is some(:ends_on(_))) == is_transferable(self, id, colleague)
  claim if result is some(found) {
    (found is :off_today) == not is_present(@calendar, colleague, @today)
  }

  claim if result is some(:busy(theirs)) { @jobs.get(colleague)?.ticket.id == theirs }

  holder = try @holder_of(id)
  if not @calendar.is_in(colleague, @today) { return :off_today }
  if @jobs.get(colleague) is some(job) { return :busy(job.ticket.id) }
  days_left = @jobs[holder].days_left(holder, @today, @calendar)
  :ends_on(@calendar.last_day_of(colleague, @today, days_left))
}

// The colleague takes over the days that are left, starting today.
pub fn Board.hand_over(edit self, id: TicketId, colleague: Person) {
  claim succeeds == is_transferable(old self, id, colleague)
  claim if fails { identical(self, old self) }
  claim @today == old @today and @calendar == old @calendar and @finished == old @finished

  // It ends on the day that was offered.
  claim if succeeds {
    @jobs.get(colleague) is some(job)
      and (old self).takeover(id, colleague) == :ends_on(job.last_day)
  }

  // The colleague gets the ticket, its review and just the days that were left. The holder is free.
  claim every holder, was in old @jobs {
    if succeeds and was.ticket.id == id {
      not @jobs.has(holder)
        and @jobs.get(colleague) is some(job)
        and job.ticket == was.ticket
        and work_left(self, colleague, @today) == work_left(old self, holder, @today)
        and is_review_carried(was, job, colleague, old @jobs, @calendar)
    }
  }

  // Nobody else's ticket, last day or reviewer changes.
  claim every other: Person {
    other == colleague
      or (old @jobs).get(other)?.ticket.id == id
      or @jobs.get(other) == (old @jobs).get(other)
  }

  // Nobody's work is dropped, whether it's the holder's or the colleague's own.
  claim every _, was in old @jobs {
    any _, job in @jobs { job.ticket == was.ticket }
  }

  holder = @holder_of(id) else fail Refusal.unclaimed
  some(:ends_on(last_day)) = @takeover(id, colleague) else fail Refusal.colleague_unavailable
  @jobs = plans.handed_over(@jobs, holder, colleague, last_day, @today, @calendar)
}
