// Booking days off, and going on to the next standup. Both fit everyone's job in again.
part of board

// Books a day off, or cancels it. Work that's under way moves its last day or finds another
// reviewer.
pub fn Board.toggle_day_off(edit self, person: Person, day: Day) {
  claim succeeds == (@today <= day < @today + days_in_view)
  claim if fails { identical(self, old self) }
  claim @today == old @today and @finished == old @finished

  // Just that day changes, for just that person.
  claim if succeeds {
    every who: Person {
      every when: Day {
        (@calendar.is_in(who, when) != (old @calendar).is_in(who, when))
          == (who == person and when == day)
      }
    }
  }

  // Everyone keeps their ticket, with as many days of work to do on it as before.
  claim every holder: Person {
    @jobs.get(holder)?.ticket == (old @jobs).get(holder)?.ticket
      and work_left(self, holder, @today) == work_left(old self, holder, @today)
  }

  claim if succeeds { is_shared_out(old @jobs, @jobs, @calendar) }

  if not 0 <= day - @today < days_in_view { fail Refusal.day_out_of_view }
  var calendar = @calendar
  calendar.toggle(person, day)
  @replan(calendar, @today)
}

pub spec fn is_done_on(job: Job, day: Day) -> Bool {
  job.last_day == day and job.reviewer is not none
}

// The person's ticket, if the next standup would finish it.
pub fn Board.due_ticket(self, person: Person) -> TicketId? {
  job = try @jobs.get(person)
  if job.last_day == @today and job.reviewer is not none { job.ticket.id } else { none }
}

// Moves on to the next working day. Work that was due is finished, unless nobody could review it.
pub fn Board.end_day(edit self) {
  claim @today == old @today + 1 and @calendar == old @calendar

  // Just the work that's due, and has a reviewer, is finished.
  claim every id: TicketId {
    @finished.has(id)
      == ((old @finished).has(id)
        or any _, job in old @jobs { job.ticket.id == id and is_done_on(job, old @today) })
  }

  // Every other job goes on, and nobody gets a new one.
  claim every holder: Person {
    if (old @jobs).get(holder) is some(job) and not is_done_on(job, old @today) {
      @jobs.get(holder)?.ticket == job.ticket
    } else {
      not @jobs.has(holder)
    }
  }

  // Work that isn't due keeps its last day. Work that waits for a review ends on its holder's next
  // day in.
  claim every holder, job in @jobs {
    (old @jobs).get(holder) is some(was)
      and if was.last_day > old @today {
        job.last_day == was.last_day
      } else {
        work_left(self, holder, @today) == 1
      }
  }

  claim is_shared_out(old @jobs, @jobs, @calendar)

  for at, holder in Person.all {
    invariant @today == old @today and @calendar == old @calendar
    invariant every person: Person {
      if Int(person) < at and (old @jobs).get(person) is some(job) and is_done_on(job, @today) {
        not @jobs.has(person) and @finished.has(job.ticket.id)
      } else {
        @jobs.get(person) == (old @jobs).get(person)
      }
    }

    invariant every id in @finished {
      (old @finished).has(id)
        or any _, job in old @jobs { job.ticket.id == id and is_done_on(job, @today) }
    }

    if @due_ticket(holder) is not none {
      @finish(holder) catch _ { panic("work that's due has its holder and its reviewer in") }
    }
  }

  @replan(copy @calendar, @today + 1)
}

// Fits what's left of each job into a calendar, from `today` on.
fn Board.replan(edit self, take calendar: Calendar, today: Day) {
  proved require today >= @today

  jobs = plans.replanned(@jobs, today, @calendar, calendar)
  self = Board { ..self, calendar, today, jobs }
}
