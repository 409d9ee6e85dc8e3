// Claiming a ticket, finishing it and putting it back.
part of board

// One person's move leaves the date, the days off and every colleague's job as they were.
spec fn leaves_the_rest(before: Board, after: Board, person: Person) -> Bool {
  after.today == before.today and after.calendar == before.calendar and every other: Person {
    other == person or after.jobs.get(other) == before.jobs.get(other)
  }
}

// Each person has one ticket at a time.
pub fn Board.pick_up(edit self, person: Person, ticket: Ticket) {
  require @tickets.has(ticket)
  claim succeeds == (not (old @jobs).has(person) and is_pickable(old self, person, ticket))
  claim if fails { identical(self, old self) }
  claim leaves_the_rest(old self, self, person) and @finished == old @finished

  // From now on, no colleague is offered this ticket or any other that shares its code.
  claim if succeeds {
    every colleague: Person {
      every other: Ticket {
        if colleague != person and is_pickable(self, colleague, other) {
          other.id != ticket.id and are_apart(other, ticket)
        }
      }
    }
  }

  claim if succeeds {
    @jobs.get(person) is some(job)
      and job.ticket == ticket
      and job.last_day == @today + ticket.days - 1
      and job.reviewer is some(reviewer)
      and is_first_choice(reviewer, person, ticket, job.last_day, old @jobs, @calendar)
      and verdict.judge(old self, person, ticket) == :ready(job.last_day, reviewer)
  }

  if @jobs.has(person) { fail Refusal.already_busy }
  :ready(last_day, reviewer) = verdict.judge(self, person, ticket) else fail Refusal.not_on_offer
  @jobs[person] = Job { ticket, last_day, reviewer }
}

pub type Holdup = holder_off | no_reviewer

// Why the ticket can't be finished today. Anyone who can review it will do, whoever promised to.
pub fn Board.holdup(self, holder: Person, ticket: Ticket) -> Holdup? {
  claim (result is none) == is_finishable(self, holder, ticket)
  claim (result is some(:holder_off)) == not is_present(@calendar, holder, @today)

  if not @calendar.is_in(holder, @today) { return :holder_off }
  has_reviewer = Person.all.any(other => can_review(other, holder, ticket.area, @today, @calendar))
  if has_reviewer { none } else { :no_reviewer }
}

// The person's ticket is done and reviewed, ahead of time or not.
pub fn Board.finish(edit self, person: Person) {
  claim succeeds
    == ((old @jobs).get(person) is some(job) and is_finishable(old self, person, job.ticket))
  claim if succeeds and (old @jobs).get(person) is some(job) {
    @finished == old @finished + [job.ticket.id] and not @jobs.has(person)
  }

  claim leaves_the_rest(old self, self, person)
  claim if fails { identical(self, old self) }

  job = @jobs.get(person) else fail Refusal.not_busy
  if @holdup(person, job.ticket) is not none { fail Refusal.held_up }
  @finished.push(job.ticket.id)
  _ = @jobs.swap_remove(person)
}

pub fn Board.put_back(edit self, person: Person) {
  claim succeeds == (old @jobs).has(person)
  claim @finished == old @finished and not @jobs.has(person)
  claim leaves_the_rest(old self, self, person)
  claim if fails { identical(self, old self) }

  _ = @jobs.swap_remove(person) else fail Refusal.not_busy
}
