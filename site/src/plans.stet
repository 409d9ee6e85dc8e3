// When each claimed ticket will end and who will review it, as the days off, the estimates, the
// holders and the date change.
import ./backlog { Resize, Ticket }
import ./calendar { Calendar, Day, days_present, each_day_in_counts, is_present }
import ./reviewers { can_review, knows_all_of, ranks_as_high }
import ./team { Person, knows }

// A ticket that someone has claimed.
pub data Job { ticket: Ticket, last_day: Day, reviewer: Person? }

// Each job is kept under the name of its holder, who is the person that's on it.
pub type Jobs = Map<Person, Job>

// The days of work from `today` to the job's end, not counting its holder's days off. Work that has
// passed its last day is only waiting for its review, and still needs a day.
pub fn Job.days_left(self, holder: Person, today: Day, calendar: Calendar) -> Int {
  max(1, calendar.days_in(holder, today, @last_day))
}

// On a job's last day its holder is in, and so is its reviewer, who is someone else. It lacks a
// reviewer only if nobody could be one.
pub spec fn is_planned(job: Job, holder: Person, today: Day, calendar: Calendar) -> Bool {
  job.last_day >= today
    and calendar.is_in(holder, job.last_day)
    and has_right_reviewer(job, holder, calendar)
}

spec fn has_right_reviewer(job: Job, holder: Person, calendar: Calendar) -> Bool {
  match job.reviewer {
    some(reviewer) => is_able(reviewer, job, holder, calendar)
    none => every other: Person { not is_able(other, job, holder, calendar) }
  }
}

spec fn is_able(reviewer: Person, job: Job, holder: Person, calendar: Calendar) -> Bool {
  can_review(reviewer, holder, job.ticket.area, job.last_day, calendar)
}

// Has a name for each review that has been promised.
pub fn promised_reviews(jobs: Jobs) -> List<Person> {
  claim every reviewer: Person {
    result.count(name => name == reviewer) == reviews_owed(jobs, reviewer)
  }

  var names = List<Person>()
  for at, holder in Person.all {
    invariant every reviewer: Person {
      names.count(name => name == reviewer)
        == Person.all[..at].count(it => jobs.get(it)?.reviewer == reviewer)
    }

    if jobs.get(holder)?.reviewer is some(reviewer) { names.push(reviewer) }
  }

  names
}

spec fn reviews_owed(jobs: Jobs, reviewer: Person) -> Int {
  Person.all.count(holder => jobs.get(holder)?.reviewer == reviewer)
}

// Nobody else who could review the holder's work on that day ranks higher.
pub spec fn is_first_choice(
  reviewer: Person,
  holder: Person,
  ticket: Ticket,
  day: Int,
  jobs: Jobs,
  calendar: Calendar,
) -> Bool {
  every other: Person {
    if other != holder and knows(other, ticket.area) and is_present(calendar, other, day) {
      ranks_as_high(
        ticket,
        reviewer,
        reviews_owed(jobs, reviewer),
        other,
        reviews_owed(jobs, other),
      )
    }
  }
}

// The reviewer knows only part of the code, though someone who knows it all could take the review.
pub spec fn passes_over_expert(job: Job, holder: Person, calendar: Calendar) -> Bool {
  job.reviewer is some(reviewer) and not knows_all_of(reviewer, job.ticket) and any expert: Person {
    expert != holder
      and knows(expert, job.ticket.area)
      and knows_all_of(expert, job.ticket)
      and is_present(calendar, expert, job.last_day)
  }
}

// A reviewer keeps a promise for as long as they can. The other reviews are given out in the team's
// order, each to whoever ranks highest by then.
pub spec fn is_shared_out(before: Jobs, after: Jobs, calendar: Calendar) -> Bool {
  every holder, job in after {
    if before.get(holder)?.reviewer is some(promised) and is_able(promised, job, holder, calendar) {
      job.reviewer == promised
    } else {
      went_to_first_choice(job, holder, before, after, calendar)
    }
  }
}

spec fn went_to_first_choice(
  job: Job,
  holder: Person,
  before: Jobs,
  after: Jobs,
  calendar: Calendar,
) -> Bool {
  every other: Person {
    if is_able(other, job, holder, calendar) {
      job.reviewer is some(reviewer)
        and ranks_as_high(
          job.ticket,
          reviewer,
          owed_by_then(reviewer, holder, before, after),
          other,
          owed_by_then(other, holder, before, after),
        )
    }
  }
}

// The reviews that someone has kept, or has been given before it's the turn of `next`'s job.
spec fn owed_by_then(reviewer: Person, next: Person, before: Jobs, after: Jobs) -> Int {
  Person.all.count(holder => promised_by_then(holder, next, before, after) == reviewer)
}

spec fn promised_by_then(holder: Person, next: Person, before: Jobs, after: Jobs) -> Person? {
  reviewer = after.get(holder)?.reviewer
  if Int(holder) < Int(next) or before.get(holder)?.reviewer == reviewer { reviewer } else { none }
}

// Two histories that agree on each job's promise agree on what each reviewer owes.
pub proof fn same_promises_owe_the_same(
  reviewer: Person,
  next: Person,
  before: Jobs,
  after: Jobs,
  other_before: Jobs,
  other_after: Jobs,
) {
  about owed_by_then(reviewer, next, before, after),
    owed_by_then(reviewer, next, other_before, other_after)

  require every holder: Person {
    promised_by_then(holder, next, before, after)
      == promised_by_then(holder, next, other_before, other_after)
  }

  claim owed_by_then(reviewer, next, before, after)
    == owed_by_then(reviewer, next, other_before, other_after)
}

// Fits what's left of each job into a new calendar, from `today` on.
pub fn replanned(jobs: Jobs, today: Day, from: Calendar, to: Calendar) -> Jobs {
  claim every holder: Person { result.get(holder)?.ticket == jobs.get(holder)?.ticket }
  claim every holder, job in result {
    is_planned(job, holder, today, to)
      and jobs.get(holder) is some(was)
      and keeps_days_left(job, was, holder, today, from, to)
  }

  claim is_shared_out(jobs, result, to)

  var planned = Jobs()
  for holder, job in jobs {
    invariant every person: Person {
      planned.has(person) == (jobs.has(person) and not _rest.has(person))
    }

    invariant every person, moved in planned {
      jobs.get(person) is some(was) and is_moved(moved, was, person, today, from, to)
    }

    planned[holder] = job.moved(holder, today, from, to)
  }

  spec kept = planned

  // This comes second, so that nobody is passed over for a promise that they're about to lose.
  find_reviewers(edit planned, to)
  prove every reviewer: Person {
    every next: Person {
      owed_by_then(reviewer, next, kept, planned) == owed_by_then(reviewer, next, jobs, planned)
    }
  }

  planned
}

// Keeps, passes on or leaves waiting each review, after a job has changed but the calendar hasn't.
// Replanning into the same calendar does just that, since it then moves no job's last day.
fn with_reviews_settled(jobs: Jobs, today: Day, calendar: Calendar) -> Jobs {
  replanned(jobs, today, calendar, calendar)
}

// Gives the holder a day more or less to do on `ticket`, which has its new estimate.
pub fn resized(
  jobs: Jobs,
  holder: Person,
  ticket: Ticket,
  change: Resize,
  today: Day,
  calendar: Calendar,
) -> Jobs {
  proved require jobs.has(holder)
  proved require every person, job in jobs { is_planned(job, person, today, calendar) }
  claim every person: Person { person == holder or result.get(person) == jobs.get(person) }
  claim every person, job in result { is_planned(job, person, today, calendar) }
  claim is_shared_out(jobs, result, calendar)
  claim result.get(holder) is some(job)
    and job.ticket == ticket
    and days_present(calendar, holder, today, job.last_day)
      == max(1, days_present(calendar, holder, today, jobs[holder].last_day) + change.days)

  was = jobs[holder]
  days_left = was.days_left(holder, today, calendar) + change.days
  var changed = copy jobs
  changed[holder] = Job { ..was, ticket, last_day: calendar.last_day_of(holder, today, days_left) }
  planned = with_reviews_settled(changed, today, calendar)

  // The same reviews had been promised before the change as after it.
  prove every person: Person { changed.get(person)?.reviewer == jobs.get(person)?.reviewer }
  prove every reviewer: Person {
    every next: Person {
      owed_by_then(reviewer, next, changed, planned) == owed_by_then(reviewer, next, jobs, planned)
    }
  }

  planned
}

// A job that has changed hands keeps its reviewer, if they can still do it. Otherwise it gets the
// first choice, as a claim would.
pub spec fn is_review_carried(
  was: Job,
  job: Job,
  holder: Person,
  jobs: Jobs,
  calendar: Calendar,
) -> Bool {
  if was.reviewer is some(promised) and is_able(promised, job, holder, calendar) {
    job.reviewer == promised
  } else if job.reviewer is some(reviewer) {
    is_first_choice(reviewer, holder, job.ticket, job.last_day, jobs, calendar)
  } else {
    every other: Person { not is_able(other, job, holder, calendar) }
  }
}

// Moves the holder's job to a colleague, who will end it on `last_day`. Its review is kept, passed
// on or left waiting, as for a day off.
pub fn handed_over(
  jobs: Jobs,
  holder: Person,
  colleague: Person,
  last_day: Day,
  today: Day,
  calendar: Calendar,
) -> Jobs {
  proved require jobs.has(holder) and not jobs.has(colleague)
  proved require last_day >= today and calendar.is_in(colleague, last_day)
  proved require every person, job in jobs { is_planned(job, person, today, calendar) }
  claim not result.has(holder)
  claim every person: Person {
    person == holder or person == colleague or result.get(person) == jobs.get(person)
  }

  claim every person, job in result { is_planned(job, person, today, calendar) }
  claim result.get(colleague) is some(job)
    and job.ticket == jobs[holder].ticket
    and job.last_day == last_day
    and is_review_carried(jobs[holder], job, colleague, jobs, calendar)

  var changed = copy jobs
  _ = changed.swap_remove(holder)
  changed[colleague] = Job { ..jobs[holder], last_day }
  planned = with_reviews_settled(changed, today, calendar)

  // No other review moves, so anyone who's asked to take this one on owes what they did before.
  prove every person: Person {
    person == holder or person == colleague or planned.get(person) == jobs.get(person)
  }

  prove every reviewer: Person {
    jobs[holder].reviewer == reviewer
      or owed_by_then(reviewer, colleague, changed, planned) == reviews_owed(jobs, reviewer)
  }

  planned
}

// The job has as many days of work in the new calendar as it had in the old. One that's only
// waiting for its review still needs a day.
spec fn keeps_days_left(
  job: Job,
  was: Job,
  holder: Person,
  today: Day,
  from: Calendar,
  to: Calendar,
) -> Bool {
  days_left = max(1, days_present(from, holder, today, was.last_day))
  still_fits = from == to and was.last_day >= today and from.is_in(holder, was.last_day)
  days_present(to, holder, today, job.last_day) == days_left
    and if still_fits { job.last_day == was.last_day }
}

// Someone who has promised a review keeps it for as long as they can do it.
fn Job.moved(self, holder: Person, today: Day, from: Calendar, to: Calendar) -> Job {
  claim is_moved(result, self, holder, today, from, to)

  last_day = to.last_day_of(holder, today, @days_left(holder, today, from))

  // If the calendar is the same, the work can end neither sooner nor later than it did.
  proof each_day_in_counts(to, holder, today, last_day, @last_day)
  proof each_day_in_counts(to, holder, today, @last_day, last_day)

  is_kept = @reviewer is some(reviewer) and can_review(reviewer, holder, @ticket.area, last_day, to)
  Job { ticket: @ticket, last_day, reviewer: if is_kept { @reviewer } else { none } }
}

spec fn is_moved(
  job: Job,
  was: Job,
  holder: Person,
  today: Day,
  from: Calendar,
  to: Calendar,
) -> Bool {
  is_kept = was.reviewer is some(promised) and is_able(promised, job, holder, to)
  job.ticket == was.ticket
    and job.last_day >= today
    and to.is_in(holder, job.last_day)
    and keeps_days_left(job, was, holder, today, from, to)
    and job.reviewer == if is_kept { was.reviewer } else { none }
}

// Asks someone to review each job that has no reviewer.
fn find_reviewers(edit jobs: Jobs, calendar: Calendar) {
  claim only_gains_reviewers(old jobs, jobs)
  claim every holder, job in jobs {
    (old jobs).get(holder)?.reviewer is not none or has_right_reviewer(job, holder, calendar)
  }

  claim every holder, job in jobs {
    (old jobs).get(holder)?.reviewer is not none
      or went_to_first_choice(job, holder, old jobs, jobs, calendar)
  }

  for at, holder in Person.all {
    invariant only_gains_reviewers(old jobs, jobs)
    invariant every person: Person {
      Int(person) < at or jobs.get(person) == (old jobs).get(person)
    }

    invariant every person, job in jobs {
      Int(person) >= at
        or (old jobs).get(person)?.reviewer is not none
        or has_right_reviewer(job, person, calendar)
    }

    invariant every person, job in jobs {
      Int(person) >= at
        or (old jobs).get(person)?.reviewer is not none
        or went_to_first_choice(job, person, old jobs, jobs, calendar)
    }

    spec earlier = jobs
    promised = promised_reviews(jobs)
    if edit jobs.get(holder) is some(job) and job.reviewer is none {
      job.reviewer = reviewers.suggest(holder, job.ticket, job.last_day, calendar, promised)
    }

    // This turn used the right counts, and doesn't change those that earlier turns used.
    prove every reviewer: Person {
      owed_by_then(reviewer, holder, old jobs, jobs) == reviews_owed(earlier, reviewer)
    }

    prove every reviewer: Person {
      every next: Person {
        if Int(next) < at {
          owed_by_then(reviewer, next, old jobs, jobs)
            == owed_by_then(reviewer, next, old jobs, earlier)
        }
      }
    }
  }
}

spec fn only_gains_reviewers(before: Jobs, after: Jobs) -> Bool {
  every holder: Person {
    (was, job) = (before.get(holder), after.get(holder))
    job?.ticket == was?.ticket
      and job?.last_day == was?.last_day
      and (was?.reviewer is none or job?.reviewer == was?.reviewer)
  }
}
