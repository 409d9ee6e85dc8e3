// When each claimed ticket will end and who will review it, as the days off and the date change.
import ./backlog { Ticket }
import ./calendar { Calendar, Day, days_present, each_day_in_counts }
import ./reviewers { can_review }
import ./team { Person }

// A ticket that someone has claimed.
pub data Job { ticket: Ticket, last_day: Day, reviewer: Person? }

// Each job is kept under the name of its owner.
pub type Jobs = Map<Person, Job>

// On a job's last day its owner is in, and so is its reviewer, who is someone else. It lacks a
// reviewer only if nobody could be one.
pub spec fn is_planned(job: Job, owner: Person, today: Day, days: Calendar) -> Bool {
  job.last_day >= today and days.is_in(owner, job.last_day) and has_right_reviewer(job, owner, days)
}

spec fn has_right_reviewer(job: Job, owner: Person, days: Calendar) -> Bool {
  match job.reviewer {
    some(reviewer) => is_able(reviewer, job, owner, days)
    none => every other: Person { not is_able(other, job, owner, days) }
  }
}

spec fn is_able(reviewer: Person, job: Job, owner: Person, days: Calendar) -> Bool {
  can_review(reviewer, owner, job.ticket.area, job.last_day, days)
}

// Has a name for each review that has been promised.
pub fn promised_reviews(jobs: Jobs) -> List<Person> {
  jobs.values().filter_map(job => job.reviewer)
}

// Fits what's left of each job into a new calendar, from `today` on.
pub fn replanned(jobs: Jobs, today: Day, from: Calendar, to: Calendar) -> Jobs {
  claim every owner: Person { result.get(owner)?.ticket == jobs.get(owner)?.ticket }
  claim every owner, job in result {
    is_planned(job, owner, today, to)
      and jobs.get(owner) is some(was)
      and has_same_work(job, was, owner, today, from, to)
  }

  var planned = Jobs()
  for owner, job in jobs {
    invariant every person: Person {
      planned.has(person) == (jobs.has(person) and not _rest.has(person))
    }

    invariant every person, moved in planned {
      jobs.get(person) is some(was) and is_moved(moved, was, person, today, from, to)
    }

    planned[owner] = job.moved(owner, today, from, to)
  }

  // This comes second, so that nobody is passed over for a promise that they're about to lose.
  find_reviewers(edit planned, to)
  planned
}

// The job has as many days of work in the new calendar as it had in the old. One that's only
// waiting for its review still needs a day.
spec fn has_same_work(
  job: Job,
  was: Job,
  owner: Person,
  today: Day,
  from: Calendar,
  to: Calendar,
) -> Bool {
  days_left = max(1, days_present(from, owner, today, was.last_day))
  still_fits = from == to and was.last_day >= today and from.is_in(owner, was.last_day)
  days_present(to, owner, today, job.last_day) == days_left
    and if still_fits { job.last_day == was.last_day }
}

// Someone who has promised a review keeps it for as long as they can do it.
fn Job.moved(self, owner: Person, today: Day, from: Calendar, to: Calendar) -> Job {
  claim is_moved(result, self, owner, today, from, to)

  days_left = max(1, from.days_in(owner, today, @last_day))
  last_day = to.last_day_of(owner, today, days_left)
  proof each_day_in_counts(to, owner, today, last_day, @last_day)
  proof each_day_in_counts(to, owner, today, @last_day, last_day)
  is_kept = @reviewer is some(reviewer) and can_review(reviewer, owner, @ticket.area, last_day, to)
  Job { ticket: @ticket, last_day, reviewer: if is_kept { @reviewer } else { none } }
}

spec fn is_moved(
  job: Job,
  was: Job,
  owner: Person,
  today: Day,
  from: Calendar,
  to: Calendar,
) -> Bool {
  is_kept = was.reviewer is some(promised) and is_able(promised, job, owner, to)
  job.ticket == was.ticket
    and job.last_day >= today
    and to.is_in(owner, job.last_day)
    and has_same_work(job, was, owner, today, from, to)
    and job.reviewer == if is_kept { was.reviewer } else { none }
}

// Asks someone to review each job that has no reviewer.
fn find_reviewers(edit jobs: Jobs, days: Calendar) {
  claim only_gains_reviewers(old jobs, jobs)
  claim every owner, job in jobs {
    (old jobs).get(owner)?.reviewer is not none or has_right_reviewer(job, owner, days)
  }

  for at, owner in Person.all {
    invariant only_gains_reviewers(old jobs, jobs)
    invariant every person: Person {
      Int(person) < at or jobs.get(person) == (old jobs).get(person)
    }

    invariant every person, job in jobs {
      Int(person) >= at
        or (old jobs).get(person)?.reviewer is not none
        or has_right_reviewer(job, person, days)
    }

    promised = promised_reviews(jobs)
    if edit jobs.get(owner) is some(job) and job.reviewer is none {
      job.reviewer = reviewers.suggest(owner, job.ticket.area, job.last_day, days, promised)
    }
  }
}

spec fn only_gains_reviewers(before: Jobs, after: Jobs) -> Bool {
  every owner: Person {
    (was, job) = (before.get(owner), after.get(owner))
    job?.ticket == was?.ticket
      and job?.last_day == was?.last_day
      and (was?.reviewer is none or job?.reviewer == was?.reviewer)
  }
}
