// Where the team stands on one day: what's finished, who is on what, and who will review it.
import unicode
import ./backlog { Epic, Estimate, Resize, Ticket, TicketId, are_apart, is_ready, waits_for }
import ./calendar { Calendar, Day, days_in_view, days_present, is_present }
import ./loops { has_known_blockers, has_no_loops, makes_loop, would_loop }
import ./plans { Job, Jobs, is_first_choice, is_planned, is_review_carried, is_shared_out }
import ./reviewers { can_review, knows_all_of }
import ./team { Module, Person, knows }
import ./verdict { is_pickable }

pub type Board {
  pub readonly tickets: List<Ticket>,
  pub readonly calendar: Calendar,
  pub readonly today: Day = 0,
  pub readonly finished: List<TicketId> = [],
  pub readonly jobs: Jobs = Map(),
}
  // No two tickets have the same number.
  claim @tickets.all_distinct(ticket => ticket.id)
  // No ticket waits for itself, whether directly, through others or through an epic.
  claim has_no_loops(@tickets)
  // Every blocker is one of the tickets, so nothing is already waiting for a new one.
  claim has_known_blockers(@tickets)
  // Only the backlog's own tickets are claimed, and so no copy can leave out a blocker.
  claim every _, job in @jobs { @tickets.has(job.ticket) }
  // Each finished ticket is counted once, and none is finished while it has an unfinished blocker.
  claim @finished.all_distinct(id => id)
  claim every id in @finished {
    @tickets.any(ticket => ticket.id == id and is_ready(ticket, @finished))
  }
  // Nobody is working on a ticket that's blocked or finished.
  claim every _, job in @jobs {
    is_ready(job.ticket, @finished) and not @finished.has(job.ticket.id)
  }
  // No two people are on the same ticket, or in the same code.
  claim every owner, job in @jobs {
    every colleague, theirs in @jobs {
      owner == colleague
        or (job.ticket.id != theirs.ticket.id and are_apart(job.ticket, theirs.ticket))
    }
  }
  // Every job ends on a day when its owner is in, and has a reviewer then if it can have one.
  claim every owner, job in @jobs { is_planned(job, owner, @today, @calendar) }
  // No move makes a finished ticket unfinished, or goes back a day.
  claim every method {
    @finished.starts_with(old @finished) and @today >= old @today
  }
  // Only the moves that are meant to change the backlog do so.
  claim every method except [add_ticket, resize, add_blocker, remove_blocker] {
    @tickets == old @tickets
  }
  // No ticket is lost, only its estimate and blockers can change, and a finished one never does.
  claim every method {
    @tickets.size >= (old @tickets).size and every at, was in old @tickets {
      @tickets[at].is_version_of(was) and (@tickets[at] == was or not @finished.has(was.id))
    }
  }
  // However a ticket is finished, its author is in that day, and so is someone who can review it.
  claim every method {
    every id in @finished {
      (old @finished).has(id) or any author, job in old @jobs {
        job.ticket.id == id and can_finish_today(old self, author, job.ticket)
      }
    }
  }
  // A review never goes to someone who knows part of the code, if one who knows it all can take it.
  claim every method {
    every author, job in @jobs {
      is_kept = any _, was in old @jobs {
        was.ticket.id == job.ticket.id and was.reviewer == job.reviewer
      }

      is_kept or not passes_over_expert(job, author, @calendar)
    }
  }

spec fn passes_over_expert(job: Job, author: Person, days: Calendar) -> Bool {
  job.reviewer is some(reviewer) and not knows_all_of(reviewer, job.ticket) and any expert: Person {
    expert != author
      and knows(expert, job.ticket.area)
      and knows_all_of(expert, job.ticket)
      and is_present(days, expert, job.last_day)
  }
}

// A review needs its author, to answer the comments, and someone else who knows the area.
pub spec fn can_finish_today(board: Board, author: Person, ticket: Ticket) -> Bool {
  is_present(board.calendar, author, board.today) and any other: Person {
    other != author and knows(other, ticket.area) and is_present(board.calendar, other, board.today)
  }
}

pub type Refusal =
  | not_on_offer
  | already_busy
  | not_busy
  | held_up
  | day_out_of_view
  | out_of_date
  | cannot_change
  | cannot_add
  | cannot_hand_over

pub fn Board.new(take tickets: List<Ticket>, take days: Calendar) -> Board {
  proved require tickets.all_distinct(ticket => ticket.id)
  proved require has_no_loops(tickets) and has_known_blockers(tickets)
  claim result.tickets == tickets and result.calendar == days
  claim result.today == 0 and result.finished.is_empty() and result.jobs.is_empty()

  Board { tickets, calendar: days }
}

pub fn Board.ticket(self, id: TicketId) -> Ticket? {
  claim every ticket in @tickets { (result == ticket) == (ticket.id == id) }
  claim if result is some(found) { @tickets.has(found) }

  @tickets.first_where(ticket => ticket.id == id)
}

pub fn Board.owner_of(self, id: TicketId) -> Person? {
  claim (result is none) == every _, job in @jobs { job.ticket.id != id }
  claim if result is some(owner) { @jobs.get(owner)?.ticket.id == id }

  for owner, job in @jobs {
    if job.ticket.id == id { return owner }
  }

  none
}

// One person's move leaves the date, the days off and every colleague's job as they were.
spec fn leaves_the_rest(before: Board, after: Board, person: Person) -> Bool {
  after.today == before.today and after.calendar == before.calendar and every other: Person {
    other == person or after.jobs.get(other) == before.jobs.get(other)
  }
}

// Each person has one ticket at a time.
pub fn Board.pick_up(edit self, person: Person, ticket: Ticket) {
  require @tickets.has(ticket)
  claim succeeds == (not (old @jobs).has(person) and is_pickable(old self, person, ticket))
  claim if fails { identical(self, old self) }
  claim leaves_the_rest(old self, self, person) and @finished == old @finished

  // From now on, no colleague is offered this ticket or any other that shares its code.
  claim if succeeds {
    every colleague: Person {
      every other: Ticket {
        if colleague != person and is_pickable(self, colleague, other) {
          other.id != ticket.id and are_apart(other, ticket)
        }
      }
    }
  }

  claim if succeeds {
    @jobs.get(person) is some(job)
      and job.ticket == ticket
      and job.last_day == @today + ticket.days - 1
      and job.reviewer is some(reviewer)
      and is_first_choice(reviewer, person, ticket, job.last_day, old @jobs, @calendar)
      and verdict.judge(old self, person, ticket) == :ready(job.last_day, reviewer)
  }

  if @jobs.has(person) { fail Refusal.already_busy }
  :ready(last_day, reviewer) = verdict.judge(self, person, ticket) else fail Refusal.not_on_offer
  @jobs[person] = Job { ticket, last_day, reviewer }
}

pub type Holdup = author_off | no_reviewer

// Why the ticket can't be finished today. Anyone who can review it will do, whoever promised to.
pub fn Board.holdup(self, author: Person, ticket: Ticket) -> Holdup? {
  claim (result is none) == can_finish_today(self, author, ticket)
  claim (result is some(:author_off)) == not is_present(@calendar, author, @today)

  if not @calendar.is_in(author, @today) { return :author_off }
  has_reviewer = Person.all.any(other => can_review(other, author, ticket.area, @today, @calendar))
  if has_reviewer { none } else { :no_reviewer }
}

// The person's ticket is done and reviewed, ahead of time or not.
pub fn Board.finish(edit self, person: Person) {
  claim succeeds
    == ((old @jobs).get(person) is some(job) and can_finish_today(old self, person, job.ticket))
  claim if succeeds and (old @jobs).get(person) is some(job) {
    @finished == old @finished + [job.ticket.id] and not @jobs.has(person)
  }

  claim leaves_the_rest(old self, self, person)
  claim if fails { identical(self, old self) }

  job = @jobs.get(person) else fail Refusal.not_busy
  if @holdup(person, job.ticket) is not none { fail Refusal.held_up }
  @finished.push(job.ticket.id)
  _ = @jobs.swap_remove(person)
}

pub fn Board.put_back(edit self, person: Person) {
  claim succeeds == (old @jobs).has(person)
  claim @finished == old @finished and not @jobs.has(person)
  claim leaves_the_rest(old self, self, person)
  claim if fails { identical(self, old self) }

  _ = @jobs.swap_remove(person) else fail Refusal.not_busy
}

// Someone who's both off and busy is called off.
pub type Takeover = off_today | busy(id: TicketId) | ends_on(last_day: Day)

// When the colleague would end what's left of a ticket, or why they can't take it over. This is
// none if nobody is on the ticket.
pub fn Board.takeover(self, id: TicketId, colleague: Person) -> Takeover? {
  claim (result is none) == every _, job in @jobs { job.ticket.id != id }
  claim (result is some(:ends_on(_))) == can_take_over(self, id, colleague)
  claim if result is some(found) {
    (found is :off_today) == not is_present(@calendar, colleague, @today)
  }

  claim if result is some(:busy(theirs)) { @jobs.get(colleague)?.ticket.id == theirs }

  holder = try @owner_of(id)
  if not @calendar.is_in(colleague, @today) { return :off_today }
  if @jobs.get(colleague) is some(job) { return :busy(job.ticket.id) }
  days_left = @calendar.days_in(holder, @today, @jobs[holder].last_day)
  :ends_on(@calendar.last_day_of(colleague, @today, days_left))
}

// Someone is on the ticket, and the colleague is free and in today.
pub spec fn can_take_over(board: Board, id: TicketId, colleague: Person) -> Bool {
  not board.jobs.has(colleague)
    and is_present(board.calendar, colleague, board.today)
    and any _, job in board.jobs { job.ticket.id == id }
}

// The colleague takes over the days that are left, starting today.
pub fn Board.hand_over(edit self, id: TicketId, colleague: Person) {
  claim succeeds == can_take_over(old self, id, colleague)
  claim if fails { identical(self, old self) }
  claim @today == old @today and @calendar == old @calendar and @finished == old @finished

  // It ends on the day that was offered.
  claim if succeeds {
    @jobs.get(colleague) is some(job)
      and (old self).takeover(id, colleague) == :ends_on(job.last_day)
  }

  // The colleague gets the ticket, its review and just the days that were left. The holder is free.
  claim every holder, was in old @jobs {
    if succeeds and was.ticket.id == id {
      not @jobs.has(holder)
        and @jobs.get(colleague) is some(job)
        and job.ticket == was.ticket
        and work_left(self, colleague, @today) == work_left(old self, holder, @today)
        and is_review_carried(was, job, colleague, old @jobs, @calendar)
    }
  }

  // Nobody else's ticket, last day or reviewer changes.
  claim every other: Person {
    other == colleague
      or (old @jobs).get(other)?.ticket.id == id
      or @jobs.get(other) == (old @jobs).get(other)
  }

  // Nobody's work is dropped, whether it's the holder's or the colleague's own.
  claim every _, was in old @jobs {
    any _, job in @jobs { job.ticket == was.ticket }
  }

  holder = @owner_of(id) else fail Refusal.cannot_hand_over
  some(:ends_on(last_day)) = @takeover(id, colleague) else fail Refusal.cannot_hand_over
  @jobs = plans.handed_over(@jobs, holder, colleague, last_day, @today, @calendar)
}

// Books a day off, or cancels it. Work that's under way moves its last day or finds another
// reviewer.
pub fn Board.toggle_day_off(edit self, person: Person, day: Day) {
  claim succeeds == (@today <= day < @today + days_in_view)
  claim if fails { identical(self, old self) }
  claim @today == old @today and @finished == old @finished

  // Just that day changes, for just that person.
  claim if succeeds {
    every who: Person {
      every when: Day {
        (@calendar.is_in(who, when) != (old @calendar).is_in(who, when))
          == (who == person and when == day)
      }
    }
  }

  // Everyone keeps their ticket, with as many days of work to do on it as before.
  claim every owner: Person {
    @jobs.get(owner)?.ticket == (old @jobs).get(owner)?.ticket
      and work_left(self, owner, @today) == work_left(old self, owner, @today)
  }

  claim if succeeds { is_shared_out(old @jobs, @jobs, @calendar) }

  if not 0 <= day - @today < days_in_view { fail Refusal.day_out_of_view }
  var days = @calendar
  days.toggle(person, day)
  @replan(days, @today)
}

// The highest number that a ticket has, or 0 if there are none.
pub fn Board.newest_id(self) -> TicketId { @tickets.map(ticket => ticket.id).max() else 0 }

// Finished tickets count too.
pub fn Board.is_full(self) -> Bool { @tickets.size >= backlog.most_tickets }

pub spec fn is_addable(board: Board, title: Str, days: Int, touches: [Module]) -> Bool {
  board.tickets.size < 100
    and title == unicode.trim(title)
    and 1 <= title.char_count() <= 80
    and 1 <= days <= 20
    and 1 <= touches.size <= 3
    and touches.all_distinct(module => module)
}

pub fn Board.add_ticket(edit self, title: Str, days: Int, touches: [Module], parent: Epic?) {
  require (parent?.blockers else []).all(id => @tickets.any(ticket => ticket.id == id))
  claim succeeds == is_addable(old self, title, days, touches)
  claim if fails { identical(self, old self) }
  claim @today == old @today and @calendar == old @calendar and @finished == old @finished
  claim identical(@jobs, old @jobs)

  // It's added as it was given, with the number after the highest, and no other ticket changes.
  claim if succeeds {
    @tickets.last() is some(added)
      and @tickets == old @tickets + [added]
      and added.id == ((old @tickets).map(ticket => ticket.id).max() else 0) + 1
      and added.title == title
      and added.days == days
      and added.touches == touches
      and added.area == touches[0].area
      and added.blockers.is_empty()
      and added.parent == parent
  }

  estimate = Estimate.of(days) else fail Refusal.cannot_add
  if @is_full() or not backlog.is_title(title) or not backlog.are_modules(touches) {
    fail Refusal.cannot_add
  }

  id = @newest_id() + 1
  @tickets.push(Ticket { id, title, days: estimate, area: touches[0].area, touches, parent })
}

// The backlogs are the same, but for the ticket that has this number.
spec fn changes_only(id: TicketId, before: Board, after: Board) -> Bool {
  after.today == before.today
    and after.calendar == before.calendar
    and after.finished == before.finished
    and after.tickets.size == before.tickets.size
    and every at, was in before.tickets { was.id == id or after.tickets[at] == was }
}

// The ticket is unfinished, its estimate stays within 1 to 20, and its holder keeps a day of work.
pub spec fn is_resizable(board: Board, id: TicketId, change: Resize) -> Bool {
  not board.finished.has(id)
    and board.tickets.any(ticket => ticket.id == id and 1 <= ticket.days + change.days <= 20)
    and every owner, job in board.jobs {
      job.ticket.id != id or work_left(board, owner, board.today) + change.days >= 1
    }
}

pub fn Board.can_resize(self, id: TicketId, change: Resize) -> Bool {
  claim result == is_resizable(self, id, change)

  ticket = @ticket(id) else return false
  if @finished.has(id) or Estimate.of(ticket.days + change.days) is none { return false }
  owner = @owner_of(id) else return true
  @calendar.days_in(owner, @today, @jobs[owner].last_day) + change.days >= 1
}

// Changes an estimate by a day. Work that's under way moves its last day, and may lose its
// reviewer.
pub fn Board.resize(edit self, id: TicketId, change: Resize) {
  claim succeeds == is_resizable(old self, id, change)
  claim if fails { identical(self, old self) }
  claim changes_only(id, old self, self)
  claim every at, was in old @tickets {
    if succeeds and was.id == id {
      @tickets[at].days == was.days + change.days and @tickets[at].blockers == was.blockers
    }
  }

  // Its holder keeps it, with that much more or less to do, and nobody else's job changes.
  claim every owner: Person {
    if succeeds and (old @jobs).get(owner)?.ticket.id == id {
      @jobs.get(owner)?.ticket.id == id
        and work_left(self, owner, @today) == work_left(old self, owner, @today) + change.days
    } else {
      @jobs.get(owner) == (old @jobs).get(owner)
    }
  }

  claim if succeeds { is_shared_out(old @jobs, @jobs, @calendar) }

  if not @can_resize(id, change) { fail Refusal.cannot_change }
  (at, holder) = (@position_of(id), @owner_of(id))
  @tickets[at].days += change.days
  prove every was in old @tickets { was.id == id or @tickets.has(was) }
  prove every owner, job in @jobs { holder == owner or job.ticket.id != id }
  prove @tickets.has(@tickets[at])
  if holder is some(owner) {
    @jobs = plans.resized(@jobs, owner, @tickets[at], change, @today, @calendar)
  }
}

// If several apply to a new blocker, the first in this order is given.
pub type Objection = no_such_ticket | already_done | already_waits | makes_loop

pub fn Board.objection(self, ticket: Ticket, blocker: TicketId) -> Objection? {
  claim result
    == if not @tickets.any(other => other.id == blocker) {
      some(Objection.no_such_ticket)
    } else if @finished.has(blocker) {
      some(Objection.already_done)
    } else if waits_for(ticket, blocker, @finished) {
      some(Objection.already_waits)
    } else if would_loop(@tickets, ticket.id, blocker) {
      some(Objection.makes_loop)
    } else {
      none
    }

  if @ticket(blocker) is none { return :no_such_ticket }
  if @finished.has(blocker) { return :already_done }
  if ticket.all_blockers().has(blocker) { return :already_waits }
  if makes_loop(@tickets, ticket.id, blocker) { :makes_loop } else { none }
}

// Both tickets are unfinished, the one doesn't wait for the other yet, and no loop would be made.
pub spec fn is_blockable(board: Board, id: TicketId, blocker: TicketId) -> Bool {
  not board.finished.has(id)
    and not board.finished.has(blocker)
    and board.tickets.any(ticket => ticket.id == blocker)
    and board.tickets.any(ticket => ticket.id == id and not waits_for(ticket, blocker, []))
    and not would_loop(board.tickets, id, blocker)
}

// Whoever is on the ticket puts it back.
pub fn Board.add_blocker(edit self, id: TicketId, blocker: TicketId) {
  claim succeeds == is_blockable(old self, id, blocker)
  claim if fails { identical(self, old self) }
  claim changes_only(id, old self, self)
  claim every at, was in old @tickets {
    if succeeds and was.id == id {
      @tickets[at].blockers == was.blockers + [blocker] and @tickets[at].days == was.days
    }
  }

  claim every owner: Person {
    if succeeds and (old @jobs).get(owner)?.ticket.id == id {
      not @jobs.has(owner)
    } else {
      @jobs.get(owner) == (old @jobs).get(owner)
    }
  }

  ticket = @ticket(id) else fail Refusal.cannot_change
  if @finished.has(id) or @objection(ticket, blocker) is not none { fail Refusal.cannot_change }
  at = @position_of(id)
  if @owner_of(id) is some(owner) { _ = @jobs.swap_remove(owner) }
  @tickets[at].blockers.push(blocker)
}

// The blocker is unfinished, and is the ticket's own.
pub spec fn is_removable(board: Board, id: TicketId, blocker: TicketId) -> Bool {
  not board.finished.has(blocker)
    and board.tickets.any(ticket => ticket.id == id and ticket.blockers.has(blocker))
}

pub fn Board.can_remove(self, id: TicketId, blocker: TicketId) -> Bool {
  claim result == is_removable(self, id, blocker)

  @ticket(id) is some(ticket) and ticket.blockers.has(blocker) and not @finished.has(blocker)
}

// Nobody gets the ticket back, even if they put it back for this blocker.
pub fn Board.remove_blocker(edit self, id: TicketId, blocker: TicketId) {
  claim succeeds == is_removable(old self, id, blocker)
  claim if fails { identical(self, old self) }
  claim changes_only(id, old self, self) and identical(@jobs, old @jobs)
  claim every at, was in old @tickets {
    if succeeds and was.id == id {
      @tickets[at].blockers == was.blockers.filter(other => other != blocker)
        and @tickets[at].days == was.days
    }
  }

  if not @can_remove(id, blocker) { fail Refusal.cannot_change }
  at = @position_of(id)
  @tickets[at].blockers.retain(other => other != blocker)
}

fn Board.position_of(self, id: TicketId) -> Size {
  @tickets.find_where(ticket => ticket.id == id) else panic("the ticket is in the backlog")
}

// The person's ticket, if the next standup would finish it.
pub fn Board.due_ticket(self, person: Person) -> TicketId? {
  job = try @jobs.get(person)
  if job.last_day == @today and job.reviewer is not none { job.ticket.id } else { none }
}

// Moves on to the next working day. Work that was due is finished, unless nobody could review it.
pub fn Board.end_day(edit self) {
  claim @today == old @today + 1 and @calendar == old @calendar

  // Just the work that's due, and has a reviewer, is finished.
  claim every id: TicketId {
    @finished.has(id)
      == ((old @finished).has(id)
        or any _, job in old @jobs { job.ticket.id == id and is_done_on(job, old @today) })
  }

  // Every other job goes on, and nobody gets a new one.
  claim every owner: Person {
    if (old @jobs).get(owner) is some(job) and not is_done_on(job, old @today) {
      @jobs.get(owner)?.ticket == job.ticket
    } else {
      not @jobs.has(owner)
    }
  }

  // Work that isn't due keeps its last day. Work that waits for a review ends on its owner's next
  // day in.
  claim every owner, job in @jobs {
    (old @jobs).get(owner) is some(was)
      and if was.last_day > old @today {
        job.last_day == was.last_day
      } else {
        work_left(self, owner, @today) == 1
      }
  }

  claim is_shared_out(old @jobs, @jobs, @calendar)

  for at, owner in Person.all {
    invariant @today == old @today and @calendar == old @calendar
    invariant every person: Person {
      if Int(person) < at and (old @jobs).get(person) is some(job) and is_done_on(job, @today) {
        not @jobs.has(person) and @finished.has(job.ticket.id)
      } else {
        @jobs.get(person) == (old @jobs).get(person)
      }
    }

    invariant every id in @finished {
      (old @finished).has(id)
        or any _, job in old @jobs { job.ticket.id == id and is_done_on(job, @today) }
    }

    if @due_ticket(owner) is not none {
      @finish(owner) catch _ { panic("work that's due has its author and its reviewer in") }
    }
  }

  @replan(copy @calendar, @today + 1)
}

pub spec fn is_done_on(job: Job, day: Day) -> Bool {
  job.last_day == day and job.reviewer is not none
}

// How many days the owner is in for, from `first` to the end of their job.
spec fn work_left(board: Board, owner: Person, first: Day) -> Int {
  job = board.jobs.get(owner) else return 0
  days_present(board.calendar, owner, first, job.last_day)
}

// Fits what's left of each job into a calendar, from `today` on.
fn Board.replan(edit self, take days: Calendar, today: Day) {
  proved require today >= @today

  jobs = plans.replanned(@jobs, today, @calendar, days)
  self = Board { ..self, calendar: days, today, jobs }
}
