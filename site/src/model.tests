// Plays random standups on the real board and on a slow model that's written from the brief. The
// model calls none of the rules, and counts a job's days down where the board plans its last day.
import ./backlog { Ticket }
import ./moves
import ./sample
import ./shortlist { shortlist }
import ./team { Person, knows }

type Small = Int where 0 <= it <= 5

type Step =
  | pick_up(person: Person, rank: Small)
  | finish(person: Person)
  | put_back(person: Person)
  | toggle_day_off(person: Person, days_ahead: Small)
  | end_day

data Work { owner: Person, ticket: Ticket, days_left: Int }
data Model { today: Int, done: Set<Int>, work: List<Work>, days_off: Set<(Person, Int)> }

fn opening_model() -> Model {
  Model {
    today: 1,
    done: Set.of([101]),
    work: [
      Work { owner: :mateo, ticket: sample.tickets[1], days_left: 3 },
      Work { owner: :noor, ticket: sample.tickets[2], days_left: 2 },
      Work { owner: :jonas, ticket: sample.tickets[3], days_left: 3 },
    ],
    days_off: Set.of(sample.days_off.days_off.map(((person, day)) => (person, Int(day)))),
  }
}

fn Model.waits_for(self, ticket: Ticket) -> Set<Int> {
  var ids = Set.of(ticket.blockers)
  if ticket.parent is some(epic) { ids.extend(epic.blockers) }
  ids.difference(@done)
}

fn Model.reviewers(self, author: Person, ticket: Ticket, day: Int) -> List<Person> {
  Person.all.filter(it => it != author and knows(it, ticket.area) and not @days_off.has((it, day)))
}

fn Model.offers(self, person: Person, ticket: Ticket) -> Bool {
  if @done.has(ticket.id) or not @waits_for(ticket).is_empty() { return false }
  for work in @work {
    if work.ticket.id == ticket.id { return false }
    if work.owner != person and Set.of(work.ticket.touches).has_any(Set.of(ticket.touches)) {
      return false
    }
  }

  for ahead in 0..ticket.days {
    if @days_off.has((person, @today + ahead)) { return false }
  }

  not @reviewers(person, ticket, @today + ticket.days - 1).is_empty()
}

fn Model.credit(self, id: Int) -> Int {
  sample.tickets.filter(other => @waits_for(other).keys() == [id]).sum(other => other.days)
}

fn Model.ranked(self, person: Person) -> List<Ticket> {
  offered = sample.tickets.filter(ticket => @offers(person, ticket))
  offered.sorted_by(ticket => ticket.days).sorted_by(ticket => -@credit(ticket.id))
}

fn Model.end_day(edit self) {
  var unfinished = List<Work>()
  for work in copy @work {
    if @days_off.has((work.owner, @today)) {
      unfinished.push(work)
    } else if work.days_left > 1 or @reviewers(work.owner, work.ticket, @today).is_empty() {
      unfinished.push(Work { ..work, days_left: max(1, work.days_left - 1) })
    } else {
      @done.add(work.ticket.id)
    }
  }

  @work = unfinished
  @today += 1
}

// Returns the same step as a move for the real board, if it's one that can be taken.
fn Model.step(edit self, step: Step) -> moves.Move? {
  match step {
    :pick_up(owner, rank) => {
      if @work.any(work => work.owner == owner) { return none }
      ticket = copy try @ranked(owner).get(rank)
      @work.push(Work { owner, ticket, days_left: ticket.days })
      :pick_up(owner, ticket.id)
    }
    :finish(owner) => {
      @done.add(@work.remove(try @work.find_where(work => work.owner == owner)).ticket.id)
      :finish(owner)
    }
    :put_back(owner) => {
      _ = @work.remove(try @work.find_where(work => work.owner == owner))
      :put_back(owner)
    }
    :toggle_day_off(person, days_ahead) => {
      day = @today + days_ahead
      if not @days_off.swap_remove((person, day)) { @days_off.add((person, day)) }
      :toggle_day_off(person, day)
    }
    :end_day => {
      @end_day()
      :end_day
    }
  }
}

test "every shortlist agrees with the model after every step" (steps: List<Step>) {
  set_time_limit(120s)
  var board = moves.replay([]), model = opening_model()
  for step in steps {
    moves.play(edit board, model.step(step) else continue)
    expect Set.of(board.finished).same_as(model.done)
    for person in Person.all {
      picks = shortlist(board, person, :either)
      expect picks.map(pick => pick.ticket) == model.ranked(person)
      for pick in picks {
        last_day = model.today + pick.ticket.days - 1
        expect model.reviewers(person, pick.ticket, last_day).has(pick.reviewer)
        expect pick.releases.sum(ticket => ticket.days) == model.credit(pick.ticket.id)
      }
    }
  }
}
