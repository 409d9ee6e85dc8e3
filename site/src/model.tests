// Plays random standups on the real board and on a slow model that's written from the brief. The
// model calls none of the rules, and counts a job's days down where the board plans its last day.
import random
import test_tabs { BrowserTab, css, open_blank_tab }
import ./backlog { Resize, Ticket }
import ./board { Board }
import ./calendar { date_text }
import ./moves
import ./sample { EpicName }
import ./saves { open_with, save_of, write_save }
import ./shortlist { shortlist }
import ./team { Module, Person, knows }

type Small = Int where 0 <= it <= 5

// These go past each end of what's allowed, so that some moves are refused.
type AnyDays = Int where 0 <= it <= 21
type AnyId = Int where 100 <= it <= 145
type DaysAhead = Int where -1 <= it <= 10

type Step =
  | pick_up(person: Person, rank: Small)
  | try_to_pick_up(person: Person, id: AnyId)
  | finish(person: Person)
  | put_back(person: Person)
  | toggle_day_off(person: Person, days_ahead: DaysAhead)
  | end_day
  | add_ticket(days: AnyDays, touches: List<Module>, epic: EpicName?)
  | resize(id: AnyId, change: Resize)
  | resize_work(person: Person, change: Resize)
  | add_blocker(id: AnyId, blocker: AnyId)
  | block_work(person: Person, blocker: AnyId)
  | reverse_link(id: AnyId, rank: Small)
  | remove_blocker(id: AnyId, rank: Small)
  | hand_over(id: AnyId, colleague: Person)
  | hand_over_work(person: Person, colleague: Person)

data Work { holder: Person, ticket: Ticket, days_left: Int, reviewer: Person? }

data Model {
  tickets: List<Ticket>,
  today: Int,
  done: Set<Int>,
  work: List<Work>,
  days_off: Set<(Person, Int)>,
}

fn opening_model() -> Model {
  Model {
    tickets: sample.tickets,
    today: 1,
    done: Set.of([101]),
    work: [
      Work { holder: :mateo, ticket: sample.tickets[1], days_left: 3, reviewer: :amara },
      Work { holder: :noor, ticket: sample.tickets[2], days_left: 2, reviewer: :priya },
      Work { holder: :jonas, ticket: sample.tickets[3], days_left: 3, reviewer: :kenji },
    ],
    days_off: Set.of(sample.days_off.days_off.map(((person, day)) => (person, Int(day)))),
  }
}

fn Model.waits_for(self, ticket: Ticket) -> Set<Int> {
  var ids = Set.of(ticket.blockers)
  if ticket.parent is some(epic) { ids.extend(epic.blockers) }
  ids.difference(@done)
}

fn Model.reviewers(self, holder: Person, ticket: Ticket, day: Int) -> List<Person> {
  Person.all.filter(it => it != holder and knows(it, ticket.area) and not @days_off.has((it, day)))
}

fn Model.first_choice(self, holder: Person, ticket: Ticket, day: Int) -> Person? {
  able = @reviewers(holder, ticket, day)
  experts = able.filter(person => ticket.touches.all(module => knows(person, module.area)))
  asked = if experts.is_empty() { able } else { experts }
  asked.sorted_by(person => @work.count(work => work.reviewer == person)).first()
}

fn Model.last_day(self, work: Work) -> Int {
  var days_in = List<Int>(), day = @today
  while days_in.size < work.days_left {
    if not @days_off.has((work.holder, day)) { days_in.push(day) }
    day += 1
  }

  day - 1
}

fn Model.pass_on_reviews(edit self) {
  @work.sort_by(work => Int(work.holder))
  for i, work in copy @work {
    able = @reviewers(work.holder, work.ticket, @last_day(work))
    if not able.any(person => person == work.reviewer) { @work[i].reviewer = none }
  }

  for i, work in copy @work {
    if work.reviewer is none {
      @work[i].reviewer = @first_choice(work.holder, work.ticket, @last_day(work))
    }
  }
}

fn Model.offers(self, person: Person, ticket: Ticket) -> Bool {
  if @done.has(ticket.id) or not @waits_for(ticket).is_empty() { return false }
  for work in @work {
    if work.ticket.id == ticket.id { return false }
    if work.holder != person and Set.of(work.ticket.touches).has_any(Set.of(ticket.touches)) {
      return false
    }
  }

  for ahead in 0..ticket.days {
    if @days_off.has((person, @today + ahead)) { return false }
  }

  not @reviewers(person, ticket, @today + ticket.days - 1).is_empty()
}

fn Model.credit(self, id: Int) -> Int {
  @tickets.filter(other => @waits_for(other).keys() == [id]).sum(other => other.days)
}

fn Model.ranked(self, person: Person) -> List<Ticket> {
  offered = @tickets.filter(ticket => @offers(person, ticket))
  offered.sorted_by(ticket => ticket.days).sorted_by(ticket => -@credit(ticket.id))
}

fn Model.end_day(edit self) {
  var unfinished = List<Work>()
  for work in copy @work {
    if @days_off.has((work.holder, @today)) {
      unfinished.push(work)
    } else if work.days_left > 1 or @reviewers(work.holder, work.ticket, @today).is_empty() {
      unfinished.push(Work { ..work, days_left: max(1, work.days_left - 1) })
    } else {
      @done.add(work.ticket.id)
    }
  }

  @work = unfinished
  @today += 1
}

fn Model.move_for(self, step: Step) -> moves.Move? {
  match step {
    :pick_up(holder, rank) => :pick_up(holder, (try @ranked(holder).get(rank)).id)
    :try_to_pick_up(holder, id) => :pick_up(holder, id)
    :finish(holder) => :finish(holder)
    :put_back(holder) => :put_back(holder)
    :toggle_day_off(person, days_ahead) => :toggle_day_off(person, @today + days_ahead)
    :end_day => :end_day
    :add_ticket(days, touches, epic) => :add_ticket("New {@tickets.size}", days, touches, epic)
    :resize(id, change) => :resize(id, change)
    :resize_work(holder, change) =>
      :resize((try @work.first_where(work => work.holder == holder)).ticket.id, change)
    :add_blocker(id, blocker) => :add_blocker(id, blocker)
    :block_work(holder, blocker) =>
      :add_blocker((try @work.first_where(work => work.holder == holder)).ticket.id, blocker)
    :reverse_link(id, rank) => :add_blocker(try @upstream(id).reversed().get(rank), id)
    :remove_blocker(id, rank) => {
      ticket = try @tickets.first_where(ticket => ticket.id == id)
      :remove_blocker(id, try (ticket.blockers + (ticket.parent?.blockers else [])).get(rank))
    }
    :hand_over(id, colleague) => :hand_over(id, colleague)
    :hand_over_work(holder, colleague) =>
      :hand_over((try @work.first_where(work => work.holder == holder)).ticket.id, colleague)
  }
}

// The ticket, and all that it waits for, however indirectly.
fn Model.upstream(self, id: Int) -> List<Int> {
  var found = Set.of([id]), size = 0
  while size < found.size {
    size = found.size
    for ticket in @tickets {
      if found.has(ticket.id) { found.extend(@waits_for(ticket).keys()) }
    }
  }

  found.keys()
}

fn Model.find_unfinished(self, id: Int) -> Size? {
  @tickets.find_where(ticket => ticket.id == id and not @done.has(id))
}

// Returns false if the move isn't allowed.
fn Model.play(edit self, move: moves.Move) -> Bool {
  match move {
    :pick_up(holder, id) => {
      if @work.any(work => work.holder == holder) { return false }
      ticket = copy @ranked(holder).first_where(it => it.id == id) else return false
      reviewer = @first_choice(holder, ticket, @today + ticket.days - 1)
      @work.push(Work { holder, ticket, days_left: ticket.days, reviewer })
    }
    :finish(holder) => {
      at = @work.find_where(work => work.holder == holder) else return false
      if @days_off.has((holder, @today)) { return false }
      if @reviewers(holder, @work[at].ticket, @today).is_empty() { return false }
      @done.add(@work.remove(at).ticket.id)
    }
    :put_back(holder) => {
      at = @work.find_where(work => work.holder == holder) else return false
      _ = @work.remove(at)
    }
    :toggle_day_off(person, day) => {
      if day < @today or day > @today + 9 { return false }
      if not @days_off.swap_remove((person, day)) { @days_off.add((person, day)) }
    }
    :end_day => @end_day()
    :add_ticket(title, days, touches, name) => {
      if @tickets.size == 100 or days is 0 | 21 or touches.size is not 1..=3 { return false }
      if Set.of(touches).size < touches.size { return false }
      (id, parent) = (101 + @tickets.size, name?.epic)
      @tickets.push(Ticket { id, title, days, area: touches[0].area, touches, parent })
    }
    :resize(id, change) => {
      more = if change == :day_more { 1 } else { -1 }
      at = @find_unfinished(id) else return false
      if @tickets[at].days + more is 0 | 21 { return false }
      if @work.any(work => work.ticket.id == id and work.days_left + more == 0) { return false }
      @tickets[at].days += more
      for edit work in @work {
        if work.ticket.id != id { continue }
        work.ticket.days += more
        work.days_left += more
      }
    }
    :add_blocker(id, blocker) => {
      at = @find_unfinished(id) else return false
      if @find_unfinished(blocker) is none or @waits_for(@tickets[at]).has(blocker) { return false }
      if @upstream(blocker).has(id) { return false }
      @tickets[at].blockers.push(blocker)
      @work.retain(work => work.ticket.id != id)
    }
    :remove_blocker(id, blocker) => {
      at = @find_unfinished(id) else return false
      if @done.has(blocker) { return false }
      _ = @tickets[at].blockers.remove(@tickets[at].blockers.find(blocker) else return false)
    }
    :hand_over(id, colleague) => {
      at = @work.find_where(work => work.ticket.id == id) else return false
      if @work.any(work => work.holder == colleague) { return false }
      if @days_off.has((colleague, @today)) { return false }
      @work[at].holder = colleague
    }
  }

  @pass_on_reviews()
  true
}

fn is_accepted(edit board: Board, move: moves.Move) -> Bool {
  moves.play(edit board, move) catch _ { return false }
  true
}

fn compare(board: Board, model: Model) {
  expect board.today == model.today and Set.of(board.finished).same_as(model.done)
  expect board.tickets == model.tickets and board.jobs.size == model.work.size
  for work in model.work {
    expect board.jobs.get(work.holder).map(job => (job.ticket, Int(job.last_day), job.reviewer))
      == (work.ticket, model.last_day(work), work.reviewer)
  }

  for person in Person.all {
    picks = shortlist(board, person, :either)
    expect picks.map(pick => pick.ticket) == model.ranked(person)
    for pick in picks {
      expect pick.last_day == model.today + pick.ticket.days - 1
      expect pick.reviewer == model.first_choice(person, pick.ticket, pick.last_day)
      expect pick.releases.sum(ticket => ticket.days) == model.credit(pick.ticket.id)
    }
  }
}

fn play_on_both(steps: [Step]) {
  var board = moves.replay([]), model = opening_model()
  compare(board, model)
  for step in steps {
    move = model.move_for(step) else continue
    expect is_accepted(edit board, move) == model.play(move)
    compare(board, model)
  }
}

test "every job, refusal and shortlist agrees with the model after every step" (steps: List<Step>) {
  set_time_limit(120s)
  play_on_both(steps)
}

// A generated list is too short and idle to pass reviews around. Here most people are busy, and
// days off fall on work that's under way.
fn busy_steps(seed: Int, count: Int) -> List<Step> {
  var rng = random.new(seed), steps = List<Step>()
  for _ in 0..count {
    person = Person.all[rng.below(Person.all.size)]
    steps.push(match rng.below(20) {
      0..=7 => :pick_up(person, rng.below(3))
      8..=15 => :toggle_day_off(person, rng.below(3))
      16 => :finish(person)
      17 => :put_back(person)
      else => :end_day
    })
  }

  steps
}

test "a long, busy run agrees with the model" (seed: Int) {
  set_time_limit(120s)
  play_on_both(busy_steps(seed, 80))
}

// The same, with a change to the backlog after each step.
fn changing_steps(seed: Int, count: Int) -> List<Step> {
  var rng = random.new(seed), steps = List<Step>()
  for step in busy_steps(seed, count) {
    (person, id) = (Person.all[rng.below(Person.all.size)], 100 + rng.below(46))
    change = Resize.all[rng.below(2)]
    steps.push(step)
    steps.push(match rng.below(14) {
      0 => :resize(id, change)
      1..=3 => :add_blocker(id, 100 + rng.below(46))
      4 => :block_work(person, id)
      5 => :reverse_link(id, rng.below(2))
      6..=7 => :remove_blocker(id, rng.below(2))
      8..=9 => {
        touches = List.filled_by(1 + rng.below(3), _ => Module.all[rng.below(Module.all.size)])
        :add_ticket(rng.below(4), touches, EpicName.all.get(rng.below(6)))
      }
      else => :resize_work(person, change)
    })
  }

  steps
}

test "a long run that keeps changing the backlog agrees with the model" (seed: Int) {
  set_time_limit(120s)
  play_on_both(changing_steps(seed, 40))
}

// A busy run in which tickets keep changing hands.
fn handing_steps(seed: Int, count: Int) -> List<Step> {
  var rng = random.new(seed), steps = List<Step>()
  for step in busy_steps(seed, count) {
    steps.push(step)
    for _ in 0..2 {
      (holder, colleague) = (rng.below(Person.all.size), rng.below(Person.all.size))
      steps.push(:hand_over_work(Person.all[holder], Person.all[colleague]))
    }
  }

  steps
}

test "a long run that keeps handing tickets over agrees with the model" (seed: Int) {
  set_time_limit(120s)
  play_on_both(handing_steps(seed, 30))
}

fn compare_shortlist(tab: BrowserTab, model: Model, person: Person) {
  ranked = model.ranked(person)
  expect tab.texts(css(".pick .id")) == ranked.map(ticket => "#{ticket.id}")
  expect tab.texts(css(".score strong")) == ranked.map(ticket => "{model.credit(ticket.id)}")
  expect tab.texts(css(".tile.is-ready")) == ranked.map(ticket => "{ticket.id}").sorted()
  expect tab.texts(css(".pick .reviewer")) == ranked.map(ticket => {
    day = model.today + ticket.days - 1
    reviewer = model.first_choice(person, ticket, day) else panic("what's offered has a reviewer")
    "{reviewer.first_name} reviews on {date_text(day)}"
  })

  blocked = model.tickets.filter(ticket => not model.waits_for(ticket).is_empty())
  expect tab.texts(css(".tile.is-blocked")) == blocked.map(ticket => "{ticket.id}")
}

fn compare_desk(tab: BrowserTab, model: Model, person: Person) {
  work = model.work.first_where(work => work.holder == person) else return
  reasons: List<Text> = if model.days_off.has((person, model.today)) {
    ["{person.first_name} is off"]
  } else if model.reviewers(person, work.ticket, model.today).is_empty() {
    ["nobody else who knows {work.ticket.area.label} is in to review it"]
  } else {
    []
  }

  expect tab.texts(css(".holdup")) == reasons.map(reason => "It can't be finished today: {reason}.")
  expect tab.is_enabled("Finished early") == reasons.is_empty() and tab.is_enabled("Put it back")
}

// Each unfinished ticket is called ready just when it's offered, and has a solid line leading to it
// just when it has one blocker left.
fn compare_chains(tab: BrowserTab, model: Model, person: Person) {
  ready = tab.texts(css(".stop.is-ready span"))
  expect ready.sorted() == model.ranked(person).map(ticket => ticket.title).sorted()

  last_links = model.tickets.filter_map(ticket => {
    [blocker] = model.waits_for(ticket).keys() else return none
    "{blocker}-{ticket.id}"
  })

  expect tab.count(css("path.last")) == last_links.size
  expect last_links.all(link => tab.count(css("path.last[data-link='{link}']")) == 1)
}

// A ticket is among the chains just when it waits for another, or another waits for it. The rest
// are under a heading, which is there just when they are.
fn compare_links(tab: BrowserTab, model: Model) {
  unfinished = model.tickets.filter(ticket => not model.done.has(ticket.id))
  linked = unfinished.filter(ticket => {
    not model.waits_for(ticket).is_empty()
      or unfinished.any(other => model.waits_for(other).has(ticket.id))
  })

  alone = unfinished.filter(ticket => not linked.has(ticket))
  expect tab.texts(css(".chain .stop span")).sorted() == linked.map(it => it.title).sorted()
  expect tab.texts(css(".alone .stop span")) == alone.map(ticket => ticket.title)
  expect tab.is_visible("On their own") == not alone.is_empty()
}

// No saved move is missing from the board unless the page says so.
fn compare_refusals(tab: BrowserTab, refused: Int) {
  counts = tab.texts(css("[role='alert']"))
    .flat_map(text => text.words().list().filter_map(word => word.to_int()))
  expect counts == if refused == 0 { [] } else { [refused] }
}

// No claim covers what's drawn. The saved moves include those that the model refuses.
test "the page shows what the model does, part of the way through a busy run" with test_tabs {
  set_time_limit(120s)
  seed = each(1..=11)
  steps = match seed {
    1..=6 => busy_steps(seed, 15 * seed)
    7..=9 => changing_steps(seed, 5 * seed)
    else => handing_steps(seed, 2 * seed)
  }

  var model = opening_model(), played = List<moves.Move>(), refused = 0
  for step in steps {
    move = model.move_for(step) else continue
    if not model.play(move) { refused += 1 }
    played.push(move)
  }

  tab = open_with(save_of(played))
  compare_refusals(tab, refused)
  for person in Person.all {
    tab.click(person.first_name)
    tab.click("Shortlist")
    compare_desk(tab, model, person)
    compare_shortlist(tab, model, person)
    tab.click("Chains")
    compare_chains(tab, model, person)
  }
}

// Finishing the unlinked tickets first leaves just chains, and finishing them last leaves none.
test "the chains have just the linked tickets, all the way through the backlog" with test_tabs {
  set_time_limit(120s)
  is_unlinked_first = each(true, false)
  var model = opening_model(), played = List<moves.Move>()
  for holder in [Person.mateo, Person.noor, Person.jonas] {
    expect model.play(:put_back(holder))
    played.push(:put_back(holder))
  }

  tab = open_blank_tab()
  tab.visit("/")
  tab.click("Chains")
  while model.done.size < sample.tickets.size {
    offers = Person.all.flat_map(person => model.ranked(person).map(ticket => (person, ticket.id)))
    next = offers.min_by(((_, id)) => {
      sample.tickets.any(other => model.waits_for(other).has(id)) == is_unlinked_first
    })

    turn: List<moves.Move> = match next {
      some((person, id)) => [:pick_up(person, id), :finish(person)]
      none => []
    }

    for move in turn + [moves.Move.end_day] {
      if model.play(move) { played.push(move) }
    }

    write_save(tab, save_of(played))
    compare_links(tab, model)
  }
}
