import ./helpers { claimed, ticket }

test "each person has one ticket, and each ticket has one person" {
  var board = claimed([(:priya, ticket(1, :cart))], unclaimed: [ticket(2, :jobs)])
  expect board.pick_up(:priya, ticket(2, :jobs)) fails :already_busy
  expect board.pick_up(:kenji, ticket(1, :cart)) fails :not_on_offer
}

fn plan_of(board: Board, person: Person) -> (Day, Person?)? {
  job = try board.jobs.get(person)
  (job.last_day, job.reviewer)
}

test "finishing frees what was waiting, and putting back doesn't" {
  waiting = ticket(2, :jobs, after: [1])
  var board = claimed([(:priya, ticket(1, :cart))], unclaimed: [waiting])
  board.put_back(:priya)
  expect board.put_back(:priya) fails :not_busy
  expect board.pick_up(:kenji, waiting) fails :not_on_offer
  expect board.finish(:priya) fails :not_busy

  board.pick_up(:priya, ticket(1, :cart))
  board.finish(:priya)
  board.pick_up(:kenji, waiting)
}

test "work is finished when its last day ends" {
  var board = claimed([(:priya, ticket(1, :cart, days: 2))])
  board.end_day()
  expect board.finished.is_empty() and plan_of(board, :priya) == (1, :kenji)
  board.end_day()
  expect board.finished == [1] and board.jobs.is_empty()
}

test "a day off in the middle of a job moves its end, and canceling it moves that back" {
  var board = claimed([(:priya, ticket(1, :cart, days: 3))], days_off: [(:kenji, 3)])
  expect plan_of(board, :priya) == (2, :kenji)
  board.toggle_day_off(:priya, 1)
  expect plan_of(board, :priya) == (3, :mateo)
  board.toggle_day_off(:priya, 1)
  expect plan_of(board, :priya) == (2, :mateo)
}

test "a day off that has been taken does no work, and can't be canceled" {
  var board = claimed([(:priya, ticket(1, :cart, days: 2))])
  board.toggle_day_off(:priya, 0)
  board.end_day()
  expect plan_of(board, :priya) == (2, :kenji)
  expect board.toggle_day_off(:priya, 0) fails :day_out_of_view
}

test "work that has lost its only reviewer waits until one is back" {
  var board = claimed([(:priya, ticket(1, :index))])
  board.toggle_day_off(:noor, 0)
  expect plan_of(board, :priya) == (0, none)
  board.end_day()
  expect board.finished.is_empty() and plan_of(board, :priya) == (1, :noor)
  board.end_day()
  expect board.finished == [1]
}

test "days off can be booked two weeks ahead, and no further" {
  var board = Board([], Calendar {})
  board.toggle_day_off(:priya, 9)
  expect board.toggle_day_off(:priya, 10) fails :day_out_of_view
}

fn reviewers_of(board: Board, holders: [Person]) -> List<Person?> {
  holders.map(holder => board.jobs.get(holder)?.reviewer)
}

// Priya, Kenji and Mateo know checkout. Only Kenji can review Jonas's work on delivery.
test "a review that's passed on goes to whoever has promised the fewest" {
  var board = claimed([(:noor, ticket(1, :cart)), (:jonas, ticket(2, :slots))])
  expect reviewers_of(board, [:noor, :jonas]) == [:priya, :kenji]
  board.toggle_day_off(:priya, 0)
  expect reviewers_of(board, [:noor, :jonas]) == [:mateo, :kenji]
}

test "two reviews that are passed on together are shared out, in the team's order" {
  var board = claimed([(:noor, ticket(1, :cart)), (:amara, ticket(2, :coupons))], days_off: [
    (:kenji, 0), (:mateo, 0), (:priya, 1),
  ])
  board.toggle_day_off(:priya, 0)
  expect reviewers_of(board, [:amara, :noor]) == [none, none]
  board.end_day()
  expect reviewers_of(board, [:amara, :noor]) == [:kenji, :mateo]
}

// Priya's day off loses Noor her reviewer, and also moves her own work to a day when Mateo is off.
test "a promise that the same day off cancels isn't counted against its reviewer" {
  var board = claimed(
    [
      (:noor, ticket(1, :cart)),
      (:jonas, ticket(2, :slots)),
      (:priya, ticket(3, :gateway, days: 2)),
    ],
    days_off: [(:amara, 1), (:mateo, 2)],
  )
  expect reviewers_of(board, [:noor, :jonas, :priya]) == [:priya, :kenji, :mateo]
  board.toggle_day_off(:priya, 0)
  expect reviewers_of(board, [:noor, :jonas, :priya]) == [:mateo, :kenji, :amara]
}

test "an estimate stays within 1 to 20 days" {
  var board = Board([ticket(1, :cart), ticket(2, :jobs, days: 19)], Calendar {})
  expect board.resize(1, :day_less) fails :outside_limits
  board.resize(2, :day_more)
  expect board.resize(2, :day_more) fails :outside_limits
  expect board.resize(3, :day_more) fails :no_such_ticket
  expect board.tickets.map(it => it.days) == [1, 20]
}

test "claimed work keeps a day, and a finished ticket keeps its estimate" {
  var board = claimed([(:priya, ticket(1, :cart, days: 3))])
  board.end_day()
  board.resize(1, :day_less)
  expect plan_of(board, :priya) == (1, :kenji)
  expect board.resize(1, :day_less) fails :outside_limits
  board.end_day()
  expect board.resize(1, :day_more) fails :already_done
  expect board.finished == [1] and board.tickets[0].days == 2
}

test "work that's only waiting for its review has one day left" {
  var board = claimed([(:priya, ticket(1, :index, days: 2))], days_off: [(:priya, 3), (:noor, 2)])
  board.toggle_day_off(:noor, 1)
  for _ in 0..2 { board.end_day() }
  expect plan_of(board, :priya) == (2, none)
  expect board.resize(1, :day_less) fails :outside_limits
  board.resize(1, :day_more)
  expect plan_of(board, :priya) == (4, :noor)
}

test "a change to the backlog that's refused says why" {
  var board = Board([ticket(1, :cart), ticket(2, :jobs, after: [1])], Calendar {})
  expect board.add_ticket("", 1, [:cart], none) fails :outside_limits
  expect board.add_blocker(1, 2) fails :unsuitable_blocker
  expect board.remove_blocker(1, 2) fails :unsuitable_blocker
  for _ in 0..98 { board.add_ticket("New", 1, [:cart], none) }
  expect board.add_ticket("New", 1, [:cart], none) fails :backlog_full
}

test "only claimed work is handed over, and only to someone who's free and in today" {
  var board = claimed(
    [(:priya, ticket(1, :cart)), (:noor, ticket(2, :jobs))],
    unclaimed: [ticket(3, :login)],
    days_off: [(:kenji, 0)],
  )
  for colleague in [Person.priya, Person.noor, Person.kenji] {
    expect board.hand_over(1, colleague) fails :colleague_unavailable
  }

  for id in [3, 4] { expect board.hand_over(id, :amara) fails :unclaimed }
}

test "a handover skips the colleague's days off, and not the old holder's" {
  var board = claimed([(:priya, ticket(1, :cart, days: 3))], days_off: [(:amara, 2), (:amara, 3)])
  board.end_day()
  board.toggle_day_off(:priya, 1)
  board.hand_over(1, :amara)
  expect plan_of(board, :amara) == (4, :kenji) and plan_of(board, :priya) is none
  board.toggle_day_off(:priya, 1)
  board.hand_over(1, :priya)
  expect plan_of(board, :priya) == (2, :kenji) and board.tickets[0].days == 3
}

// Kenji alone knows both Checkout and Delivery.
test "a review goes with its ticket, even if the old holder knows more of the code" {
  var board = claimed([(:kenji, Ticket { ..ticket(1, :orders), touches: [:orders, :routes] })])
  board.hand_over(1, :noor)
  expect plan_of(board, :noor) == (0, :priya)
}

// Kenji already owes Jonas a review.
test "nobody reviews a ticket that they've been handed" {
  var board = claimed([(:noor, ticket(1, :cart)), (:jonas, ticket(2, :slots))])
  expect reviewers_of(board, [:noor, :jonas]) == [:priya, :kenji]
  board.hand_over(1, :priya)
  expect reviewers_of(board, [:priya, :jonas]) == [:mateo, :kenji]
}

test "work that's waiting for its review is handed over with one day left" {
  var board = claimed([(:priya, ticket(1, :index, days: 2))], days_off: [(:noor, 2)])
  board.toggle_day_off(:noor, 1)
  for _ in 0..2 { board.end_day() }
  expect plan_of(board, :priya) == (2, none)
  board.hand_over(1, :jonas)
  expect plan_of(board, :jonas) == (2, :priya) and board.finished.is_empty()
}
