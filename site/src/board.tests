import ./helpers { ticket }

test "each person has one ticket, and each ticket has one person" {
  var board = Board([], Calendar {})
  board.pick_up(:priya, ticket(1, :cart))
  expect board.pick_up(:priya, ticket(2, :jobs)) fails :already_busy
  expect board.pick_up(:kenji, ticket(1, :cart)) fails :not_on_offer
}

fn plan_of(board: Board, person: Person) -> (Day, Person?)? {
  job = try board.jobs.get(person)
  (job.last_day, job.reviewer)
}

test "finishing frees what was waiting, and putting back doesn't" {
  var board = Board([], Calendar {})
  waiting = ticket(2, :jobs, after: [1])
  board.pick_up(:priya, ticket(1, :cart))
  board.put_back(:priya)
  expect board.pick_up(:kenji, waiting) fails :not_on_offer
  expect board.finish(:priya) fails :not_busy

  board.pick_up(:priya, ticket(1, :cart))
  board.finish(:priya)
  board.pick_up(:kenji, waiting)
}

test "work is finished when its last day ends" {
  var board = Board([], Calendar {})
  board.pick_up(:priya, ticket(1, :cart, days: 2))
  board.end_day()
  expect board.finished.is_empty() and plan_of(board, :priya) == (1, :kenji)
  board.end_day()
  expect board.finished == [1] and board.jobs.is_empty()
}

test "a day off in the middle of a job moves its end, and canceling it moves that back" {
  var board = Board([], Calendar { days_off: [(:kenji, 3)] })
  board.pick_up(:priya, ticket(1, :cart, days: 3))
  expect plan_of(board, :priya) == (2, :kenji)
  board.toggle_day_off(:priya, 1)
  expect plan_of(board, :priya) == (3, :mateo)
  board.toggle_day_off(:priya, 1)
  expect plan_of(board, :priya) == (2, :mateo)
}

test "a day off that has been taken does no work, and can't be canceled" {
  var board = Board([], Calendar {})
  board.pick_up(:priya, ticket(1, :cart, days: 2))
  board.toggle_day_off(:priya, 0)
  board.end_day()
  expect plan_of(board, :priya) == (2, :kenji)
  expect board.toggle_day_off(:priya, 0) fails :day_out_of_view
}

test "work that has lost its only reviewer waits until one is back" {
  var board = Board([], Calendar {})
  board.pick_up(:priya, ticket(1, :index))
  board.toggle_day_off(:noor, 0)
  expect plan_of(board, :priya) == (0, none)
  board.end_day()
  expect board.finished.is_empty() and plan_of(board, :priya) == (1, :noor)
  board.end_day()
  expect board.finished == [1]
}

test "days off can be booked two weeks ahead, and no further" {
  var board = Board([], Calendar {})
  board.toggle_day_off(:priya, 9)
  expect board.toggle_day_off(:priya, 10) fails :day_out_of_view
}
