import ./backlog { Epic }
import ./calendar { Calendar }
import ./helpers { claimed, ticket }

test "a ticket whose parent is blocked isn't ready" {
  child = ticket(2, :cart, parent: Epic { title: "Epic", blockers: [1] })
  expect judge(Board([], Calendar {}), :priya, child) == :blocked([1])
}

test "a colleague's code is out of bounds, but one's own isn't" {
  board = claimed([(:kenji, ticket(1, :cart))])
  expect judge(board, :priya, ticket(1, :cart)) == :taken(:kenji)
  expect judge(board, :priya, ticket(2, :cart)) == :overlaps(:kenji, :cart)
  expect judge(board, :priya, ticket(3, :coupons)) == :ready(0, :kenji)
  expect judge(board, :kenji, ticket(2, :cart)) == :ready(0, :mateo)
}

test "the work has to end before its holder's next day off" {
  board = Board([], Calendar { days_off: [(:priya, 2)] })
  expect judge(board, :priya, ticket(1, :cart, days: 2)) == :ready(1, :kenji)
  expect judge(board, :priya, ticket(1, :cart, days: 3)) == :leaves_first(2)
  expect judge(board, :priya, ticket(1, :cart, days: 4)) == :leaves_first(2)
}

test "a reviewer has to be in on the last day" {
  board = Board([], Calendar { days_off: [(:noor, 2)] })
  expect judge(board, :priya, ticket(1, :index, days: 2)) == :ready(1, :noor)
  expect judge(board, :priya, ticket(1, :index, days: 3)) == :no_reviewer(2)
  expect judge(board, :priya, ticket(1, :index, days: 4)) == :ready(3, :noor)
}
