import ./helpers { ticket }

test "each person has one ticket, and each ticket has one person" {
  var board = Board([], Calendar {})
  board.pick_up(:priya, ticket(1, :cart))
  expect board.pick_up(:priya, ticket(2, :jobs)) fails :already_busy
  expect board.pick_up(:kenji, ticket(1, :cart)) fails :not_on_offer
}
