fn blocked_by(own: List<TicketId>, inherited: List<TicketId>) -> Ticket {
  Ticket {
    id: 9,
    title: "A ticket",
    days: 1,
    area: :search,
    touches: [:index],
    blockers: own,
    parent: Epic { title: "An epic", blockers: inherited },
  }
}

test "a ticket waits for its parent's blockers as well as its own" {
  ticket = blocked_by([1], [2])
  expect ticket.unfinished_blockers([]) == [1, 2]
  expect ticket.unfinished_blockers([1]) == [2]
  expect ticket.unfinished_blockers([2, 1]).is_empty()
}

test "neither of two blockers releases a ticket until the other is finished" {
  ticket = blocked_by([1], [2])
  expect not ticket.is_released_by(1, []) and not ticket.is_released_by(2, [])
  expect ticket.is_released_by(1, [2]) and ticket.is_released_by(2, [1])
}

test "a blocker of both a ticket and its parent counts once" {
  ticket = blocked_by([1], [1])
  expect ticket.unfinished_blockers([]) == [1]
  expect ticket.is_released_by(1, [])
}

test "nothing releases a ticket that's already free to start" {
  expect not blocked_by([], []).is_released_by(1, [])
  expect not blocked_by([1], []).is_released_by(1, [1])
}
