import ./backlog { Epic }
import ./helpers { ticket }

// #5 waits for #1 the long way round by its own blocker, and the short way by its epic's.
const tickets: List<Ticket> = [
  ticket(1, :cart),
  ticket(2, :cart, after: [1]),
  ticket(3, :cart, after: [2]),
  ticket(4, :cart, after: [3]),
  ticket(5, :cart, after: [4], parent: Epic { title: "Epic", blockers: [2] }),
  ticket(6, :cart),
]

test "the loop that's shown is a shortest one, and may go through an epic" {
  expect shortest_loop(tickets, 1, 5) == [1, 5, 2, 1]
  expect shortest_loop(tickets, 3, 5) == [3, 5, 4, 3]
  expect shortest_loop(tickets, 6, 6) == [6, 6]
}

test "there's a loop to show just when a blocker would make one" {
  (id, blocker) = (each(1..=6), each(1..=6))
  is_loop = id == blocker or (id < blocker and blocker < 6)
  expect makes_loop(tickets, id, blocker) == is_loop
  expect (shortest_loop(tickets, id, blocker) is not none) == is_loop
}
