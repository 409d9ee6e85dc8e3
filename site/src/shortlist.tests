import ./backlog { Epic }
import ./calendar { Calendar }
import ./helpers { ticket }

fn ids(tickets: List<Ticket>, familiarity: Familiarity = :either) -> List<TicketId> {
  shortlist(Board(tickets, Calendar {}), :priya, familiarity).map(pick => pick.ticket.id)
}

test "an empty backlog has an empty shortlist" { expect ids([]).is_empty() }

test "days of waiting work count, and not the number of tickets" {
  expect ids([
    ticket(1, :cart), ticket(2, :jobs),
    ticket(3, :login, after: [1]), ticket(4, :login, after: [1]),
    ticket(5, :login, days: 3, after: [2]),
  ]) == [2, 1]
}

test "a tie goes to the shorter ticket, and then to the older" {
  expect ids([ticket(3, :cart), ticket(1, :cart, days: 2), ticket(2, :cart)]) == [2, 3, 1]
}

test "there's no credit for a shared blocker, or for what's further down a chain" {
  epic = Epic { title: "Epic", blockers: [1] }
  board = Board(
    [
      ticket(1, :cart),
      ticket(2, :jobs),
      ticket(3, :login, parent: epic),
      ticket(4, :login, after: [2], parent: epic),
      ticket(5, :login, after: [3]),
    ],
    Calendar {},
  )
  expect released_by(board, 1).map(it => it.id) == [3]
  expect jointly_blocked_by(board, 1).map(it => it.id) == [4]
  expect released_by(board, 2).is_empty()
}

// No move can make such a backlog. The shortlist doesn't rely on that.
test "tickets that block each other or themselves are never ready" {
  expect ids([
    ticket(1, :cart, after: [2]),
    ticket(2, :cart, after: [1]),
    ticket(3, :cart, after: [3]),
  ]).is_empty()
}

test "the switch splits the list by the areas that the person knows" {
  tickets: List<Ticket> = [ticket(1, :cart), ticket(2, :jobs), ticket(3, :index)]
  expect ids(tickets, familiarity: :familiar) == [1, 3]
  expect ids(tickets, familiarity: :unfamiliar) == [2]
}
