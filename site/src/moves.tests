import ./shortlist { shortlist }

test "the page opens on Tuesday, with three people busy" {
  board = replay([])
  expect board.today == 1 and board.finished == [101]
  expect Person.all.map(person => board.jobs.get(person)?.ticket.id)
    == [none, none, none, 102, 103, 104]
}

test "a move that breaks the rules is left out" {
  board =
    replay([:pick_up(:priya, 120), :pick_up(:priya, 999), :finish(:kenji), :pick_up(:kenji, 105)])
  expect not board.jobs.has(:priya) and board.holder_of(105) == :kenji
}

test "a team that always takes its top picks finishes the backlog" {
  var board = replay([])
  for _ in 0..30 {
    for person in Person.all {
      if not board.jobs.has(person) and shortlist(board, person, :either).first() is some(pick) {
        play(edit board, :pick_up(person, pick.ticket.id))
      }
    }

    play(edit board, :end_day)
  }

  expect board.finished.size == sample.tickets.size
}

fn new_ticket(title: Str = "New", days: Int = 1, touches: List<Module> = [:cart]) -> Move {
  :add_ticket(title, days, touches, none)
}

test "a saved ticket that breaks a limit is left out" {
  bad = [
    new_ticket(title: ""),
    new_ticket(title: " "),
    new_ticket(title: "é".repeat(81)),
    new_ticket(days: 0),
    new_ticket(days: 21),
    new_ticket(touches: []),
    new_ticket(touches: [:cart, :jobs, :cart]),
    new_ticket(touches: [:cart, :jobs, :index, :login]),
  ]
  expect Replay(bad).left_out == bad.size
  largest = new_ticket(title: "é".repeat(80), days: 20, touches: [:cart, :jobs, :index])
  expect replay([largest]).tickets.size == 41
}

test "the backlog stops at 100 tickets, counting the finished one" {
  full = Replay(List.filled(61, new_ticket()))
  expect full.left_out == 1 and full.board.tickets.size == 100 and full.board.newest_id() == 200
}
