import ./shortlist { shortlist }

test "the sample's ids are unique, and every blocker is an earlier ticket" {
  expect Set.of(sample.tickets.map(ticket => ticket.id)).size == sample.tickets.size
  for ticket in sample.tickets {
    expect ticket.all_blockers()
      .all(id => id < ticket.id and sample.tickets.any(other => other.id == id))
  }
}

test "the page opens on Tuesday, with three people busy" {
  board = replay([])
  expect board.today == 1 and board.finished == [101]
  expect Person.all.map(person => board.jobs.get(person)?.ticket.id)
    == [none, none, none, 102, 103, 104]
}

test "a move that breaks the rules is left out" {
  board =
    replay([:pick_up(:priya, 120), :pick_up(:priya, 999), :finish(:kenji), :pick_up(:kenji, 105)])
  expect not board.jobs.has(:priya) and board.owner_of(105) == :kenji
}

test "a team that always takes its top picks finishes the backlog" {
  var board = replay([])
  for _ in 0..30 {
    for person in Person.all {
      if not board.jobs.has(person) and shortlist(board, person, :either).first() is some(pick) {
        play(edit board, :pick_up(person, pick.ticket.id))
      }
    }

    play(edit board, :end_day)
  }

  expect board.finished.size == sample.tickets.size
}
