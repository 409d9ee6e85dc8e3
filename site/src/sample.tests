import ./board { Board }
import ./shortlist { Familiarity, shortlist }
import ./team { Person }

test "the sample's ids are unique, and every blocker is an earlier ticket" {
  expect Set.of(tickets.map(it => it.id)).size == tickets.size
  for it in tickets {
    expect it.all_blockers().all(id => id < it.id and tickets.any(other => other.id == id))
  }
}

test "a ticket whose modules lie in two areas belongs to that of the first" {
  expect tickets.all(it => it.area == it.touches[0].area)
  spanning = tickets.filter(it => it.touches.any(module => module.area != it.area))
  expect spanning.map(it => (it.id, it.area)) == [
    (104, :delivery), (115, :checkout), (121, :accounts), (122, :payments),
    (128, :delivery), (132, :checkout), (135, :payments),
  ]
}

// A board with just this ticket, unblocked, on which these people are off on its last day.
fn alone(id: TicketId, away: List<Person> = []) -> Board {
  only = tickets.filter(it => it.id == id).map(it => Ticket { ..it, blockers: [] })
  Board(only, Calendar { days_off: away.map(person => (person, only[0].days - 1)) })
}

fn offered_to(board: Board, familiarity: Familiarity) -> List<Person> {
  Person.all.filter(person => not shortlist(board, person, familiarity).is_empty())
}

// #104 changes delivery and then checkout, and #132 changes checkout and then accounts.
test "knowing a ticket's second area doesn't make it familiar" {
  expect offered_to(alone(104), :familiar) == [:kenji, :jonas]
  expect offered_to(alone(104), :unfamiliar) == [:priya, :amara, :mateo, :noor]
  expect offered_to(alone(132), :familiar) == [:priya, :kenji, :mateo]
  expect offered_to(alone(132), :unfamiliar) == [:amara, :noor, :jonas]
}

test "knowing a ticket's second area doesn't qualify someone to review it" {
  expect shortlist(alone(104, away: [:kenji]), :noor, :either).map(it => it.reviewer) == [:jonas]
  expect offered_to(alone(104, away: [:kenji, :jonas]), :either).is_empty()
  expect offered_to(alone(132, away: [:priya, :kenji]), :either) == [:amara, :noor, :jonas]
  expect offered_to(alone(132, away: [:priya, :kenji, :mateo]), :either).is_empty()
}
