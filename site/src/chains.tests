import ./calendar { Calendar }
import ./helpers
import ./moves
import ./shortlist { shortlist }
import ./team { Person }

test "the sample's chains have the tickets that are linked" {
  found = chains(moves.replay([]))
  expect found.map(chain => chain.nodes.size) == [16, 6, 3, 3, 2, 2, 2, 1, 1, 1, 1, 1]
  expect found[1].links.map(link => (link.from, link.to, link.is_last_blocker))
    == [(107, 127, true), (127, 128, false), (110, 129, false), (107, 129, false), (110, 133, true)]
}

// Each unfinished ticket is drawn once, in a place of its own, to the right of its blockers.
fn expect_sound_layout(board: Board) {
  found = chains(board)
  drawn = found.flat_map(chain => chain.nodes.map(node => node.ticket.id))
  expect (drawn + board.finished).sorted() == board.tickets.map(ticket => ticket.id)
  for chain in found {
    expect Set.of(chain.nodes.map(node => (node.column, node.row))).size == chain.nodes.size
    expect chain.links.all(link => chain.node(link.from).column < chain.node(link.to).column)
  }
}

test "every ticket has one place of its own, and every line goes one column on" (
  order: List<Person>,
) {
  var board = moves.replay([])
  for person in order {
    if board.jobs.has(person) {
      board.finish(person)
    } else if shortlist(board, person, :either).first() is some(pick) {
      board.pick_up(person, pick.ticket)
    }
  }

  expect_sound_layout(board)

  // An added blocker may skip a column, but none of the sample's does.
  for chain in chains(board) {
    expect chain.links.all(link => chain.node(link.from).column + 1 == chain.node(link.to).column)
  }
}

type SampleId = Int where 101 <= it <= 140

test "however the tickets are linked, each has its own place, to the right of its blockers" (
  added: List<(SampleId, SampleId)>,
) {
  expect_sound_layout(moves.replay(added.map(((id, blocker)) => :add_blocker(id, blocker))))
}

// Each ticket waits for all of the layer before it. Layers of three have 3^33 paths through them,
// and layers of 50 have the most lines.
test "a full backlog is laid out, however many paths run through it" {
  width = each(1, 2, 3, 10, 50)
  tickets = List.filled_by(100, id => {
    first = (id / width - 1) * width
    helpers.ticket(
      id,
      :cart,
      after: if first < 0 { [] } else { List.filled_by(width, i => first + i) },
    )
  })

  board = Board(tickets, Calendar {})
  expect_sound_layout(board)
  expect chains(board).map(chain => (chain.columns(), chain.rows()))
    == [(Int(100).ceil_div(width), width)]
}
