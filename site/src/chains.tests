import ./moves
import ./shortlist { shortlist }
import ./team { Person }

test "the sample's chains have the tickets that are linked" {
  found = chains(moves.replay([]))
  expect found.map(chain => chain.nodes.size) == [16, 6, 3, 3, 2, 2, 2, 1, 1, 1, 1, 1]
  expect found[1].links.map(link => (link.from, link.to, link.is_last_blocker))
    == [(107, 127, true), (127, 128, false), (110, 129, false), (107, 129, false), (110, 133, true)]
}

test "every ticket has one place of its own, and every line goes one column on" (
  order: List<Person>,
) {
  var board = moves.replay([])
  for person in order {
    if board.jobs.has(person) {
      board.finish(person)
    } else if shortlist(board, person, :either).first() is some(pick) {
      board.pick_up(person, pick.ticket)
    }
  }

  found = chains(board)
  drawn = found.flat_map(chain => chain.nodes.map(node => node.ticket.id))
  expect (drawn + board.finished).sorted() == board.tickets.map(ticket => ticket.id)
  for chain in found {
    expect Set.of(chain.nodes.map(node => (node.column, node.row))).size == chain.nodes.size
    expect chain.links.all(link => chain.node(link.from).column + 1 == chain.node(link.to).column)
  }
}
