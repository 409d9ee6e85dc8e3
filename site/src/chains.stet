// Lays out the unfinished tickets as diagrams, with each blocker to the left of what it blocks.
import graph
import ./backlog { Ticket, TicketId }
import ./board { Board }

pub data Node { ticket: Ticket, column: Int, row: Int }
pub data Link { from: TicketId, to: TicketId, is_last_blocker: Bool }

// Some tickets that are linked to each other, and to no others.
pub data Chain { nodes: List<Node>, links: List<Link> }

pub fn Chain.columns(self) -> Int { (@nodes.map(node => node.column).max() else 0) + 1 }

pub fn Chain.rows(self) -> Int { (@nodes.map(node => node.row).max() else 0) + 1 }

pub fn Chain.node(self, id: TicketId) -> Node {
  @nodes.first_where(node => node.ticket.id == id) else panic("a link's ends are in its chain")
}

// The largest comes first.
pub fn chains(board: Board) -> List<Chain> {
  unfinished = board.tickets.filter(ticket => not board.finished.has(ticket.id))
  links = unfinished.flat_map(ticket => links_to(ticket, board))
  depths = depths_of(unfinished, links)

  // Fewer lines cross if each chain is laid out from its busiest ticket.
  var found = List<Chain>()
  for ticket in unfinished.sorted_by(ticket => -neighbors(ticket.id, links).size) {
    if found.any(chain => chain.nodes.any(node => node.ticket.id == ticket.id)) { continue }
    nodes = spread_from(ticket, unfinished, links, depths)
    found.push(Chain {
      nodes,
      links: links.filter(link => nodes.any(node => node.ticket.id == link.to)),
    })
  }

  found.sorted_by(chain => -chain.nodes.size)
}

// A blocker gets no line of its own if it also blocks another of the ticket's blockers.
fn links_to(ticket: Ticket, board: Board) -> List<Link> {
  blockers = ticket.unfinished_blockers(board.finished)
  implied = Set.of(blockers.filter_map(id => board.ticket(id)).flat_map(it => it.all_blockers()))
  blockers.filter(id => not implied.has(id)).map(from => Link {
    from,
    to: ticket.id,
    is_last_blocker: ticket.is_released_by(from, board.finished),
  })
}

fn neighbors(id: TicketId, links: [Link]) -> List<TicketId> {
  links.filter(link => link.from == id).map(link => link.to)
    + links.filter(link => link.to == id).map(link => link.from)
}

// Goes outward from `first`, putting each ticket as near as it can to the row that led to it.
fn spread_from(first: Ticket, tickets: [Ticket], links: [Link], depths: Depths) -> List<Node> {
  var nodes: List<Node> = [
    Node { ticket: first, column: column_of(first.id, links, depths), row: 0 },
  ]
  var next = 0
  while next < nodes.size {
    (nearby, from_row) = (neighbors(nodes[next].ticket.id, links), nodes[next].row)
    for ticket in tickets {
      if not nearby.has(ticket.id) or nodes.any(node => node.ticket.id == ticket.id) { continue }
      column = column_of(ticket.id, links, depths)
      free_row = nodes.filter(node => node.column == column).map(node => node.row + 1).max() else 0
      nodes.push(Node { ticket, column, row: max(from_row, free_row) })
    }

    next += 1
  }

  nodes
}

// A ticket goes just before the nearest one that it blocks, which keeps the lines short.
fn column_of(id: TicketId, links: [Link], depths: Depths) -> Int {
  links.filter(link => link.from == id).map(link => depths[link.to] - 1).min() else depths[id]
}

// How many links there are on the longest path to each ticket.
type Depths = Map<TicketId, Int>

// Blockers go first, so each depth is found once. There can be far too many paths to follow.
fn depths_of(tickets: [Ticket], links: [Link]) -> Depths {
  waits = links.map(link => (link.to, link.from))
  :sorted(order) = graph.dependency_order(tickets.map(ticket => ticket.id), waits)
    else panic("no ticket waits for itself")

  var depths = Depths()
  for id in order {
    depths[id] = links.filter(link => link.to == id).map(link => depths[link.from] + 1).max() else 0
  }

  depths
}
