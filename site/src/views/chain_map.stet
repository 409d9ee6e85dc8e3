// The unfinished tickets as diagrams of what's waiting for what.
import ../backlog { Ticket }
import ../chains { Chain, Link, Node, chains }
import ../standing { judged }
import ../standup
import ../words { days_text }

// The share of its column that a ticket fills, in percent. The lines cross the rest.
const ticket_width = 84
const gap_width = 100 - ticket_width

pub view ChainMap() {
  live found = chains(standup.board)
  live linked = @found.filter(chain => not chain.links.is_empty())
  live alone = @found.filter(chain => chain.links.is_empty()).map(chain => chain.nodes[0].ticket)

  <section class="panel" aria-labelledby="chains-title">
    <header>
      <h2 id="chains-title">
        "What's waiting for what, as it stands for {standup.person.first_name}"
      </h2>
      <p class="legend">
        <span><i class="last"></i>"The last blocker, which gets the credit"</span>
        <span><i></i>"One of several, which gets none"</span>
      </p>
    </header>
    if @found.is_empty() {
      <p class="empty">"Nothing is waiting. The whole backlog is finished."</p>
    }
    <div class="chains">
      for i, chain in @linked key i { <Diagram chain={chain}/> }
    </div>
    if not @alone.is_empty() {
      <section class="alone" aria-labelledby="alone-title">
        <h3 id="alone-title">"On their own"</h3>
        <div>
          for ticket in @alone { <Stop ticket={ticket}/> }
        </div>
      </section>
    }
  </section>
}

view Diagram(chain: Chain) {
  <div class="chain" style.--columns={chain.columns()} style.--rows={chain.rows()}>
    <svg
      viewBox="0 0 {chain.columns() * 100} {chain.rows() * 100}"
      preserveAspectRatio="none"
      aria-hidden="true"
    >
      for i, link in chain.links key i {
        <Line link={link} from={chain.node(link.from)} to={chain.node(link.to)}/>
      }
    </svg>
    for node in chain.nodes key node.ticket.id {
      <Stop
        ticket={node.ticket}
        style.grid-column={node.column + 1}
        style.grid-row={node.row + 1}
        style.width="{ticket_width}%"
      />
    }
  </div>
}

// The picture's units are hundredths of a column and of a row.
view Line(link: Link, from: Node, to: Node) {
  <path class.last={link.is_last_blocker} data-link="{link.from}-{link.to}" d={route(from, to)}/>
}

// A line that skips columns runs between two rows, or it would seem to stop at each ticket on its
// way.
fn route(from: Node, to: Node) -> Text {
  (start_x, start_y) = (from.column * 100 + ticket_width, from.row * 100 + 50)
  (end_x, end_y) = (to.column * 100, to.row * 100 + 50)
  if to.column == from.column + 1 {
    return "M {start_x} {start_y} {bend(start_x, start_y, end_y)}"
  }

  lane = if to.row < from.row { start_y - 50 } else { start_y + 50 }
  turn_x = end_x - gap_width
  "M {start_x} {start_y} {bend(start_x, start_y, lane)} H {turn_x} {bend(turn_x, lane, end_y)}"
}

// A curve across the gap between two columns.
fn bend(x: Int, start_y: Int, end_y: Int) -> Text {
  middle = x + gap_width / 2
  "C {middle} {start_y} {middle} {end_y} {x + gap_width} {end_y}"
}

view Stop(ticket: Ticket, ...button) {
  live it = judged(standup.board, standup.person, ticket)

  <button
    class="plain stop is-{@it.standing.name}"
    data-tip={@it.reason}
    on.click={standup.open(ticket.id)}
    ...
  >
    <small>"#{ticket.id} · {days_text(ticket.days)} · {@it.standing.label} "</small>
    <span>{ticket.title}</span>
  </button>
}
