// The unfinished tickets as diagrams of what's waiting for what.
import ../chains { Chain, Link, Node, chains }
import ../standing { judged }
import ../standup
import ../words { days_text }

// The share of its column that a ticket fills, in percent. The lines cross the rest.
const ticket_width = 84

pub view ChainMap() {
  live found = chains(standup.board)

  <section class="panel" aria-labelledby="chains-title">
    <header>
      <h2 id="chains-title">
        "What's waiting for what, as it stands for {standup.person.first_name}"
      </h2>
      <p class="legend">
        <span><i class="last"></i>"The last blocker, which gets the credit"</span>
        <span><i></i>"One of several, which gets none"</span>
      </p>
    </header>
    if @found.is_empty() {
      <p class="empty">"Nothing is waiting. The whole backlog is finished."</p>
    }
    <div class="chains">
      for i, chain in @found key i { <Diagram chain={chain}/> }
    </div>
  </section>
}

view Diagram(chain: Chain) {
  <div class="chain" style.--columns={chain.columns()} style.--rows={chain.rows()}>
    <svg
      viewBox="0 0 {chain.columns() * 100} {chain.rows() * 100}"
      preserveAspectRatio="none"
      aria-hidden="true"
    >
      for i, link in chain.links key i {
        <Line link={link} from={chain.node(link.from)} to={chain.node(link.to)}/>
      }
    </svg>
    for node in chain.nodes key node.ticket.id { <Stop node={node}/> }
  </div>
}

// The picture's units are hundredths of a column and of a row.
view Line(link: Link, from: Node, to: Node) {
  (start_x, start_y) = (from.column * 100 + ticket_width, from.row * 100 + 50)
  (end_x, end_y) = (to.column * 100, to.row * 100 + 50)
  middle = (start_x + end_x) / 2

  <path
    class.last={link.is_last_blocker}
    data-link="{link.from}-{link.to}"
    d="M {start_x} {start_y} C {middle} {start_y} {middle} {end_y} {end_x} {end_y}"
  />
}

view Stop(node: Node) {
  live it = judged(standup.board, standup.person, node.ticket)

  <button
    class="plain stop is-{@it.standing.name}"
    style.grid-column={node.column + 1}
    style.grid-row={node.row + 1}
    style.width="{ticket_width}%"
    data-tip={@it.reason}
    on.click={standup.open(node.ticket.id)}
  >
    <small>"#{node.ticket.id} · {days_text(node.ticket.days)} · {@it.standing.label} "</small>
    <span>{node.ticket.title}</span>
  </button>
}
