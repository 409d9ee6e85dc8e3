// An unfinished ticket's estimate, with the buttons that change it.
import ../backlog { Resize, Ticket, TicketId }
import ../standup
import ../words { days_text }

pub view EstimateRow(ticket: Ticket) {
  <section class="estimate row" tabindex="-1">
    <h3>"Estimate: {days_text(ticket.days)}"</h3>
    <ResizeButton id={ticket.id} change={:day_less} class="small">"A day less"</ResizeButton>
    <ResizeButton id={ticket.id} change={:day_more} class="small">"A day more"</ResizeButton>
  </section>
}

pub view ResizeButton(id: TicketId, change: Resize, children: view(), ...button) {
  <button
    disabled={not standup.board.can_resize(id, change)}
    on.click={standup.play(:resize(id, change))}
    ...
  >
    children()
  </button>
}
