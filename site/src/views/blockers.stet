// The controls in a drawer that add a blocker, and remove one.
import widgets/dialog
import ../backlog { Ticket, TicketId }
import ../entries { read_blocker }
import ../standup

pub view AddBlocker(ticket: Ticket) {
  var typed = ""
  var mistake: Text? = none

  action add() {
    skip if running

    // A yes is for the board that was asked about, whatever another tab does meanwhile.
    (id, shown) = (ticket.id, copy standup.board)
    blocker = read_blocker(@typed, ticket, shown) catch found {
      @mistake = found.text
      return
    }

    @mistake = none
    if shown.holder_of(id) is some(holder) {
      question = "{holder.first_name} is on #{id}. Put it back to wait for #{blocker}?"
      if not await dialog.confirm(question, accept: "Yes", decline: "No") { return }
    }

    if standup.try_to_play(:add_blocker(id, blocker), shown) { @typed = "" }
  }

  <form on.submit={add()}>
    <label for="blocker">"Add a blocker"</label>
    <input
      id="blocker"
      inputmode="numeric"
      autocomplete="off"
      placeholder="Its number"
      value={edit @typed}
      aria-invalid={@mistake is not none}
      aria-describedby={if @mistake is none { none } else { "blocker-mistake" }}
      on.input={@mistake = none}
    />
    <button class="small">"Add"</button>
    if @mistake is some(text) {
      <small id="blocker-mistake" class="field-error" role="alert">{text}</small>
    }
  </form>
}

// What goes beside one of the ticket's blockers.
pub view BlockerNote(ticket: Ticket, blocker: TicketId) {
  if not ticket.blockers.has(blocker) {
    <small class="inherited">"The epic's"</small>
  } else if standup.board.can_remove(ticket.id, blocker) {
    <button
      class="small"
      aria-label="Remove #{blocker}"
      on.click={standup.play(:remove_blocker(ticket.id, blocker))}
    >
      "Remove"
    </button>
  }
}
