// Reads what people type, and words their mistakes.
import unicode
import ./backlog { Estimate, Ticket, TicketId, longest_title, most_days, most_modules }
import ./board { Board }
import ./loops { shortest_loop }
import ./team { Module }

pub fn title_mistake(typed: Str) -> Text? {
  title = unicode.trim(typed)
  if title.is_empty() { return "Type a title." }
  if backlog.is_title(title) { return none }
  "Keep the title to {longest_title} characters. It has {title.char_count()}."
}

pub fn read_estimate(typed: Str) -> Estimate? { Estimate.of(try unicode.trim(typed).to_int()) }

pub fn estimate_mistake(typed: Str) -> Text? {
  if read_estimate(typed) is not none { return none }
  "Type a whole number of days, from 1 to {most_days}."
}

// `typed` is whatever is in the field after the modules that have been chosen.
pub fn modules_mistake(touches: [Module], typed: Str) -> Text? {
  if not unicode.trim(typed).is_empty() {
    return "Choose a module from the list, or clear what's typed."
  }

  if backlog.are_modules(touches) { none } else { "Choose 1 to {most_modules} different modules." }
}

pub data Mistake { text: Text }

// Reads a new blocker for the ticket, as in "105" or "#105".
pub fn read_blocker(typed: Str, ticket: Ticket, board: Board) -> TicketId {
  trimmed = unicode.trim(typed)
  digits = trimmed.strip_prefix("#") else trimmed
  if digits.is_empty() or not digits.bytes.all(byte => byte.is_digit()) {
    fail Mistake { text: "Type a ticket's number." }
  }

  blocker = digits.to_int() else fail Mistake { text: "There's no #{digits}." }
  objection = board.objection(ticket, blocker) else return blocker
  fail Mistake {
    text: match objection {
      :no_such_ticket => "There's no #{blocker}."
      :already_done => "#{blocker} is already done."
      :already_waits => "#{ticket.id} already waits for #{blocker}."
      :makes_loop => {
        ids = shortest_loop(board.tickets, ticket.id, blocker) else panic("a loop has been found")
        "That would make a loop: {ids.map(id => "#{id}").join(" → ")}."
      }
    },
  }
}
