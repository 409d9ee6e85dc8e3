// The things that people do at a standup. The board is always the sample with a list of these
// played on it, so that list is all that has to be saved, and Undo only has to shorten it.
import json { Json }
import ./backlog { TicketId }
import ./board { Board, Refusal }
import ./calendar { Day }
import ./sample
import ./team { Person }
import ./verdict { is_pickable }

pub type Move =
  | pick_up(person: Person, id: TicketId)
  | finish(person: Person)
  | put_back(person: Person)
  | toggle_day_off(person: Person, day: Day)
  | end_day

pub Move is Json

// The page opens at Tuesday's standup, when Priya has just finished two days early.
const opening: List<Move> = [
  :pick_up(:priya, 101),
  :pick_up(:mateo, 102),
  :pick_up(:noor, 103),
  :pick_up(:jonas, 104),
  :end_day,
  :finish(:priya),
]

pub fn play(edit board: Board, move: Move) {
  claim if fails { identical(board, old board) }

  // A claim goes through just when the person is free and the ticket with that number is on offer.
  claim if move is :pick_up(person, id) {
    succeeds
        == (not (old board).jobs.has(person)
          and (old board).tickets.any(
            ticket => ticket.id == id and is_pickable(old board, person, ticket)
          ))
      and if succeeds { board.jobs.get(person)?.ticket.id == id }
  }

  match move {
    :pick_up(person, id) => board.pick_up(person, board.ticket(id) else fail Refusal.not_on_offer)
    :finish(person) => board.finish(person)
    :put_back(person) => board.put_back(person)
    :toggle_day_off(person, day) => board.toggle_day_off(person, day)
    :end_day => board.end_day()
  }
}

pub fn replay(moves: [Move]) -> Board {
  var board = Board(sample.tickets, sample.days_off)
  for move in opening + moves {
    // Saved moves may have been edited by hand. One that breaks the rules is left out.
    play(edit board, move) catch _ { continue }
  }

  board
}
