// The things that people do at a standup. The board is always the sample with a list of these
// played on it, so that list is all that has to be saved, and Undo only has to shorten it.
import json { Json }
import ./backlog { Resize, TicketId }
import ./board {
  Board, Refusal, is_addable, is_blockable, is_done_on, is_finishable, is_removable, is_resizable,
  is_transferable,
}
import ./calendar { Day, days_in_view }
import ./sample { EpicName }
import ./team { Module, Person }
import ./verdict { is_pickable }

pub type Move =
  | pick_up(person: Person, id: TicketId)
  | finish(person: Person)
  | put_back(person: Person)
  | toggle_day_off(person: Person, day: Day)
  | end_day
  | add_ticket(title: Text, days: Int, touches: List<Module>, epic: EpicName?)
  | resize(id: TicketId, change: Resize)
  | add_blocker(id: TicketId, blocker: TicketId)
  | remove_blocker(id: TicketId, blocker: TicketId)
  | hand_over(id: TicketId, colleague: Person)

pub Move is Json

// The page opens at Tuesday's standup, when Priya has just finished two days early.
const opening: List<Move> = [
  :pick_up(:priya, 101),
  :pick_up(:mateo, 102),
  :pick_up(:noor, 103),
  :pick_up(:jonas, 104),
  :end_day,
  :finish(:priya),
]

pub fn play(edit board: Board, move: Move) {
  claim succeeds == is_allowed(move, old board)
  claim if fails { identical(board, old board) }
  claim if succeeds and move is :pick_up(person, id) { board.jobs.get(person)?.ticket.id == id }
  claim every id: TicketId {
    board.finished.has(id)
      == ((old board).finished.has(id) or (succeeds and finishes(move, old board, id)))
  }

  match move {
    :pick_up(person, id) => board.pick_up(person, board.ticket(id) else fail Refusal.not_on_offer)
    :finish(person) => board.finish(person)
    :put_back(person) => board.put_back(person)
    :toggle_day_off(person, day) => board.toggle_day_off(person, day)
    :end_day => board.end_day()
    :add_ticket(title, days, touches, name) => board.add_ticket(title, days, touches, name?.epic)
    :resize(id, change) => board.resize(id, change)
    :add_blocker(id, blocker) => board.add_blocker(id, blocker)
    :remove_blocker(id, blocker) => board.remove_blocker(id, blocker)
    :hand_over(id, colleague) => board.hand_over(id, colleague)
  }
}

pub spec fn is_allowed(move: Move, board: Board) -> Bool {
  match move {
    :pick_up(person, id) => not board.jobs.has(person)
      and board.tickets.any(ticket => ticket.id == id and is_pickable(board, person, ticket))
    :finish(person) =>
      board.jobs.get(person) is some(job) and is_finishable(board, person, job.ticket)
    :put_back(person) => board.jobs.has(person)
    :toggle_day_off(_, day) => board.today <= day < board.today + days_in_view
    :end_day => true
    :add_ticket(title, days, touches, _) => is_addable(board, title, days, touches)
    :resize(id, change) => is_resizable(board, id, change)
    :add_blocker(id, blocker) => is_blockable(board, id, blocker)
    :remove_blocker(id, blocker) => is_removable(board, id, blocker)
    :hand_over(id, colleague) => is_transferable(board, id, colleague)
  }
}

pub spec fn finishes(move: Move, board: Board, id: TicketId) -> Bool {
  match move {
    :finish(person) => board.jobs.get(person)?.ticket.id == id
    :end_day => any _, job in board.jobs { job.ticket.id == id and is_done_on(job, board.today) }
    :pick_up(_, _) | :put_back(_) | :toggle_day_off(_, _) | :hand_over(_, _) => false
    :add_ticket(_, _, _, _) | :resize(_, _) | :add_blocker(_, _) | :remove_blocker(_, _) => false
  }
}

// Saved moves may have been edited by hand, or made under other rules. One that breaks today's
// rules is left out, and counted.
pub data Replay { board: Board, left_out: Int }

pub fn Replay.new(moves: [Move]) -> Replay {
  var board = Board(sample.tickets, sample.days_off), left_out = 0
  for move in opening {
    play(edit board, move) catch _ { panic("the opening keeps the rules") }
  }

  for move in moves {
    play(edit board, move) catch _ { left_out += 1 }
  }

  Replay { board, left_out }
}

pub fn replay(moves: [Move]) -> Board { Replay(moves).board }
