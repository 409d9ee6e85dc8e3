// The things that people do at a standup. The board is always the sample with a list of these
// played on it, so that list is all that has to be saved, and Undo only has to shorten it.
import json { Json }
import ./backlog { Resize, Ticket, TicketId }
import ./board {
  Board, Refusal, is_addable, is_blockable, is_done_on, is_finishable, is_removable, is_resizable,
  is_transferable,
}
import ./calendar { Day, days_in_view }
import ./sample { EpicName }
import ./team { Module, Person }
import ./verdict { is_pickable, judge }

pub type Move =
  | pick_up(person: Person, id: TicketId)
  | finish(person: Person)
  | put_back(person: Person)
  | toggle_day_off(person: Person, day: Day)
  | end_day
  | add_ticket(title: Text, days: Int, touches: List<Module>, epic: EpicName?)
  | resize(id: TicketId, change: Resize)
  | add_blocker(id: TicketId, blocker: TicketId)
  | remove_blocker(id: TicketId, blocker: TicketId)
  | hand_over(id: TicketId, colleague: Person)

pub Move is Json

// The page opens at Tuesday's standup, when Priya has just finished two days early.
const opening: List<Move> = [
  :pick_up(:priya, 101),
  :pick_up(:mateo, 102),
  :pick_up(:noor, 103),
  :pick_up(:jonas, 104),
  :end_day,
  :finish(:priya),
]

pub fn play(edit board: Board, move: Move) {
  claim succeeds == is_allowed(move, old board)
  claim if fails { identical(board, old board) }
  claim if succeeds and move is :pick_up(person, id) { board.jobs.get(person)?.ticket.id == id }
  claim every id: TicketId {
    board.finished.has(id)
      == ((old board).finished.has(id) or (succeeds and finishes(move, old board, id)))
  }

  match move {
    :pick_up(person, id) => board.pick_up(person, board.ticket(id) else fail Refusal.not_on_offer)
    :finish(person) => board.finish(person)
    :put_back(person) => board.put_back(person)
    :toggle_day_off(person, day) => board.toggle_day_off(person, day)
    :end_day => board.end_day()
    :add_ticket(title, days, touches, name) => board.add_ticket(title, days, touches, name?.epic)
    :resize(id, change) => board.resize(id, change)
    :add_blocker(id, blocker) => board.add_blocker(id, blocker)
    :remove_blocker(id, blocker) => board.remove_blocker(id, blocker)
    :hand_over(id, colleague) => board.hand_over(id, colleague)
  }
}

spec fn is_allowed(move: Move, board: Board) -> Bool {
  match move {
    :pick_up(person, id) => not board.jobs.has(person)
      and board.tickets.any(ticket => ticket.id == id and is_pickable(board, person, ticket))
    :finish(person) =>
      board.jobs.get(person) is some(job) and is_finishable(board, person, job.ticket)
    :put_back(person) => board.jobs.has(person)
    :toggle_day_off(_, day) => board.today <= day < board.today + days_in_view
    :end_day => true
    :add_ticket(title, days, touches, _) => is_addable(board, title, days, touches)
    :resize(id, change) => is_resizable(board, id, change)
    :add_blocker(id, blocker) => is_blockable(board, id, blocker)
    :remove_blocker(id, blocker) => is_removable(board, id, blocker)
    :hand_over(id, colleague) => is_transferable(board, id, colleague)
  }
}

spec fn finishes(move: Move, board: Board, id: TicketId) -> Bool {
  match move {
    :finish(person) => board.jobs.get(person)?.ticket.id == id
    :end_day => any _, job in board.jobs { job.ticket.id == id and is_done_on(job, board.today) }
    :pick_up(_, _) | :put_back(_) | :toggle_day_off(_, _) | :hand_over(_, _) => false
    :add_ticket(_, _, _, _) | :resize(_, _) | :add_blocker(_, _) | :remove_blocker(_, _) => false
  }
}

// Saved moves may have been edited by hand, or made under other rules. One that breaks today's
// rules is left out, and counted.
pub data Replay { board: Board, left_out: Int }

pub fn Replay.new(moves: [Move]) -> Replay {
  var board = Board(sample.tickets, sample.days_off), left_out = 0
  for move in opening {
    play(edit board, move) catch _ { panic("the opening keeps the rules") }
  }

  for move in moves {
    play(edit board, move) catch _ { left_out += 1 }
  }

  Replay { board, left_out }
}

pub fn replay(moves: [Move]) -> Board { Replay(moves).board }

// Why a tab can't change the saved list, whatever the board's rules say.
pub type TabRefusal = out_of_date | nothing_to_undo

// Adds a move that was made while `shown` was on the screen. It's tried on the board that `played`
// gives, since another tab may have got there first.
pub fn record(edit played: List<Move>, move: Move, shown: Board) {
  spec newest = replay(old played)
  claim succeeds == (is_allowed(move, newest) and means_the_same(move, shown, newest))
  claim played == if succeeds { old played + [move] } else { old played }

  // A tab that's up to date can make any move that the rules allow.
  claim if identical(shown, newest) { succeeds == is_allowed(move, newest) }

  // Whatever the move, it finishes just the tickets that it would have on the board that was shown.
  claim if succeeds {
    every id: TicketId { finishes(move, newest, id) == finishes(move, shown, id) }
  }

  // Nobody finishes or puts back a ticket other than the one that they saw.
  claim if succeeds and move is :finish(person) | :put_back(person) {
    newest.jobs.get(person)?.ticket.id == shown.jobs.get(person)?.ticket.id
      and newest.jobs.get(person)?.ticket.title == shown.jobs.get(person)?.ticket.title
  }

  // A claim gets the last day and the reviewer that its card showed.
  claim if succeeds and move is :pick_up(person, id) and newest.ticket(id) is some(ticket) {
    shown.ticket(id) == ticket and judge(newest, person, ticket) == judge(shown, person, ticket)
  }

  // A change is made only to a ticket whose estimate, blockers and holder are as they were shown.
  claim if succeeds and move is :resize(id, _) | :add_blocker(id, _) | :remove_blocker(id, _) {
    newest.ticket(id) == shown.ticket(id) and newest.holder_of(id) == shown.holder_of(id)
  }

  // A handover has the holder, the estimate and the last day that its drawer showed.
  claim if succeeds and move is :hand_over(id, colleague) {
    newest.holder_of(id) == shown.holder_of(id)
      and newest.ticket(id)?.days == shown.ticket(id)?.days
      and newest.takeover(id, colleague) == shown.takeover(id, colleague)
  }

  // No standup is skipped, and a click that was meant to book a day off never cancels one.
  claim if succeeds and move is :end_day { newest.today == shown.today }
  claim if succeeds and move is :toggle_day_off(person, day) {
    newest.calendar.is_in(person, day) == shown.calendar.is_in(person, day)
  }

  var current = replay(played)
  if not means_the_same(move, shown, current) { fail TabRefusal.out_of_date }
  play(edit current, move)
  played.push(move)
}

// Takes back the latest of the `shown` moves. A tab that has missed a move would otherwise take
// back one that it has never shown.
pub fn take_back(edit played: List<Move>, shown: [Move]) {
  claim succeeds == (old played == shown and not shown.is_empty())
  claim if fails { played == old played }
  claim if succeeds { shown.starts_with(played) and played.size == shown.size - 1 }

  if played != shown { fail TabRefusal.out_of_date }
  _ = played.pop() else fail TabRefusal.nothing_to_undo
}

// What a move does depends on the board that it meets.
fn means_the_same(move: Move, shown: Board, newest: Board) -> Bool {
  match move {
    :pick_up(person, id) => newest.ticket(id) is some(ticket)
      and shown.ticket(id) == ticket
      and judge(shown, person, ticket) == judge(newest, person, ticket)
    :finish(person) | :put_back(person) => holds_the_same(person, shown, newest)
    :toggle_day_off(person, day) =>
      shown.calendar.is_in(person, day) == newest.calendar.is_in(person, day)
    :end_day => shown.today == newest.today
      and Person.all.all(holder => shown.due_ticket(holder) == newest.due_ticket(holder))
      and Person.all.all(holder => {
        shown.due_ticket(holder) is none or holds_the_same(holder, shown, newest)
      })
    :add_ticket(_, _, _, _) => true
    :resize(id, _) => is_unchanged(id, shown, newest)
    :add_blocker(id, blocker) | :remove_blocker(id, blocker) => is_unchanged(id, shown, newest)
      and is_same_work(shown.ticket(blocker), newest.ticket(blocker))
    :hand_over(id, colleague) => is_same_work(shown.ticket(id), newest.ticket(id))
      and shown.ticket(id)?.days == newest.ticket(id)?.days
      and shown.holder_of(id) == newest.holder_of(id)
      and shown.takeover(id, colleague) == newest.takeover(id, colleague)
  }
}

fn holds_the_same(person: Person, shown: Board, newest: Board) -> Bool {
  is_same_work(shown.jobs.get(person)?.ticket, newest.jobs.get(person)?.ticket)
}

fn is_same_work(seen: read Ticket?, current: read Ticket?) -> Bool {
  was = seen else return current is none
  current is some(ticket) and ticket.is_version_of(was)
}

fn is_unchanged(id: TicketId, shown: Board, newest: Board) -> Bool {
  shown.ticket(id) == newest.ticket(id) and shown.holder_of(id) == newest.holder_of(id)
}
