// What the page knows: the moves so far, which the browser saves, and whose shortlist is showing.
import json { Json }
import storage
import widgets/toasts
import ./backlog { TicketId }
import ./board { Board }
import ./moves { Move, Replay }
import ./news
import ./shortlist { Familiarity, shortlist }
import ./stale_tabs
import ./standing
import ./team { Person }

data Saved { moves: List<Move> = [] }
Saved is Json

// The page always writes its list, so a save that lacks one is damaged, and not empty.
fn read_saved(text: Str) -> Saved? {
  if text.contains(`"moves"`) { json.try_decode<Saved>(text) } else { none }
}

pub table Screen | label: Str {
  shortlist      | "Shortlist"
  chains         | "Chains"
  backlog        | "Backlog"
}

live saved = storage.slot("standup", Saved {}, from_text: read_saved)

pub var screen = Screen.shortlist
pub var person = Person.priya
pub var familiarity = Familiarity.either
pub var is_help_open = false
pub var is_form_open = false
var pointed_at: TicketId? = none
var opened_id: TicketId? = none

live replayed = Replay(@saved.value.moves)
pub live board = @replayed.board
pub live moves_left_out = @replayed.left_out
pub live is_unreadable = @saved.is_unreadable

// The board as it was before the latest move, to show what that changed.
pub live previous = moves.replay(@saved.value.moves[..max(0, @saved.value.moves.size - 1)])

pub live ripple = news.ripple(@previous, @board, @person)
pub live judged = standing.judge_all(@board, @person)
pub live picks = shortlist(@board, @person, @familiarity)
pub live has_moves = not @saved.value.moves.is_empty()

// The pick that's sketched beside the list: the one that's pointed at, or else the best.
pub live preview = if @board.jobs.has(@person) {
  none
} else {
  @picks.first_where(pick => pick.ticket.id == @pointed_at) else @picks.first()
}

pub live opened = if @opened_id is some(id) { @board.ticket(id) } else { none }

// Another tab may undo the ticket that's open, and give its number to a new one.
task forget_undone_ticket {
  run while @opened_id is not none and @opened is none

  @opened_id = none
}

pub fn open(id: TicketId?) { @opened_id = id }

pub fn point_at(id: TicketId) { @pointed_at = id }

pub fn stop_pointing_at(id: TicketId) {
  if @pointed_at == id { @pointed_at = none }
}

pub fn show(chosen: Screen) { @screen = chosen }

pub fn show_help(is_open: Bool) { @is_help_open = is_open }

pub fn show_form(is_open: Bool) { @is_form_open = is_open }

pub fn select(chosen: Person) { @person = chosen }

pub fn set_familiarity(chosen: Familiarity) { @familiarity = chosen }

pub fn play(move: Move) { _ = try_to_play(move, copy @board) }

// Returns false if the board is no longer as it was `shown`, in a way that matters to the move.
pub fn try_to_play(move: Move, take shown: Board) -> Bool {
  @saved.change(newest => stale_tabs.record(edit newest.moves, move, shown)) catch _ {
    warn_of_change()
    return false
  }

  toasts.show(news.headline(move, @previous, @board))
  true
}

pub fn undo() {
  if not @has_moves { return }
  shown = copy @saved.value.moves
  @saved.change(newest => stale_tabs.take_back(edit newest.moves, shown)) catch _ {
    warn_of_change()
    return
  }

  toasts.show("The last move was undone.")
}

fn warn_of_change() {
  toasts.show("The board has just changed, so that can't be done now.", kind: :warning)
}

pub fn start_over() { @saved.set(Saved {}) }
