// Keeps the calendar under the pointer as days are booked. A day off can change the height of
// nearly everything else, so the page is scrolled by as much as the calendar would have moved.
import browser
import ../board { Board }
import ../calendar { Day }
import ../standup
import ../team { Person }

// The room that the latest booking needed, in pixels. It's given up once something else is shown.
data Hold {
  shown: (Board, Person, standup.Screen),
  top: F64,           // How far down the window the calendar is.
  is_row_low: Bool,   // The row that was clicked is in the lower half of the window.
  scroll: F64 = 0.0,  // The page has to be long enough to scroll this far.
  shift: F64 = 0.0,   // What scrolling couldn't make up, as at the top of the page.
}

var hold: Hold? = none
live shown = (standup.board, standup.person, standup.screen)
pub live least_scroll = @hold?.scroll else 0.0
pub live is_row_low = @hold?.is_row_low else false

// The column that starts with the calendar. Beside the shortlist, it slides down its track.
pub view SteadyColumn(children: view()) {
  <aside id="track" style.top="{@hold?.shift else 0.0}px">
    <div id="steady" style.--held-top={if @hold is some(held) { "{held.top}px" } else { none }}>
      children()
    </div>
  </aside>
}

pub action toggle_day_off(person: Person, day: Day) {
  queue if running

  top = top_of("steady")

  // A column that's stuck to the window doesn't show how far the page has moved, but its track
  // does. So follow that, unless the column has already slid away from its start.
  followed = if top > top_of("track") { "steady" } else { "track" }
  is_low = top_of("row-{person.name}") > F64(Window.size().1) / 2.0

  // Nothing is painted between these steps.
  standup.play(:toggle_day_off(person, day))
  var held = Hold { shown: @shown, top, is_row_low: is_low }
  @hold = held
  await next_draw()

  held.scroll = window.scroll_y + top_of(followed) - top
  @hold = held
  await next_draw()

  window.scroll_to(top: held.scroll)
  held.shift = top - top_of(followed)
  @hold = held
}

fn top_of(id: Str) -> F64 {
  element = document.get_element_by_id(id) else panic("a day is booked only in the calendar")
  element.get_bounding_client_rect().top
}

task let_go_of_old_screen {
  run while @hold is some(held) and held.shown != @shown

  @hold = none
}

task let_go_at_new_width {
  run while @hold is not none

  (width, _) = Window.size()
  while Window.size().0 == width { await Window.wait_for(["resize"]) }
  @hold = none
}
