// Keeps the calendar under the pointer as days are booked. A day off can change the height of
// nearly everything else, so the page is scrolled by as much as the calendar would have moved.
import browser
import ./last_booking
import ./parts { top_of }

// What the latest booking needed, in pixels.
data Hold {
  top: F64 = 0.0,     // How far down the window the calendar is.
  scroll: F64 = 0.0,  // The page has to be long enough to scroll this far.
  shift: F64 = 0.0,   // What scrolling couldn't make up, as at the top of the page.
}

var latest = Hold {}
live hold = if last_booking.is_showing { some(@latest) } else { none }

// The whole page, which stays long enough for the calendar to be scrolled back to its place.
pub view SteadyPage(children: view(), ...div) {
  <div style.min-height="calc(100lvh + {@hold?.scroll else 0.0}px)" ...>children()</div>
}

// The column that starts with the calendar. Beside the shortlist, it slides down its track.
pub view SteadyColumn(children: view()) {
  <aside id="track" style.top="{@hold?.shift else 0.0}px">
    <div id="steady" style.--held-top={if @hold is some(held) { "{held.top}px" } else { none }}>
      children()
    </div>
  </aside>
}

// How far down the window the calendar is, and the id of the element that shows if it has moved.
pub type Place { top: F64, followed: Text }

pub fn calendar_place() -> Place {
  top = top_of("steady")

  // A column that's stuck to the window doesn't show how far the page has moved, but its track
  // does. So follow that, unless the column has already slid away from its start.
  Place { top, followed: if top > top_of("track") { "steady" } else { "track" } }
}

// Puts the calendar back where it was before a booking. Each step measures what the one before it
// drew, and nothing is painted between them.
pub fn return_to(place: Place) {
  // Give up the room that an earlier booking took, to see how far this one moves the calendar.
  @latest = Hold { top: place.top }
  await next_draw()

  // Lengthen the page first, since the browser won't scroll past its end.
  @latest.scroll = window.scroll_y + top_of(place.followed) - place.top
  await next_draw()

  // Scroll, and shift the column by whatever is left over.
  window.scroll_to(top: @latest.scroll)
  @latest.shift = place.top - top_of(place.followed)
}
