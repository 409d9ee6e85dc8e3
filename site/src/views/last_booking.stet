// Whether the page still shows what it did just after a day was last booked or canceled. What's
// rearranged for that click stays only so long: until the next move, person, screen or width.
import ../board { Board }
import ../standup
import ../team { Person }

var shown_then: (Board, Person, standup.Screen)? = none
live shown = (standup.board, standup.person, standup.screen)
pub live is_showing = @shown_then is not none

pub fn remember() { @shown_then = @shown }

task forget_when_more_changes {
  run while @shown_then is some(then) and then != @shown

  @shown_then = none
}

task forget_at_new_width {
  run while @is_showing

  (width, _) = Window.size()
  while Window.size().0 == width { await Window.wait_for(["resize"]) }
  @shown_then = none
}
