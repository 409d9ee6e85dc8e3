// The news of each move, in a corner where it won't take the next click.
import widgets/toasts
import ./last_booking

var is_booked_row_low = false

pub view NewsList() {
  <toasts.ToastList class="news" class.above={last_booking.is_showing and @is_booked_row_low}/>
}

// A day is being booked in a row that's this far down the window, and its neighbors may be next.
pub fn keep_clear_of(row_top: F64) { @is_booked_row_low = row_top > F64(Window.size().1) / 2.0 }
