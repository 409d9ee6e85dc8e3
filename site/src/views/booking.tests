// Days are booked as a person books them: by aiming at the screen, and clicking whatever is there.
import random
import test_tabs { BoundingBox, BrowserTab, css, open_tab, wait }
import ../calendar { days_in_view }
import ../moves { Move }
import ../saves { save_of, write_save }
import ../team { Person }
import ./reading { desk, news, row }

with test_tabs

fn cells(tab: BrowserTab) -> List<BoundingBox> { tab.bounding_boxes(css(".cell")) }

fn click_at(tab: BrowserTab, place: BoundingBox) {
  page = tab.bounding_box(css("html"))
  (x, y) = (place.x + place.width / 2.0, place.y + place.height / 2.0)
  tab.point_at(css("html"), x - page.x, y - page.y)
  tab.pointer_down()
  tab.pointer_up()
}

// The browser rounds what it lays out to a small part of a pixel.
fn expect_unmoved(tab: BrowserTab, before: [BoundingBox]) {
  for i, now in cells(tab) {
    was = before[i]
    drift = [now.x - was.x, now.y - was.y, now.width - was.width, now.height - was.height]
    expect drift.all(pixels => pixels.abs() < 0.1)
  }
}

// Scrolls as near as the page allows to having the first row this far down the window.
fn scroll_calendar_to(tab: BrowserTab, y: F64) {
  tab.scroll_by(css("html"), 0.0, cells(tab)[0].y - y)
  wait(1s)
}

test "someone who's ill for two days is booked off with two clicks along their row" {
  set_time_limit(120s)
  (width, height) = each((1400, 900), (1920, 950), (1366, 768), (390, 800))
  tab = open_tab("/")
  tab.resize(width, height)
  for id in 105..=108 {
    tab.press_in("Claim #{id}", "enter")
    tab.press_in("Finished early", "enter")
  }

  tab.click("Mateo")
  wait(6s)
  if width == 390 { scroll_calendar_to(tab, 300.0) }
  before = cells(tab)
  days = ["Tue 2", "Wed 3"].map(day => tab.bounding_box("Mateo off on {day} Mar"))
  for (mateo, review) in [
    ("off off 102 102 102 . off off . .", "Amara reviews on Mon 8 Mar."),
    ("102 102 102 . . . off off . .", "Amara reviews on Thu 4 Mar."),
  ] {
    for day in days {
      click_at(tab, day)
      wait(1s)
      expect_unmoved(tab, before)
    }

    expect row(tab, "mateo") == mateo and desk(tab)[1] == review
    expect row(tab, "amara") == ". off . . . . . . off off"
  }
}

fn is_clear_of_news(tab: BrowserTab, target: Str) -> Bool {
  toasts = tab.bounding_boxes(css(".toast"))
  tab.bounding_boxes(target).all(box => not toasts.any(toast => toast.overlaps(box)))
}

test "a week off is booked along the bottom row of a laptop's screen" {
  (width, height) = each((1366, 768), (1280, 800))
  tab = open_tab("/")
  tab.resize(width, height)
  for day in tab.bounding_boxes(css(".cell.person-jonas"))[4..9] {
    click_at(tab, day)
    wait(1s)
  }

  expect row(tab, "jonas") == "104 104 104 off off off off off off ."
  expect news(tab) == "Jonas is off on Fri 12 Mar."
  expect is_clear_of_news(tab, css("#steady, .plan button"))
}

// The last can't be read, so its warning goes with the first booking.
fn varied_saves() -> List<Text> {
  finished = [105, 106, 107, 108].flat_map(id => [Move.pick_up(:priya, id), :finish(:priya)])
  [
    save_of([]),
    save_of(finished),
    save_of(finished + [:end_day, :pick_up(:kenji, 110), :end_day, :end_day]),
    save_of(Person.all.map(person => Move.toggle_day_off(person, 1))),
    save_of(List.filled(60, Move.add_ticket("New", 1, [:cart], none))),
    "damaged",
  ]
}

// Leaves as much news showing as there can be at once.
fn fill_news(tab: BrowserTab) {
  for _ in 0..2 {
    for button in ["Claim #106", "Put it back"] { tab.press_in(button, "enter") }
  }
}

test "wherever the calendar is beside the shortlist, the news is clear of it and of each Claim" {
  set_time_limit(120s)
  tab = open_tab("/")
  fill_news(tab)
  (width, height) = each((1090, 560), (1250, 650), (1366, 768), (1920, 950), (2560, 1440))
  tab.resize(width, height)
  for _ in 0..4 {
    expect tab.count(css(".toast")) == 3 and is_clear_of_news(tab, css("#steady, .plan button"))
    tab.scroll_by(css("html"), 0.0, 400.0)
  }

  tab.press_in("Retry background jobs that fail", "enter")
  wait(500ms)
  expect is_clear_of_news(tab, css(".candidate button"))
}

test "in any window, a row can be clicked from end to end, wherever it is on the screen" {
  set_time_limit(120s)
  (width, height) = each((390, 800), (800, 390), (820, 1180), (1100, 560))
  tab = open_tab("/")
  tab.resize(width, height)
  tab.set_frame_rate(10)
  for share in [0.0, 0.45, 0.55, 1.0] {
    write_save(tab, save_of([]))
    scroll_calendar_to(tab, share * F64(height - 40))
    for day in tab.bounding_boxes(css(".cell.person-priya")) { click_at(tab, day) }
    expect row(tab, "priya") == "off off off off . . off off off off"
    tab.reload()
  }
}

test "on a phone, the news of a low day goes to the top, and the next move's to the bottom" {
  day = "Kenji off on Wed 3 Mar"
  tab = open_tab("/")
  tab.resize(390, 800)
  tab.scroll_by(css("html"), 0.0, tab.bounding_box(day).y - 600.0)
  wait(1s)
  before = cells(tab)
  tab.press_in(day, "enter")
  wait(1s)
  expect row(tab, "kenji") == ". off . off off . . . . ." and tab.is_focused(day)
  expect_unmoved(tab, before)
  expect tab.bounding_box(css(".toast", showing: "Kenji is off on Wed 3 Mar.")).y < 100.0

  tab.press("n")
  wait(1s)
  expect tab.bounding_box(css(".toast", showing: "It's Wednesday.")).y > 600.0
}

// Which days are booked off, in the order of `cells`.
fn booked(tab: BrowserTab) -> List<Bool> { tab.texts(css(".cell")).map(text => text == "off") }

test "a click changes just its own day and moves none, whatever the window, board and scroll" {
  set_time_limit(240s)
  (width, height) =
    each((360, 640), (820, 1180), (1000, 2200), (1100, 560), (1366, 768), (1920, 1200))
  var rng = random.new(width)
  tab = open_tab("/")
  tab.resize(width, height)
  tab.set_frame_rate(10)
  for save in varied_saves() {
    for y in [rng.float() * F64(height - 240), 100.0, -80.0] {
      chosen = rng.below(Person.all.size)
      write_save(tab, save)
      tab.press("{chosen + 1}")
      wait(1s)
      scroll_calendar_to(tab, y)
      before = cells(tab)

      // The chosen person's first day changes the most, since it empties or fills their shortlist.
      first = chosen * days_in_view
      for aim in [first, rng.below(before.size), first] {
        if not (0.0 <= before[aim].y <= F64(height) - before[aim].height) { continue }
        var expected = booked(tab)
        expected[aim] = not expected[aim]
        click_at(tab, before[aim])
        wait(1s)
        expect_unmoved(tab, before)
        expect booked(tab) == expected
        calendar = tab.bounding_box(css("#steady"))
        expect tab.bounding_boxes(css(".sieve, .desk, .pick")).all(it => not it.overlaps(calendar))
      }
    }
  }
}

// In so tall a window the page can't scroll, so the emptied shortlist leaves a gap.
test "the room that a booking leaves is given up at the next move, person or width" {
  tab = open_tab("/")
  tab.resize(1000, 3000)
  tab.click("Priya off on Tue 2 Mar")
  expect gap_above_calendar(tab) > 500.0
  match each("n", "2", "resize") {
    "resize" => tab.resize(900, 3000)
    key => tab.press(key)
  }

  wait(1s)
  expect gap_above_calendar(tab) < 20.0
}

fn gap_above_calendar(tab: BrowserTab) -> F64 {
  list = tab.bounding_box(css("[aria-labelledby='picks-title']"))
  tab.bounding_box(css("#steady")).y - (list.y + list.height)
}
