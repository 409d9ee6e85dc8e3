import random
import test_tabs { BoundingBox, BrowserTab, css, open_tab }
import ./reading { desk, doing, row, shortlisted }

with test_tabs

fn cell_with(tab: BrowserTab, mark: Str) -> Text? {
  tab.attribute(css(".cell{mark}"), "aria-label")
}

test "the calendar shows work, days off and reviews on their days" {
  tab = open_tab("/")
  expect tab.texts(css(".date")).join(", ")
    == "Tue 2, Wed 3, Thu 4, Fri 5, Mon 8, Tue 9, Wed 10, Thu 11, Fri 12, Mon 15"
  expect row(tab, "noor") == "103 103 off off off off . . . ."
  expect row(tab, "mateo") == "102 102 102 . . . off off . ."
  expect cell_with(tab, "[data-tip='Reviews #102']") == "Amara off on Thu 4 Mar"
  expect cell_with(tab, "[data-tip='Reviews #103']") == "Priya off on Wed 3 Mar"
  expect tab.count(css(".cell .promised")) == 3
}

test "the best pick is sketched in, or else the one that's pointed at" {
  tab = open_tab("/")
  expect row(tab, "priya") == "105 105 . . off off . . . ."
  expect cell_with(tab, ":has(.would-review)") == "Noor off on Wed 3 Mar"
  tab.hover("Claim #106")
  expect row(tab, "priya") == "106 106 106 . off off . . . ."
  expect cell_with(tab, ":has(.would-review)") == "Mateo off on Thu 4 Mar"
  tab.click("Claim #106")
  expect tab.count(css(".would-work, .would-review")) == 0
}

test "a reviewer's day off changes the suggestion, and then removes the ticket" {
  tab = open_tab("/")
  tab.click("Noor off on Wed 3 Mar")
  expect tab.texts(css("[data-ticket='105'] .reviewer")) == ["Jonas reviews on Wed 3 Mar"]
  tab.click("Jonas off on Wed 3 Mar")
  expect shortlisted(tab) == "#106 #107 #110 #108 #116 #117"
}

test "canceling a reviewer's day off brings a ticket back" {
  tab = open_tab("/")
  tab.click("Noor off on Thu 4 Mar")
  expect shortlisted(tab) == "#105 #109 #106 #107 #110 #108 #116 #117 #119"
}

test "a day off pushes work back, and the page says if that leaves it without a reviewer" {
  tab = open_tab("/")
  tab.click("Claim #119")
  tab.click("Priya off on Wed 3 Mar")
  expect row(tab, "priya") == "119 off 119 . off off . . . ."
  expect desk(tab)[1] == "Nobody can review it on Thu 4 Mar, so it will wait."
  expect doing(tab)[0] == "#119, no reviewer"
}

test "the calendar and the next day off move on with the standups" {
  tab = open_tab("/")
  tab.click("Amara")
  for _ in 0..2 { tab.click("Next standup") }
  expect tab.texts(css(".date"))[..3] == ["Thu 4", "Fri 5", "Mon 8"]
  expect row(tab, "amara") == "106 106 106 . . . off off . ."
  expect desk(tab)[1] == "Knows Payments and Accounts. Next day off: Fri 12 Mar."
}

test "a ticket that was claimed from the keyboard and put back isn't still sketched in" {
  tab = open_tab("/")
  tab.press_in("Claim #108", "enter")
  tab.press_in("Put it back", "enter")
  expect row(tab, "priya") == "105 105 . . off off . . . ."
}

test "whatever keys are pressed, the sketch is of the card that has the focus, or else the best" {
  set_time_limit(120s)
  var rng = random.new(each(1..=3))
  keys = ["1", "2", "3", "n", "ctrl+z", "ctrl+z", "enter"]
  tab = open_tab("/")
  for _ in 0..30 {
    claimable = tab.texts(css(".pick:has(.plan button:enabled) .id"))
    if not claimable.is_empty() and rng.below(3) == 0 {
      tab.focus("Claim {claimable[rng.below(claimable.size)]}")
    }

    tab.press(keys[rng.below(keys.size)])
    focused = tab.texts(css(".pick:has(:focus) .id"))
    best = tab.texts(css(".pick.best:has(.plan button:enabled) .id"))
    sketched =
      tab.texts(css(".legend li:has(.swatch)")).map(text => Text(text.cut_last(' ').1 else ""))
    expect sketched == if best.is_empty() or focused.is_empty() { best } else { focused }
  }
}

test "a day with both work and a review shows the ticket's number and the mark" {
  tab = open_tab("/")
  tab.click("Claim #106")
  day = "[aria-label='Priya off on Wed 3 Mar']"
  number = tab.bounding_box(css("{day} .id", text: "106"))
  expect number.width > 12.0 and not number.overlaps(tab.bounding_box(css("{day} .review")))
}

// Each number and mark has room to be read, lies within one day, and is clear of all the others.
fn expect_readable(tab: BrowserTab) {
  days = tab.bounding_boxes(css(".cell"))
  signs = tab.bounding_boxes(css(".cell > *"))
  expect signs.size == tab.count(css(".cell > *"))
  for sign in signs {
    expect sign.width >= 12.0 and sign.height >= 10.0
    expect days.any(day => is_within(sign, day))
    expect signs.count(other => other.overlaps(sign)) == 1
  }
}

fn is_within(inner: BoundingBox, outer: BoundingBox) -> Bool {
  outer.x <= inner.x
    and outer.y <= inner.y
    and inner.x + inner.width <= outer.x + outer.width
    and inner.y + inner.height <= outer.y + outer.height
}

test "every number and mark in the calendar can be read, whether it's claimed or sketched" {
  set_time_limit(120s)
  tab = open_tab("/")
  tab.resize(each(360, 820, 1280), 800)
  for id in tab.texts(css(".pick .id")) {
    tab.focus("Claim {id}")
    expect_readable(tab)
  }

  tab.click("Claim #106")
  expect_readable(tab)
}
