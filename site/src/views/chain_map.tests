import test_tabs { BrowserTab, css, open_tab }
import ../moves { Move }
import ../saves { open_with, save_of }
import ./acting { add_blocker }

with test_tabs

fn is_solid(tab: BrowserTab, link: Str) -> Bool {
  tab.count(css("path.last[data-link='{link}']")) == 1
}

test "a line is solid only from a ticket's last blocker" {
  tab = open_tab("/")
  tab.click("Claim #106")
  tab.click("Chains")
  expect tab.count(css(".stop")) == 39
  expect is_solid(tab, "106-124") and is_solid(tab, "105-121")
  expect tab.count(css("path:not(.last)[data-link$='-126']")) == 2

  tab.click("Shortlist")
  tab.click("Finished early")
  tab.click("Chains")
  expect tab.count(css("path[data-link$='-126']")) == 1 and is_solid(tab, "108-126")
}

test "a line runs from the side of its blocker to the side of what it blocks" {
  tab = open_tab("/")
  tab.resize(1360, 1200)
  tab.click("Chains")
  from =
    tab.bounding_box(css(".stop", text: "#105 · 2 days · Ready Retry background jobs that fail"))
  to = tab.bounding_box(css(".stop", text: "#123 · 2 days · Blocked Remind people of a full cart"))
  line = tab.bounding_box(css("[data-link='105-123']"))
  gaps = [
    line.x - (from.x + from.width),
    line.y - (from.y + from.height / 2.0),
    line.x + line.width - to.x,
    line.y + line.height - (to.y + to.height / 2.0),
  ]
  expect gaps.all(gap => gap.abs() < 2.0)
}

fn on_their_own(tab: BrowserTab) -> Text {
  tab.texts(css(".alone .stop small")).map(text => Text(text.cut(' ').0)).join(" ")
}

test "tickets with no links are set apart from the chains" {
  tab = open_tab("/")
  tab.click("Chains")
  expect on_their_own(tab) == "#114 #115 #116 #117 #119"
  expect tab.texts(css(".alone h3")) == ["On their own"]

  heading = tab.bounding_box(css(".alone h3"))
  expect tab.bounding_boxes(css(".chain .stop")).all(box => box.y + box.height < heading.y)
  expect tab.bounding_boxes(css(".alone .stop")).all(box => box.y > heading.y)
}

test "the lines, and which tickets are on their own, follow the blockers as they change" {
  tab = open_tab("/")
  tab.click("Chains")
  tab.click(css(".stop", showing: "#119"))
  add_blocker(tab, "116")
  expect on_their_own(tab) == "#114 #115 #117" and is_solid(tab, "116-119")
  add_blocker(tab, "117")
  expect on_their_own(tab) == "#114 #115"
  expect tab.count(css("path:not(.last)[data-link$='-119']")) == 2
  tab.click("Remove #116")
  expect on_their_own(tab) == "#114 #115 #116" and is_solid(tab, "117-119")
}

// #119 waits for #114 by way of #115 and #116, which are in the same row, and directly too.
test "a line that skips columns passes between the rows, and not behind their tickets" {
  tab = open_with(save_of([
    :add_blocker(115, 114), :add_blocker(116, 115), :add_blocker(119, 116), :add_blocker(119, 114),
  ]))
  tab.click("Chains")
  passed = tab.bounding_box(css(".stop", showing: "#115"))
  to = tab.bounding_box(css(".stop", showing: "#119"))
  line = tab.bounding_box(css("[data-link='114-119']"))
  expect line.x < passed.x and (line.x + line.width - to.x).abs() < 2.0
  expect passed.y == to.y and line.y + line.height > passed.y + passed.height
}

test "Chains opens with 100 tickets, whose links make a billion paths" {
  set_time_limit(120s)
  var played = List.filled(60, Move.add_ticket("New", 1, [:cart], none))
  for id in 143..=200 {
    first = id - 2 - (id - 141) % 2
    played.extend([:add_blocker(id, first), :add_blocker(id, first + 1)])
  }

  tab = open_with(save_of(played))
  tab.click("Chains")
  expect tab.count(css(".stop")) == 99 and tab.count(css("[data-link$='-200']")) == 2
}
