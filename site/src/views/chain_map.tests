import test_tabs { BrowserTab, css, open_tab }

with test_tabs

fn is_solid(tab: BrowserTab, link: Str) -> Bool {
  tab.count(css("path.last[data-link='{link}']")) == 1
}

test "a line is solid only from a ticket's last blocker" {
  tab = open_tab("/")
  tab.click("Claim #106")
  tab.click("Chains")
  expect tab.count(css(".stop")) == 39
  expect is_solid(tab, "106-124") and is_solid(tab, "105-121")
  expect tab.count(css("path:not(.last)[data-link$='-126']")) == 2

  tab.click("Shortlist")
  tab.click("Finished early")
  tab.click("Chains")
  expect tab.count(css("path[data-link$='-126']")) == 1 and is_solid(tab, "108-126")
}

test "a line runs from the side of its blocker to the side of what it blocks" {
  tab = open_tab("/")
  tab.resize(1360, 1200)
  tab.click("Chains")
  from =
    tab.bounding_box(css(".stop", text: "#105 · 2 days · Ready Retry background jobs that fail"))
  to = tab.bounding_box(css(".stop", text: "#123 · 2 days · Blocked Remind people of a full cart"))
  line = tab.bounding_box(css("[data-link='105-123']"))
  gaps = [
    line.x - (from.x + from.width),
    line.y - (from.y + from.height / 2.0),
    line.x + line.width - to.x,
    line.y + line.height - (to.y + to.height / 2.0),
  ]
  expect gaps.all(gap => gap.abs() < 2.0)
}

fn on_their_own(tab: BrowserTab) -> Text {
  tab.texts(css(".alone .stop small")).map(text => Text(text.cut(' ').0)).join(" ")
}

test "tickets with no links are set apart from the chains" {
  tab = open_tab("/")
  tab.click("Chains")
  expect on_their_own(tab) == "#114 #115 #116 #117 #119"
  expect tab.texts(css(".alone h3")) == ["On their own"]

  heading = tab.bounding_box(css(".alone h3"))
  expect tab.bounding_boxes(css(".chain .stop")).all(box => box.y + box.height < heading.y)
  expect tab.bounding_boxes(css(".alone .stop")).all(box => box.y > heading.y)
}
