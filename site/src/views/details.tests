import test_tabs { css, open_tab }
import ./reading { desk }

with test_tabs

test "a blocked ticket lists its own blockers and its parent's, which lead on to theirs" {
  tab = open_tab("/")
  tab.click("#122, Blocked")
  expect tab.texts(css(".details .facts")) == [
    "#122 · 3 days · Payments · Part of “Weekly boxes”",
    "Changes payments/gateway, platform/jobs",
  ]
  expect tab.texts(css(".related li")) == [
    "#102 Upgrade the card gateway Claimed Remove",
    "#105 Retry background jobs that fail Ready The epic's",
  ]
  expect tab.count(css(".candidate")) == 0

  tab.click("Go to #105")
  expect tab.texts(css(".related h3, .related .muted")) == [
    "It's the last blocker of", "#120", "#121", "#123",
    "It's one of several blockers of", "#122", "#140",
  ]
  tab.press("escape")
  expect tab.count(css(".details")) == 0
}

test "a ticket says who could start it, and only someone who is free can claim it" {
  tab = open_tab("/")
  tab.click("#109, Days off")
  expect tab.texts(css(".candidate > :last-child"))
    == ["Days off", "Claim", "Days off", "On #102", "Days off", "On #104"]
  tab.click("Claim for Kenji")
  tab.click("Close")
  expect desk(tab)
    == ["Kenji is on #109: Tag products with allergens", "Priya reviews on Thu 4 Mar."]
}

test "an open ticket follows a claim that's made in another tab" {
  (tab, other) = (open_tab("/"), open_tab("/"))
  tab.click("Retry background jobs that fail")
  expect tab.is_visible("Claim for Kenji")
  other.click("Claim #105")
  expect not tab.is_visible("Claim for Kenji")
  expect tab.texts(css(".outlook")) == ["Claimed Priya is on it."]
}
