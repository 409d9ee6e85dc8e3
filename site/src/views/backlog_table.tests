import test_tabs { BrowserTab, css, open_tab }
import ../sample

with test_tabs

fn numbers(tab: BrowserTab) -> List<Text> { tab.texts(css("tbody td:first-child")) }

test "the table has each ticket's figures, and follows the chosen person" {
  tab = open_tab("/")
  tab.click("Backlog")
  tab.type(css("input[type=search]"), "forgive")
  expect tab.texts(css("tbody td")) == [
    "113",
    "Forgive typos in search",
    "Search",
    "2",
    "0",
    "Code in use",
    "Noor is changing search/index.",
  ]
  tab.click("Noor")
  expect tab.texts(css("tbody td"))[5..] == ["Ready", "Priya can review it on Wed 3 Mar."]

  // Once #103 is finished, #113 is the last blocker of #136.
  for _ in 0..2 { tab.click("Next standup") }
  expect tab.texts(css("tbody td"))[4] == "2"

  tab.type(css("input[type=search]"), "passkey")
  expect tab.texts(css("tbody td"))[..5] == ["111", "Sign in with a passkey", "Accounts", "5", "1"]
}

test "a filter and a sort stay when someone else is chosen" {
  tab = open_tab("/")
  for button in ["Backlog", "Filter by Status", "Ready"] { tab.click(button) }
  tab.press("escape")
  expect numbers(tab).join(" ") == "105 106 107 108 110 116 117 119"
  tab.click("Days released")
  expect numbers(tab).join(" ") == "116 117 119 108 110 107 106 105"
  tab.click("Amara")
  expect numbers(tab).join(" ") == "116 117 110"
}

test "a row opens its ticket" {
  tab = open_tab("/")
  tab.click("Backlog")
  tab.click("Keep all prices in one table")
  expect tab.texts(css(".outlook")) == ["Done Finished and reviewed."]
}

test "searching for #105 finds that ticket, and those that wait for it" {
  tab = open_tab("/")
  tab.click("Backlog")
  tab.type(css("input[type=search]"), "#105")
  expect numbers(tab) == ["105", "120", "121", "122", "123", "140"]
}

test "every ticket can be found by its number, however that's written" {
  set_time_limit(120s)
  prefix = each("#", "")
  tab = open_tab("/")
  tab.click("Backlog")
  for ticket in sample.tickets {
    tab.type(css("input[type=search]"), "{prefix}{ticket.id}")
    expect numbers(tab).has("{ticket.id}")
  }
}
