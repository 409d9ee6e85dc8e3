import test_tabs { css, open_tab }
import ./acting { open_drawer }
import ./reading { desk, doing, news, ranking, row }

with test_tabs

test "late work skips its holder's days off, and the news says when its review moves" {
  tab = open_tab("/")
  tab.click("Jonas")
  tab.click("Needs another day")
  expect news(tab)
    == "#104 now takes 5 days, and ends on Mon 8 Mar. Nobody can review #104, so it will wait."
  tab.click("Needs another day")
  expect news(tab) == "#104 now takes 6 days, and ends on Tue 9 Mar. Kenji now reviews #104."
  expect doing(tab)[5] == "#104, ends Tue 9"

  for button in ["Priya", "Claim #106", "Needs another day"] { tab.click(button) }
  expect desk(tab)[1] == "Mateo reviews on Fri 5 Mar."
  expect news(tab) == "#106 now takes 4 days, and ends on Fri 5 Mar."
  tab.click("Needs another day")
  expect desk(tab)[1] == "Kenji reviews on Wed 10 Mar."

  tab.click("Put it back")
  tab.click("#106, Days off")
  expect tab.texts(css(".details .facts"))[0] == "#106 · 5 days · Checkout"
  tab.click("Close")
  tab.click("Amara off on Thu 4 Mar")
  expect news(tab) == "Amara is off on Thu 4 Mar. Nobody can review #102, so it will wait."
}

test "work that runs past the calendar's end still skips days off, and its review isn't marked" {
  tab = open_tab("/")
  tab.click("Mateo")
  var said = List<Text>()
  for _ in 0..12 {
    tab.click("Needs another day")
    said.push(news(tab))
  }

  expect said[3..6] == [
    "#102 now takes 8 days, and ends on Fri 12 Mar. Nobody can review #102, so it will wait.",
    "#102 now takes 9 days, and ends on Mon 15 Mar.",
    "#102 now takes 10 days, and ends on Tue 16 Mar. Amara now reviews #102.",
  ]

  // Mateo is off on Wed 24.
  expect said[10..] == [
    "#102 now takes 15 days, and ends on Tue 23 Mar.",
    "#102 now takes 16 days, and ends on Thu 25 Mar.",
  ]
  expect row(tab, "mateo") == "102 102 102 102 102 102 off off 102 102"
  expect tab.count(css(".cell .review")) == 2
  expect [103, 104].all(id => tab.count(css(".cell[data-tip='Reviews #{id}'] .review")) == 1)
}

test "a shortlist follows its tickets' estimates, and those of what they release" {
  tab = open_tab("/")
  tab.click("#109, Days off")
  tab.click("A day less")
  tab.click("Close")
  expect tab.texts(css(".tile.is-away")) == ["111", "118"]
  expect ranking(tab)[..3] == ["#105 (7)", "#109 (6)", "#106 (5)"]
  expect tab.texts(css("[data-ticket='109'] .reviewer")) == ["Noor reviews on Wed 3 Mar"]

  tab.click("#131, Blocked")
  for _ in 0..2 { tab.click("A day more") }
  tab.click("Close")
  expect ranking(tab)[..2] == ["#109 (8)", "#105 (7)"]
}

test "claimed work keeps its last day of work, and can't be changed once it's finished" {
  tab = open_tab("/")
  open_drawer(tab, "Rebuild the search index nightly")
  tab.click("A day less")
  expect doing(tab)[4] == "#103, ends today"
  expect tab.is_disabled("A day less") and tab.is_enabled("A day more")
  for button in ["Close", "Noor", "Shortlist"] { tab.click(button) }
  expect desk(tab)[1] == "Priya reviews on Tue 2 Mar."

  tab.click("Next standup")
  open_drawer(tab, "Rebuild the search index nightly")
  expect tab.texts(css(".outlook")) == ["Done Finished and reviewed."]
  expect tab.count(css(".details article :is(button, input)")) == 1 and tab.is_visible("Close")
}

test "the buttons stop at 1 day and at 20" {
  set_time_limit(120s)
  tab = open_tab("/")
  tab.click("#110, Ready")
  expect tab.is_disabled("A day less")
  tab.click("Claim for Priya")
  for _ in 0..19 { tab.click("A day more") }
  expect tab.texts(css(".estimate h3")) == ["Estimate: 20 days"]
  expect tab.is_disabled("A day more") and tab.is_enabled("A day less")
  tab.click("Close")
  expect tab.is_disabled("Needs another day")
  tab.click("Undo")
  expect tab.is_enabled("Needs another day")
}
