import test_tabs { BrowserTab, css, open_tab }
import ../saves { read_save }
import ./acting { add_blocker, open_drawer }
import ./reading { desk, doing, news, ranking }

with test_tabs

test "credit follows a ticket's blockers as they're added and removed" {
  tab = open_tab("/")
  tab.click("#123, Blocked")
  add_blocker(tab, "110")
  expect ranking(tab)[..2] == ["#105 (5)", "#106 (5)"] and tab.value("Add a blocker") == ""
  tab.click("Remove #105")
  expect ranking(tab)[..4] == ["#105 (5)", "#106 (5)", "#110 (4)", "#107 (3)"]
  tab.click("Remove #110")
  expect ranking(tab).last() == "#123 (0)"
  expect tab.texts(css("[data-ticket='123'] .reviewer")) == ["Noor reviews on Wed 3 Mar"]
}

fn refusals(tab: BrowserTab, tile: Str, typed: [Text]) -> List<Text> {
  var said = List<Text>()
  tab.click(tile)
  for text in typed {
    add_blocker(tab, text)
    said.extend(tab.texts(css(".field-error")))
  }

  tab.click("Close")
  said
}

test "a blocker that's refused gets the first reason that applies, and changes nothing" {
  tab = open_tab("/")
  expect refusals(tab, "#106, Ready", ["soon", "199", "101", "106"]) == [
    "Type a ticket's number.",
    "There's no #199.",
    "#101 is already done.",
    "That would make a loop: #106 → #106.",
  ]
  expect refusals(tab, "#120, Blocked", ["105"]) == ["#120 already waits for #105."]
  expect refusals(tab, "#105, Ready", ["140"]) == ["That would make a loop: #105 → #140 → #105."]
  expect tab.is_disabled("Undo")

  expect refusals(tab, "#109, Days off", ["124", "124"]) == ["#109 already waits for #124."]
  expect refusals(tab, "#106, Ready", ["131"])
    == ["That would make a loop: #106 → #131 → #109 → #124 → #106."]
  for button in ["#109, Blocked", "Remove #124", "Close"] { tab.click(button) }
  expect refusals(tab, "#106, Ready", ["131"]).is_empty()
  expect news(tab) == "#106 now waits for #131." and tab.is_visible("#106, Blocked")
}

fn amaras_reviews(tab: BrowserTab) -> Text? {
  tab.attribute(css("[aria-label='Amara off on Thu 4 Mar']"), "data-tip")
}

test "blocking claimed work asks first, and puts it back in the same move" {
  tab = open_tab("/")
  open_drawer(tab, "Upgrade the card gateway")
  add_blocker(tab, "108")
  expect tab.is_visible("Mateo is on #102. Put it back to wait for #108?")
  tab.click("No")
  expect read_save(tab) is none and doing(tab)[3] == "#102, ends Thu 4"

  add_blocker(tab, "108")
  for button in ["Yes", "Close", "Shortlist"] { tab.click(button) }
  expect doing(tab)[3] == "Free" and tab.is_visible("#102, Blocked")
  expect amaras_reviews(tab) is none
  expect ranking(tab).has("#112 (2)") and ranking(tab)[1] == "#108 (6)"

  for button in ["Undo", "Mateo"] { tab.click(button) }
  expect desk(tab) == ["Mateo is on #102: Upgrade the card gateway", "Amara reviews on Thu 4 Mar."]
  expect amaras_reviews(tab) == "Reviews #102" and tab.is_disabled("Undo")
  open_drawer(tab, "Upgrade the card gateway")
  expect not tab.is_visible("Its blockers")
}

test "removing the blocker doesn't restore the claim" {
  tab = open_tab("/")
  open_drawer(tab, "Upgrade the card gateway")
  add_blocker(tab, "108")
  tab.click("Yes")
  expect tab.is_visible("Its blockers")
  tab.click("Remove #108")
  expect doing(tab)[3] == "Free"
}

test "a yes doesn't put back a claim that was made while the question was open" {
  (tab, other) = (open_tab("/"), open_tab("/"))
  open_drawer(tab, "Upgrade the card gateway")
  add_blocker(tab, "108")
  for button in ["Mateo", "Put it back", "Priya", "Claim #102"] { other.click(button) }
  tab.click("Yes")
  expect news(tab) == "The board has just changed, so that can't be done now."
  expect doing(tab)[0] == "#102, ends Fri 5"
}

test "a finished blocker can't be removed" {
  tab = open_tab("/")
  tab.click("#106, Ready")
  expect tab.texts(css(".related li"))[0] == "#101 Keep all prices in one table Done"
}

test "a double click on Remove removes one blocker" {
  tab = open_tab("/")
  tab.click("#126, Blocked")
  tab.double_click("Remove #106")
  expect tab.is_visible("Remove #108") and not tab.is_visible("Remove #106")
}

test "the keys do nothing in the blocker's field, or once its last Remove has gone" {
  tab = open_tab("/")
  tab.click("#123, Blocked")
  tab.click("Remove #105")
  for key in ["n", "3", "?", "ctrl+z"] { tab.press(key) }
  for key in ["n", "3", "?", "ctrl+z"] { tab.press_in("Add a blocker", key) }
  expect tab.texts(css("#today, #picks-title")) == ["Tuesday 2 March", "Priya's shortlist"]
  expect ranking(tab).has("#123 (0)") and tab.count(css(".help")) == 0
}
