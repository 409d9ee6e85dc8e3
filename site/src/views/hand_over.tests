import test_tabs { BrowserTab, css, open_tab }
import ./acting { add_blocker, open_drawer }
import ./reading { desk, doing, news, row }

with test_tabs

const gateway = "Upgrade the card gateway"

fn colleagues(tab: BrowserTab) -> List<Text> { tab.texts(css(".colleague > :not(.face)")) }

// Leaves the drawer, and reads that person's current work.
fn desk_of(tab: BrowserTab, name: Str) -> List<Text> {
  if tab.is_visible("Close") { tab.click("Close") }
  for button in ["Shortlist", name] { tab.click(button) }
  desk(tab)
}

test "a colleague takes over what's left, which outlasts a reload and is undone in one move" {
  tab = open_tab("/")
  tab.click("Mateo")
  expect tab.is_visible("#112, Days off")
  tab.click("Priya")
  open_drawer(tab, gateway)
  expect colleagues(tab)[..2] == ["Priya Would end on Thu 4 Mar.", "Hand to Priya"]
  tab.click("Hand to Priya")
  expect news(tab) == "Mateo handed #102 to Priya, and it ends on Thu 4 Mar."

  if each(false, true) {
    tab.reload()
    open_drawer(tab, gateway)
  }

  expect tab.texts(css(".outlook, .estimate h3")) == ["Estimate: 4 days", "Claimed Priya is on it."]
  expect desk_of(tab, "Priya") == ["Priya is on #102: {gateway}", "Amara reviews on Thu 4 Mar."]
  expect desk_of(tab, "Mateo")[0] == "Mateo is free"
  expect tab.attribute("#112, Code in use", "data-tip")
    == "Stop charging twice on a slow line. Priya is changing payments/gateway."
  expect tab.texts(css(".areas .in-use.person-priya")) == ["gateway Priya"]

  tab.click("Undo")
  expect desk(tab)[0] == "Mateo is on #102: {gateway}" and doing(tab)[0] == "Free"
}

test "the holder's colleagues are listed in order, and only those who are free and in get a button" {
  tab = open_tab("/")
  open_drawer(tab, gateway)
  expect colleagues(tab) == [
    "Priya Would end on Thu 4 Mar.", "Hand to Priya",
    "Kenji Would end on Thu 4 Mar.", "Hand to Kenji",
    "Amara Would end on Fri 5 Mar.", "Hand to Amara",
    "Noor", "On #103",
    "Jonas", "On #104",
  ]
  expect tab.count(css(".colleague button")) == 3

  for button in ["Close", "Shortlist", "Kenji off on Tue 2 Mar", "Noor off on Tue 2 Mar"] {
    tab.click(button)
  }

  open_drawer(tab, gateway)
  expect tab.texts(css(".colleague > :last-child"))
    == ["Hand to Priya", "Off today", "Hand to Amara", "Off today", "On #104"]
  expect tab.count(css(".colleague button")) == 2 and tab.is_visible("Hand it over")
}

test "a ticket that's unclaimed or done can't be handed over" {
  tab = open_tab("/")
  open_drawer(tab, each("Retry background jobs that fail", "Keep all prices in one table"))
  expect tab.count(css(".details")) == 1 and not tab.is_visible("Hand it over")
}

test "work that's handed over skips a day off, and needn't be in a familiar area" {
  tab = open_tab("/")
  open_drawer(tab, "Rebuild the search index nightly")
  tab.click("Hand to Amara")
  expect desk_of(tab, "Amara")[1] == "Priya reviews on Thu 4 Mar."
  expect row(tab, "amara") == "103 off 103 . . . . . off off"
  expect row(tab, "noor") == ". . off off off off . . . ."

  for _ in 0..2 { tab.click("Next standup") }
  expect doing(tab)[2] == "#103, ends today"
  tab.click("Next standup")
  expect news(tab).starts_with("It's Friday. ") and doing(tab)[2] == "Free"
  open_drawer(tab, "Rebuild the search index nightly")
  expect tab.texts(css(".outlook")) == ["Done Finished and reviewed."]
}

test "the holder needn't be in, and nobody else's work changes" {
  tab = open_tab("/")
  others = [desk_of(tab, "Noor"), desk_of(tab, "Jonas")]
  for day in ["Tue 2", "Wed 3"] { tab.click("Mateo off on {day} Mar") }
  expect desk_of(tab, "Mateo")[1] == "Amara reviews on Mon 8 Mar."
  open_drawer(tab, gateway)
  tab.click("Hand to Kenji")
  expect desk_of(tab, "Kenji") == ["Kenji is on #102: {gateway}", "Amara reviews on Thu 4 Mar."]
  expect [desk_of(tab, "Noor"), desk_of(tab, "Jonas")] == others
}

test "days that have been worked aren't done again, unless the ticket is put back" {
  tab = open_tab("/")
  tab.click("Next standup")
  open_drawer(tab, "Hold a slot during checkout")
  tab.click("Hand to Priya")
  expect desk_of(tab, "Priya")[1] == "Kenji reviews on Thu 4 Mar."
  tab.click("Put it back")
  open_drawer(tab, "Hold a slot during checkout")
  expect tab.texts(css(".estimate h3")) == ["Estimate: 4 days"]
  expect tab.is_visible("Who could start it today") and not tab.is_visible("Hand it over")
}

test "the promised review goes with the ticket, and the chosen person doesn't change" {
  tab = open_tab("/")
  for button in ["Claim #106", "Jonas", "Finished early"] { tab.click(button) }
  open_drawer(tab, "Price loose produce by weight")
  tab.click("Hand to Jonas")
  expect news(tab) == "Priya handed #106 to Jonas, and it ends on Thu 4 Mar."
  for button in ["Close", "Shortlist"] { tab.click(button) }
  expect desk(tab)
    == ["Jonas is on #106: Price loose produce by weight", "Mateo reviews on Thu 4 Mar."]
  expect doing(tab)[0] == "Free"

  open_drawer(tab, "Price loose produce by weight")
  tab.click("Hand to Kenji")
  expect tab.texts(css(".member[aria-pressed='true'] > strong")) == ["Jonas"]
}

test "an estimate that grows after a handover goes back with the ticket" {
  tab = open_tab("/")
  open_drawer(tab, gateway)
  for button in ["Hand to Priya", "A day more", "A day more"] { tab.click(button) }
  expect news(tab) == "#102 now takes 6 days, and ends on Wed 10 Mar."
  expect tab.texts(css(".colleague p"))[..3] == [
    "Kenji Would end on Wed 10 Mar.",
    "Amara Would end on Tue 9 Mar.",
    "Mateo Would end on Mon 8 Mar.",
  ]

  add_blocker(tab, "108")
  expect tab.is_visible("Priya is on #102. Put it back to wait for #108?")
  for button in ["No", "Hand to Mateo"] { tab.click(button) }
  expect tab.texts(css(".estimate h3")) == ["Estimate: 6 days"]
  expect desk_of(tab, "Mateo") == ["Mateo is on #102: {gateway}", "Amara reviews on Mon 8 Mar."]
}

// Kenji's button then takes the place of Priya's.
test "a double click hands a ticket over once" {
  tab = open_tab("/")
  open_drawer(tab, gateway)
  tab.double_click("Hand to Priya")
  expect tab.texts(css(".outlook")) == ["Claimed Priya is on it."]
}

test "a double click on Claim doesn't go on to hand the ticket over" {
  name = each("Priya", "Kenji", "Amara")
  tab = open_tab("/")
  tab.click("#110, Ready")
  tab.double_click("Claim for {name}")
  expect tab.texts(css(".outlook")) == ["Claimed {name} is on it."]
}

test "the focus stays in the drawer after a handover, where more keys do nothing" {
  tab = open_tab("/")
  open_drawer(tab, gateway)
  tab.press_in("Hand to Priya", "enter")
  expect tab.is_focused(css(".hand-over"))
  for key in ["enter", "n", "ctrl+z"] { tab.press(key) }
  expect tab.texts(css("#today, .outlook")) == ["Tuesday 2 March", "Claimed Priya is on it."]
}
