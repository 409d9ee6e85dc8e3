import test_tabs { BrowserTab, css, open_tab }
import ./reading { desk, doing, shortlisted }

with test_tabs

test "a claimed ticket keeps the reviewer that its card suggested" {
  tab = open_tab("/")
  expect desk(tab) == ["Priya is free", "Knows Checkout and Search. Next day off: Mon 8 Mar."]
  tab.click("Claim #106")
  expect desk(tab)
    == ["Priya is on #106: Price loose produce by weight", "Mateo reviews on Thu 4 Mar."]
}

test "finishing a ticket releases just what its card promised" {
  tab = open_tab("/")
  tab.click("Claim #105")
  tab.click("Finished early")
  expect shortlisted(tab) == "#106 #107 #110 #108 #116 #117 #119 #121 #123"

  // The third, #120, has to wait until Jonas is out of the orders code.
  tab.click("Jonas")
  expect shortlisted(tab).contains("#120")
}

test "putting a ticket back releases nothing" {
  tab = open_tab("/")
  tab.click("Claim #105")
  tab.click("Put it back")
  expect shortlisted(tab) == "#105 #106 #107 #110 #108 #116 #117 #119"
}

test "the next standup finishes what was due, and skips the weekend" {
  tab = open_tab("/")
  tab.click("Claim #110")
  tab.click("Next standup")
  expect doing(tab)
    == ["Free", "Free", "Off today", "#102, ends Thu 4", "#103, ends today", "#104, ends Thu 4"]
  tab.click("Amara")
  expect tab.texts(css(".empty")) == ["Amara is off today."]
  for _ in 0..3 { tab.click("Next standup") }
  expect tab.texts(css("#today")) == ["Monday 8 March"]
}

test "Undo takes back one move at a time, even after a reload" {
  tab = open_tab("/")
  expect tab.is_disabled("Undo")
  tab.click("Claim #110")
  tab.click("Next standup")
  tab.reload()
  tab.click("Undo")
  expect doing(tab)[0] == "#110, ends today"
  tab.click("Undo")
  expect doing(tab)[0] == "Free" and tab.is_disabled("Undo")
}

test "starting over asks first" {
  tab = open_tab("/")
  tab.click("Next standup")
  tab.click("Start over")
  expect tab.is_visible("Every claim, day off and change to the backlog will be forgotten.")
  tab.click("Cancel")
  expect tab.texts(css("#today")) == ["Wednesday 3 March"]
  tab.click("Start over")
  tab.click("Go back")
  expect tab.texts(css("#today")) == ["Tuesday 2 March"]
}

test "a double click on Claim claims once" {
  tab = open_tab("/")
  tab.double_click("Claim #105")
  expect doing(tab)[0] == "#105, ends Wed 3"
  tab.click("Undo")
  expect tab.is_disabled("Undo")
}

// What's said beside "Finished early", which is disabled just when something is.
fn holdups(tab: BrowserTab) -> List<Text> {
  said = tab.texts(css(".holdup"))
  expect tab.is_disabled("Finished early") == not said.is_empty()
  said
}

// Amara is off on Wednesday, and she's the only other person who knows Payments.
test "a ticket can't be finished early while nobody is in to review it" {
  tab = open_tab("/")
  tab.click("Next standup")
  tab.click("Mateo")
  expect holdups(tab)
    == ["It can't be finished today: nobody else who knows Payments is in to review it."]

  tab.click("Amara off on Wed 3 Mar")
  expect holdups(tab).is_empty()
  tab.click("Finished early")
  expect tab.has_text(css("body"), "Mateo finished early. #102 is done")
}

test "a ticket can't be finished early by a holder who's off" {
  tab = open_tab("/")
  tab.click("Mateo off on Tue 2 Mar")
  tab.click("Mateo")
  expect holdups(tab) == ["It can't be finished today: Mateo is off."]

  // That's still the reason when there's no reviewer either.
  tab.click("Amara off on Tue 2 Mar")
  expect holdups(tab) == ["It can't be finished today: Mateo is off."]
}

test "finishing early needs a reviewer today, and not on the planned last day" {
  tab = open_tab("/")
  tab.click("Claim #119")
  tab.click("Noor off on Tue 2 Mar")
  tab.click("Noor off on Wed 3 Mar")
  expect holdups(tab)
    == ["It can't be finished today: nobody else who knows Search is in to review it."]

  tab.click("Noor off on Tue 2 Mar")
  expect desk(tab)[1] == "Nobody can review it on Wed 3 Mar, so it will wait."
  expect holdups(tab).is_empty()
  tab.click("Finished early")
  expect tab.has_text(css("body"), "Priya finished early. #119 is done.")
}

test "someone who's off can put a ticket back, and anyone who's in can review in their place" {
  tab = open_tab("/")
  tab.click("Claim #106")
  tab.click("Mateo off on Tue 2 Mar")
  tab.click("Mateo")
  expect holdups(tab) == ["It can't be finished today: Mateo is off."]
  tab.click("Put it back")
  expect desk(tab)[0] == "Mateo is off today"

  // Kenji knows Checkout too.
  tab.click("Priya")
  expect desk(tab)[1] == "Mateo reviews on Thu 4 Mar." and holdups(tab).is_empty()
  tab.click("Finished early")
  expect tab.has_text(css("body"), "#106 is done, which releases #124 and #125.")
}
