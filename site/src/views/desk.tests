import test_tabs { css, open_tab }
import ./reading { desk, shortlisted }

with test_tabs

test "a claimed ticket keeps the reviewer that its card suggested" {
  tab = open_tab("/")
  expect desk(tab) == ["Priya is free", "Knows Checkout and Search. Next day off: Mon 8 Mar."]
  tab.click("Claim #106")
  expect desk(tab)
    == ["Priya is on #106: Price loose produce by weight", "Mateo reviews on Thu 4 Mar."]
}

test "finishing a ticket releases just what its card promised" {
  tab = open_tab("/")
  tab.click("Claim #105")
  tab.click("Finished early")
  expect shortlisted(tab) == "#106 #107 #110 #108 #116 #117 #119 #121 #123"

  // The third, #120, has to wait until Jonas is out of the orders code.
  tab.click("Jonas")
  expect shortlisted(tab).contains("#120")
}

test "putting a ticket back releases nothing" {
  tab = open_tab("/")
  tab.click("Claim #105")
  tab.click("Put it back")
  expect shortlisted(tab) == "#105 #106 #107 #110 #108 #116 #117 #119"
}

test "the next standup finishes what was due, and skips the weekend" {
  tab = open_tab("/")
  tab.click("Claim #110")
  tab.click("Next standup")
  expect tab.texts(css(".doing"))
    == ["Free", "Free", "Off today", "#102, ends Thu 4", "#103, ends today", "#104, ends Thu 4"]
  tab.click("Amara")
  expect tab.texts(css(".empty")) == ["Amara is off today."]
  for _ in 0..3 { tab.click("Next standup") }
  expect tab.texts(css("#today")) == ["Monday 8 March"]
}

test "Undo takes back one move at a time, even after a reload" {
  tab = open_tab("/")
  expect tab.is_disabled("Undo")
  tab.click("Claim #110")
  tab.click("Next standup")
  tab.reload()
  tab.click("Undo")
  expect tab.texts(css(".doing"))[0] == "#110, ends today"
  tab.click("Undo")
  expect tab.texts(css(".doing"))[0] == "Free" and tab.is_disabled("Undo")
}

test "starting over asks first" {
  tab = open_tab("/")
  tab.click("Next standup")
  tab.click("Start over")
  tab.click("Cancel")
  expect tab.texts(css("#today")) == ["Wednesday 3 March"]
  tab.click("Start over")
  tab.click("Go back")
  expect tab.texts(css("#today")) == ["Tuesday 2 March"]
}

test "a double click on Claim claims once" {
  tab = open_tab("/")
  tab.double_click("Claim #105")
  expect tab.texts(css(".doing"))[0] == "#105, ends Wed 3"
  tab.click("Undo")
  expect tab.is_disabled("Undo")
}

// Amara is off on Wednesday, and she's the only other person who knows Payments.
test "a ticket can't be finished early while nobody is in to review it" {
  tab = open_tab("/")
  tab.click("Next standup")
  tab.click("Mateo")
  expect tab.is_disabled("Finished early")
}

test "a ticket can't be finished early by an author who's off" {
  tab = open_tab("/")
  tab.click("Mateo off on Tue 2 Mar")
  tab.click("Mateo")
  expect tab.is_disabled("Finished early")
}
