import test_tabs { css, open_tab, role, wait }
import ./reading

with test_tabs

test "a claim shows what each person has lost, until it's undone" {
  tab = open_tab("/")
  expect tab.count(css(".change")) == 0
  tab.click("Claim #106")
  expect tab.is_visible("Priya claimed #106. That takes #116 off the others' lists too.")

  // Priya keeps #116, which is in her own code. Amara and Noor never had time for #106.
  expect tab.texts(css(".change")) == ["−1", "−2", "−1", "−2", "−1", "−2"]
  expect tab.attribute(css(".member.person-kenji"), "data-tip") == "Lost #106 and #116"
  tab.click("Undo")
  expect tab.count(css(".change")) == 0
}

test "tickets that the latest move brought are marked as new" {
  tab = open_tab("/")
  tab.click("Claim #110")
  tab.click("Finished early")
  expect tab.texts(css(".person-priya .change")) == ["+1"]
  expect tab.texts(css(".pick:has(.new) .id")) == ["#133"]
}

test "the switch narrows the shortlist, and leaves the team's counts whole" {
  tab = open_tab("/")
  tab.click("Familiar 3")
  expect tab.texts(css(".member .count"))[..3] == ["8 ready", "9 ready", "3 ready"]
}

test "three people who each claim their best pick, in tabs of their own, get different code" {
  names = ["Priya", "Kenji", "Amara"]
  tabs = names.map(_ => open_tab("/"))
  for i, tab in tabs { tab.click(names[i]) }
  for tab in tabs { tab.click(css(".pick.best .plan button")) }
  for tab in tabs {
    expect reading.doing(tab)[..3] == ["#105, ends Wed 3", "#109, ends Thu 4", "#110, ends today"]
  }
}

test "the keyboard can find out which tickets someone has lost" {
  tab = open_tab("/")
  tab.click("Claim #106")
  tab.press_in("Priya", "tab")
  wait(1s)
  expect tab.texts(role(:tooltip)) == ["Lost #106 and #116"]
}

// #110 releases #133, and Kenji, who is off on Friday, no longer has time for three days' work.
test "a name's tooltip has both its gains and its losses" {
  tab = open_tab("/")
  expect tab.attribute("Kenji", "data-tip") is none
  tab.click("Claim #110")
  tab.click("Next standup")
  expect tab.attribute("Kenji", "data-tip") == "Gained #133. Lost #106 and #109"
}
