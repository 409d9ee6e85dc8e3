// How the page opens its save, whether that's whole or damaged, and what it does if it can't save.
import test_tabs { BrowserTab, css, open_tab }
import ./saves { open_with, save_of, write_save }
import ./views/reading { desk, doing, shortlisted, warnings }

with test_tabs

const unreadable = "The saved moves couldn't be read, so the board doesn't show them."

fn alerts(tab: BrowserTab) -> List<Text> { tab.texts(css("[role='alert']")) }

test "a save that has every kind of move opens as it always has" {
  tab = open_with(
    `{"moves":[{"pick_up":["priya",105]},{"finish":"priya"},{"put_back":"noor"},{"toggle_day_off":["kenji",2]},{"add_ticket":["Pause a box",2,["mailer"],"weekly_boxes"]},{"resize":[141,"day_less"]},{"add_blocker":[119,141]},{"remove_blocker":[126,108]},{"hand_over":[104,"priya"]},"end_day"]}`
  )
  expect tab.texts(css("#today, .progress")) == ["Wednesday 3 March", "2 claimed, 2 done"]
  expect alerts(tab).is_empty() and warnings(tab).is_empty()
  expect desk(tab)
    == ["Priya is on #104: Hold a slot during checkout", "Kenji reviews on Thu 4 Mar."]
  expect doing(tab)
    == ["#104, ends Thu 4", "Off today", "Off today", "#102, ends Thu 4", "Free", "Free"]
  tab.click("Jonas")
  expect shortlisted(tab) == "#107 #110 #141 #108 #116 #117 #113 #121"
}

test "saved moves that are damaged, or that break the rules, don't reach the board" {
  tab = open_tab("/")
  write_save(tab, "not a list of moves")
  tab.reload()
  expect doing(tab)[..2] == ["Free", "Free"]

  write_save(tab, `{"moves":[{"pick_up":["priya",120]},{"pick_up":["kenji",105]}]}`)
  tab.reload()
  expect doing(tab)[..2] == ["Free", "#105, ends Wed 3"]
}

test "a day off that's saved far in the future is left out" {
  tab = open_tab("/")
  days = ["5", "6", "900000000"].map(day => `{"toggle_day_off":["priya",` + day + "]}")
  write_save(tab, `{"moves":[` + days.join(",") + "]}")
  tab.reload()
  expect tab.is_visible("Knows Checkout and Search. No days off ahead.")
}

test "the page says if its saved moves can't be read" {
  tab = open_with(`{"moves":["end_day",{"toggle_day_off":["priya",-1]},"end_day"]}`)
  expect tab.texts(css("#today")) == ["Tuesday 2 March"]
  expect alerts(tab) == [unreadable]

  tab.click("Next standup")
  expect alerts(tab).is_empty()
}

test "the page says if it has left saved moves out" {
  tab = open_with(save_of([:end_day, :pick_up(:priya, 120), :finish(:priya)]))
  expect alerts(tab) == ["The board leaves out 2 saved moves that the rules don't allow."]

  tab.click("Undo")
  expect alerts(tab) == ["The board leaves out 1 saved move that the rules don't allow."]
  tab.click("Undo")
  expect alerts(tab).is_empty()
}

test "a saved finish that nobody could have reviewed is left out" {
  tab = open_with(`{"moves":["end_day",{"finish":"mateo"}]}`)
  expect tab.texts(css("#today")) == ["Wednesday 3 March"]
  expect doing(tab)[3] == "#102, ends Thu 4"
  expect alerts(tab) == ["The board leaves out 1 saved move that the rules don't allow."]
}

test "whichever byte a save has lost, the page says that moves are missing" {
  set_time_limit(120s)
  whole = save_of([:pick_up(:priya, 105), :end_day])
  at = each(0..whole.size)
  expect alerts(open_with(whole[..at] + whole[at + 1..])).size == 1
}

test "the standup goes on when the browser can't save" {
  tab = open_tab("/")
  tab.set_storage_full(true)
  tab.click("Claim #110")
  tab.click("Finished early")
  expect shortlisted(tab) == "#105 #107 #106 #108 #116 #117 #119 #133"
}

test "Undo works when the browser can't save" {
  tab = open_tab("/")
  tab.click("Claim #110")
  tab.set_storage_full(true)
  tab.click("Finished early")
  tab.click("Undo")
  expect doing(tab)[0] == "#110, ends today"
}
