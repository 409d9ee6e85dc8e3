import test_tabs { BrowserTab, css, open_tab }
import ./views/reading { desk, doing, news, ranking, shortlisted }

with test_tabs

test "the page opens on Priya's shortlist, ranked by what each ticket releases" {
  tab = open_tab("/")
  expect tab.texts(css("#today")) == ["Tuesday 2 March"]
  expect shortlisted(tab) == "#105 #106 #107 #110 #108 #116 #117 #119"
  expect tab.texts(css(".score strong")) == ["7", "5", "3", "2", "2", "0", "0", "0"]
  expect tab.texts(css(".pick .length"))
    == ["2 days", "3 days", "2 days", "1 day", "2 days", "1 day", "1 day", "2 days"]
}

test "the README's example runs as it's shown" {
  tab = open_tab("/")
  tab.click("Kenji")
  expect shortlisted(tab) == "#105 #109 #106 #107 #110 #108 #116 #117 #119"
  tab.click("Priya")
  expect ranking(tab)[0] == "#105 (7)"
  tab.click("Claim #105")
  expect news(tab) == "Priya claimed #105. That takes #117 off the others' lists too."
  tab.click("Kenji")
  expect shortlisted(tab) == "#109 #106 #107 #110 #108 #116 #119"
}

test "a card names what it releases, and what it gets no credit for" {
  tab = open_tab("/")
  expect tab.texts(css("[data-ticket='105'] .releases li"))
    == ["Choose a weekly box 3 days", "Skip a week 2 days", "Remind people of a full cart 2 days"]
  expect tab.texts(css("[data-ticket='105'] .no-credit"))
    == ["Not the last blocker of #122 and #140, so no credit there"]
}

// Amara owes Mateo a review, Priya owes Noor one, and Kenji owes Jonas one.
test "each card's reviewer is the least busy of those who are in on its last day" {
  tab = open_tab("/")
  expect tab.texts(css(".reviewer")) == [
    "Noor reviews on Wed 3 Mar",
    "Mateo reviews on Thu 4 Mar",
    "Jonas reviews on Wed 3 Mar",
    "Noor reviews on Tue 2 Mar",
    "Mateo reviews on Wed 3 Mar",
    "Mateo reviews on Tue 2 Mar",
    "Noor reviews on Tue 2 Mar",
    "Noor reviews on Wed 3 Mar",
  ]
}

// Frees #115, which changes Checkout and Delivery. Kenji alone knows both, and now owes a review.
fn open_with_kenji_reviewing() -> BrowserTab {
  tab = open_tab("/")
  for button in ["Jonas", "Finished early", "Claim #107"] { tab.click(button) }
  expect desk(tab)[1] == "Kenji reviews on Wed 3 Mar."
  tab
}

test "a card suggests someone who knows all of its code before someone who's less busy" {
  tab = open_with_kenji_reviewing()
  tab.click("Amara")
  expect tab.texts(css("[data-ticket='115'] .reviewer")) == ["Kenji reviews on Tue 2 Mar"]
  tab.click("Kenji")
  expect tab.texts(css("[data-ticket='115'] .reviewer")) == ["Mateo reviews on Tue 2 Mar"]
}

test "a review passes to someone who knows all of its code, but only once its reviewer is off" {
  tab = open_with_kenji_reviewing()
  tab.click("Amara")
  tab.click("Claim #115")
  expect desk(tab)[1] == "Kenji reviews on Tue 2 Mar."
  tab.click("Kenji off on Tue 2 Mar")
  expect desk(tab)[1] == "Mateo reviews on Tue 2 Mar."
  tab.click("Kenji off on Tue 2 Mar")
  expect desk(tab)[1] == "Mateo reviews on Tue 2 Mar."

  // Priya has promised as few reviews as Kenji, and comes before him in the row.
  tab.click("Mateo off on Tue 2 Mar")
  expect desk(tab)[1] == "Kenji reviews on Tue 2 Mar."
}

test "each person has a shortlist of their own" {
  tab = open_tab("/")
  expect doing(tab)
    == ["Free", "Free", "Free", "#102, ends Thu 4", "#103, ends Wed 3", "#104, ends Thu 4"]
  expect tab.texts(css(".member .count"))
    == ["8 ready", "9 ready", "3 ready", "9 ready", "8 ready", "11 ready"]

  // Kenji can have #109, since Priya is there to review it.
  tab.click("Kenji")
  expect shortlisted(tab) == "#105 #109 #106 #107 #110 #108 #116 #117 #119"

  // Amara is off tomorrow, so she only has time for a one-day ticket.
  tab.click("Amara")
  expect shortlisted(tab) == "#110 #116 #117"
}

test "a busy person's shortlist says that its dates assume a start today" {
  tab = open_tab("/")
  line = css("#picks-title + p")
  expect tab.texts(line) == ["Ranked by the days of waiting work that each one releases"]
  tab.click("Mateo")
  expect tab.texts(line)
    == ["Finish #102 or put it back to claim one of these. The dates assume a start today."]
  expect tab.texts(css("[data-ticket='105'] .reviewer")) == ["Noor reviews on Wed 3 Mar"]
}

test "the switch keeps to familiar or unfamiliar areas" {
  tab = open_tab("/")
  tab.click("Familiar 3")
  expect shortlisted(tab) == "#106 #116 #119"
  expect tab.texts(css(".pick .badge")) == ["Familiar", "Familiar", "Familiar"]
  tab.click("Unfamiliar 5")
  expect shortlisted(tab) == "#105 #107 #110 #108 #117"
  expect tab.texts(css(".pick .badge")).all(badge => badge == "Unfamiliar")
}

test "a claim takes the ticket, and any that share its code, off the others' lists" {
  tab = open_tab("/")
  tab.click("Claim #105")
  expect tab.is_disabled("Claim #106")
  expect tab.texts(css(".member .best"))
    == ["#106 first", "#109 first", "#110 first", "#109 first", "#107 first", "#109 first"]
  tab.click("Kenji")
  expect shortlisted(tab) == "#109 #106 #107 #110 #108 #116 #119"
}

test "claims outlast a reload, and show in another tab" {
  (tab, other) = (open_tab("/"), open_tab("/"))
  other.click("Kenji")
  tab.click("Claim #105")
  expect shortlisted(other) == "#109 #106 #107 #110 #108 #116 #119"
  other.click("Claim #109")
  tab.reload()
  expect doing(tab)[..2] == ["#105, ends Wed 3", "#109, ends Thu 4"]
}

test "the switch outlasts a change of person, but only the moves outlast a reload" {
  chosen = css(".member[aria-pressed='true'] > strong, .segmented [aria-pressed='true']")
  tab = open_tab("/")
  for button in ["Claim #105", "Kenji", "Familiar 3"] { tab.click(button) }
  expect shortlisted(tab) == "#106 #107 #116"
  tab.click("Jonas")
  expect tab.texts(chosen) == ["Jonas", "Familiar 2"] and shortlisted(tab) == "#107 #114"

  tab.click("Chains")
  tab.reload()
  expect tab.texts(css("[role='tab'][aria-selected='true']")) == ["Shortlist"]
  expect tab.texts(chosen) == ["Priya", "Any area 7"]
  expect desk(tab)[0] == "Priya is on #105: Retry background jobs that fail"
}

test "an empty list says why it's empty" {
  tab = open_tab("/")
  tab.click("Claim #110")
  tab.click("Amara")
  tab.click("Familiar 0")
  expect tab.texts(css(".empty")) == ["Nothing is ready in familiar areas. Try “Any area”."]

  tab.click("Any area 2")
  for name in ["Noor", "Jonas", "Kenji", "Mateo", "Priya"] { tab.click("{name} off on Tue 2 Mar") }
  expect tab.texts(css(".empty"))
    == ["Nothing is ready for Amara today. There may be more at the next standup."]
}

test "the page can be played until the backlog is finished" {
  set_time_limit(120s)
  tab = open_tab("/")
  for _ in 0..30 {
    for key in 1..=6 {
      tab.press("{key}")
      best = css(".pick.best .plan button:enabled")
      if tab.count(best) == 1 { tab.click(best) }
    }

    tab.click("Next standup")
  }

  expect tab.texts(css(".finale p"))
    == ["Team Larder finished all 40 tickets, and no two people were ever in the same code."]
  expect tab.texts(css(".bin h3")) == ["0 Blocked", "0 Code in use", "0 Days off", "0 Ready"]
  tab.click("Chains")
  expect tab.texts(css(".empty")) == ["Nothing is waiting. The whole backlog is finished."]
}

test "every screen fits a phone, a tablet and a laptop" {
  set_time_limit(120s)
  tab = open_tab("/")
  tab.click("Claim #105")
  for width in [360, 820, 1120] {
    tab.resize(width, 740)
    for screen in ["Shortlist", "Chains", "Backlog"] {
      tab.click(screen)
      expect not tab.overflows_horizontally(css("html"))
    }
  }
}

// Tab passes over the tiles, since the Backlog table has their titles and reasons.
test "every tooltip is on something that Tab stops at" {
  tab = open_tab("/")
  tab.click("Claim #108")
  tab.click("Finished early")
  tab.click("Next standup")
  expect tab.count(css(".gained")) > 0 and tab.count(css(".lost")) > 0

  tab.click(each("Shortlist", "Chains", "Backlog", "#109, Days off", "How it works"))
  tab_stops = "button:enabled:not([tabindex='-1']), [tabindex='0']"
  expect tab.count(css("[data-tip]:not(.tile)")) == tab.count(css("[data-tip]:is({tab_stops})"))
}

test "clicking at random breaks nothing" {
  set_time_limit(120s)
  open_tab("/").run_random_steps(80)
}
