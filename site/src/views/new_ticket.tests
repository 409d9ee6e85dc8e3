import random
import test_tabs { BrowserTab, css, open_tab, role, wait }
import ../moves { Move }
import ../saves { read_save, save_of, write_save }
import ./acting { add_blocker, fill_in_ticket }
import ./reading { ranking, shortlisted }

with test_tabs

const unchosen = "Choose a module from the list, or clear what's typed."

fn mistakes(tab: BrowserTab) -> List<Text> {
  tab.texts(css("#title-note.field-error, #estimate-note.field-error, #modules-note.field-error"))
}

test "each mistake is explained beside its field, which keeps what was typed" {
  estimate = each("0", "21", "1.5", "")
  tab = open_tab("/")
  fill_in_ticket(tab, "   ", estimate, [])
  expect mistakes(tab).is_empty()
  tab.click("Add ticket")
  expect mistakes(tab) == [
    "Type a title.",
    "Type a whole number of days, from 1 to 20.",
    "Choose 1 to 3 different modules.",
  ]
  expect tab.value("Title") == "   " and tab.value("Estimate in days") == estimate
  expect tab.is_focused("Title") and read_save(tab) is none
}

test "a title can have 80 characters and a ticket three modules, and no more" {
  tab = open_tab("/")
  fill_in_ticket(tab, "é".repeat(81), "20", ["cart", "jobs", "index", "login"])
  tab.click("Add ticket")
  expect mistakes(tab)
    == ["Keep the title to 80 characters. It has 81.", "Choose 1 to 3 different modules."]

  tab.type("Title", " {"é".repeat(80)}\u{a0}")
  tab.press_in("Modules", "backspace")
  expect mistakes(tab).is_empty()
  tab.click("Add ticket")
  expect tab.texts(css(".details h2")) == ["é".repeat(80)]
  expect tab.texts(css(".details .facts"))
    == ["#141 · 20 days · Checkout", "Changes checkout/cart, platform/jobs, search/index"]
}

// Priya's row in the open drawer.
fn outlook(tab: BrowserTab) -> List<Text> {
  tab.texts(css(".candidate:first-child :is(small, .badge, button)"))
}

test "a module that's typed but not chosen holds the ticket back, until it's chosen" {
  tab = open_tab("/")
  fill_in_ticket(tab, "Retry a declined card", "1", ["cart"])
  tab.type("Modules", "gateway")
  expect mistakes(tab).is_empty()
  tab.click("Add ticket")
  expect read_save(tab) is none and mistakes(tab) == [unchosen]
  expect ["Title", "Estimate in days", "Modules"].map(field => tab.value(field))
    == ["Retry a declined card", "1", "gateway"]
  expect tab.count(css(".chip")) == 1 and tab.has_text(css(".chip"), "checkout/cart")
  expect tab.is_focused("Modules")

  tab.click("Modules")
  tab.click(role(:option, "payments/gateway"))
  expect mistakes(tab).is_empty()
  tab.click("Add ticket")
  expect tab.texts(css(".details .facts"))
    == ["#141 · 1 day · Checkout", "Changes checkout/cart, payments/gateway"]
  expect outlook(tab) == ["Mateo is changing payments/gateway.", "Code in use"]
}

test "Enter doesn't send the form past unchosen text, but spaces don't count" {
  (typed, field) = each(("gatway", "Modules"), ("gateway, ledger", "Modules"), ("gateway", "Title"))
  tab = open_tab("/")
  fill_in_ticket(tab, "Retry a declined card", "1", ["cart"])
  tab.type("Modules", typed)
  tab.press_in(field, "enter")
  expect read_save(tab) is none and mistakes(tab) == [unchosen]
  expect tab.value("Modules") == typed

  tab.type("Modules", "  ")
  tab.click("Add ticket")
  expect tab.texts(css(".details .facts")) == ["#141 · 1 day · Checkout", "Changes checkout/cart"]
  expect outlook(tab) == ["Mateo can review it on Tue 2 Mar.", "Claim"]
}

test "unchosen text is mentioned before the lack of a module" {
  tab = open_tab("/")
  fill_in_ticket(tab, "Retry a declined card", "1", [])
  tab.type("Modules", "cart")
  tab.click("Add ticket")
  expect mistakes(tab) == [unchosen]
  tab.type("Modules", "")
  expect mistakes(tab) == ["Choose 1 to 3 different modules."]
}

test "the message about unchosen text isn't covered, and doesn't move the buttons" {
  tab = open_tab("/")
  tab.resize(each(360, 1280), 800)
  fill_in_ticket(tab, "Retry a declined card", "1", ["cart"])
  wait(1s)
  button = tab.bounding_box("Add ticket")
  tab.type("Modules", "gatway")
  tab.press("enter")
  tab.hover(css("#modules-note", text: unchosen))
  expect tab.bounding_box("Add ticket") == button
}

// All that Modules shows: its chips, and then any text but spaces.
fn modules_shown(tab: BrowserTab) -> List<Text> {
  chips = tab.texts(css(".chip")).map(chip => chip.replace("×", "").replace(" ", ""))
  if tab.value("Modules").is_blank() { chips } else { chips + [tab.value("Modules")] }
}

test "however Modules is filled in, a ticket gets just what it showed, or isn't added" {
  set_time_limit(120s)
  var rng = random.new(each(1..=2)), added = 0, held_back = 0
  words = ["", " ", "cart", "Gateway", " jobs ", "pay", "e", "gatway", "index, login", ","]
  tab = open_tab("/")
  for _ in 0..16 {
    if not tab.is_visible("Add ticket") { fill_in_ticket(tab, "New", "1", ["mailer"]) }
    for _ in 0..=rng.below(2) {
      word = words[rng.below(words.size)]
      if rng.below(4) == 0 { tab.paste("Modules", word) } else { tab.type("Modules", word) }
      key = ["enter", "enter", "down", "backspace", "tab"][rng.below(5)]
      if key != "enter" or tab.attribute("Modules", "aria-activedescendant") is not none {
        tab.press(key)
      }
    }

    if rng.below(4) == 0 and tab.count(css(".chip")) > 0 {
      tab.press_in(css(".chip:first-child .chip-remove"), "enter")
    }

    if rng.below(3) == 0 { tab.type("Modules", "") }
    shown = modules_shown(tab)
    is_complete = tab.value("Modules").is_blank() and 1 <= shown.size <= 3
    tab.press_in(["Title", "Estimate in days", "Add ticket"][rng.below(3)], "enter")
    if tab.count(css(".details")) == 1 {
      expect tab.texts(css(".details .facts code")) == [shown.join(", ")]
      added += 1
      tab.click("Close")
    } else {
      expect not is_complete and modules_shown(tab) == shown and mistakes(tab).size == 1
      held_back += 1
    }
  }

  expect added > 0 and held_back > 0 and tab.count(css(".tile")) == 36 + added
}

test "a new ticket opens in its drawer, joins the lists, outlasts a reload and can be undone" {
  tab = open_tab("/")
  fill_in_ticket(tab, "Fix the double refund on 2 cards", "1", ["refunds", "cart"])
  tab.click("Add ticket")
  expect tab.texts(css(".details .facts"))
    == ["#141 · 1 day · Payments", "Changes payments/refunds, checkout/cart"]
  tab.click("Close")
  expect tab.texts(css("#today, #picks-title")) == ["Tuesday 2 March", "Priya's shortlist"]
  expect shortlisted(tab) == "#105 #106 #107 #110 #108 #116 #117 #141 #119"
  expect tab.texts(css("[data-ticket='141'] :is(.badge, .reviewer)"))
    == ["Unfamiliar", "Mateo reviews on Tue 2 Mar"]
  tab.click("Chains")
  expect tab.texts(css(".alone .stop span")).last() == "Fix the double refund on 2 cards"

  tab.reload()
  expect tab.is_visible("#141, Ready")
  tab.click("Undo")
  expect not tab.is_visible("#141, Ready") and tab.is_disabled("Undo")
}

test "a new ticket waits for its epic's blockers, which can't be removed" {
  tab = open_tab("/")
  fill_in_ticket(tab, "Pause a box", "4", ["mailer"])
  tab.type("Epic", "Weekly boxes")
  tab.click("Add ticket")
  expect tab.texts(css(".outlook .badge")) == ["Blocked"] and ranking(tab)[0] == "#105 (11)"
  add_blocker(tab, "110")
  expect ranking(tab)[0] == "#105 (7)" and ranking(tab).has("#110 (2)")
  expect tab.is_visible("Remove #110") and not tab.is_visible("Remove #105")
}

test "a new ticket in an epic with two blockers is credited only to the last of them" {
  tab = open_tab("/")
  fill_in_ticket(tab, "Print a gift card", "5", ["mailer"])
  tab.type("Epic", "Gift cards")
  tab.click("Add ticket")
  expect tab.texts(css(".outlook"))
    == ["Blocked Its parent, “Gift cards”, waits for #102 and #108."]
  tab.click("Close")
  expect ranking(tab).has("#108 (2)")
  expect tab.texts(css("[data-ticket='108'] .no-credit"))
    == ["Not the last blocker of #126, #138, #139 and #141, so no credit there"]

  for button in ["Mateo", "Finished early", "Priya"] { tab.click(button) }
  expect ranking(tab)[..3] == ["#105 (10)", "#108 (10)", "#106 (5)"]
  expect tab.texts(css("[data-ticket='108'] .releases li")) == [
    "Refund bruised fruit from a photo 2 days",
    "Sell gift cards 3 days",
    "Print a gift card 5 days",
  ]
}

test "the form opens on every screen, and typing in it triggers no shortcut" {
  tab = open_tab("/")
  for button in ["Next standup", each("Shortlist", "Chains", "Backlog"), "New ticket"] {
    tab.click(button)
  }

  for field in ["Title", "Estimate in days", "Modules", "Epic"] {
    for key in ["n", "3", "?", "ctrl+z"] { tab.press_in(field, key) }
  }

  expect tab.texts(css("#today, .member[aria-pressed='true'] strong"))
    == ["Wednesday 3 March", "Priya"]
  expect tab.count(css(".help")) == 0
}

test "at 100 tickets the buttons are disabled and say why, until Start over" {
  why = "The backlog is full, at 100 tickets."
  (tab, other) = (open_tab("/"), open_tab("/"))
  played = List.filled(59, Move.add_ticket("New", 1, [:cart], none))
  write_save(tab, save_of(played))
  other.click("New ticket")
  fill_in_ticket(tab, "The last", "1", ["cart"])
  tab.click("Add ticket")
  expect tab.texts(css(".details .facts"))[0] == "#200 · 1 day · Checkout"
  tab.click("Close")
  expect tab.is_disabled("New ticket") and tab.is_visible(why)
  expect other.is_disabled("Add ticket") and other.texts(css("footer small")) == [why]

  for button in ["Start over", "Go back"] { tab.click(button) }
  expect tab.is_enabled("New ticket") and not tab.is_visible(why)
  expect tab.count(css(".tile")) == 36
}

test "a drawer whose ticket was undone elsewhere doesn't reopen for the next to take its number" {
  (tab, other) = (open_tab("/"), open_tab("/"))
  fill_in_ticket(tab, "One", "1", ["cart"])
  tab.click("Add ticket")
  other.click("Undo")
  fill_in_ticket(other, "Another", "1", ["cart"])
  other.click("Add ticket")
  expect tab.count(css(".details")) == 0 and other.count(css(".details")) == 1
}
