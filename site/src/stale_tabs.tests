// A tab that's frozen, or in the back/forward cache, misses what other tabs save. These tests
// play the other tab by writing to the storage unheard.
import test_tabs { BrowserTab, css, open_tab }
import ./saves { read_save, save_of, write_save }
import ./views/acting { add_blocker, fill_in_ticket, open_drawer }
import ./views/reading { doing, warnings }

with test_tabs

const warning = "The board has just changed, so that can't be done now. ×"

fn save_unheard(tab: BrowserTab, played: List<Move>) {
  write_save(tab, save_of(played), is_heard: false)
}

// The tab has warned, and has saved nothing over the newest moves.
fn expect_warned(tab: BrowserTab, newest: List<Move>) {
  expect warnings(tab) == [warning] and read_save(tab) == save_of(newest)
}

test "a claim that the newest saved board refuses gets a warning, and isn't saved" {
  // Priya's #105 has been taken, or its code has, or she is busy, or off, or has no reviewer.
  newest: List<Move> = each(
    [:pick_up(:kenji, 105)],
    [:pick_up(:kenji, 117)],
    [:pick_up(:priya, 106)],
    [:toggle_day_off(:priya, 2)],
    [:toggle_day_off(:noor, 2), :toggle_day_off(:jonas, 2)],
  )
  tab = open_tab("/")
  save_unheard(tab, newest)
  tab.click("Claim #105")
  expect_warned(tab, newest)
  expect tab.count(css("[data-kind='info']")) == 0
}

test "a tab whose move was refused catches up" {
  tab = open_tab("/")
  save_unheard(tab, [:pick_up(:kenji, 105)])
  expect doing(tab)[..2] == ["Free", "Free"]
  tab.click("Claim #105")
  expect doing(tab)[..2] == ["Free", "#105, ends Wed 3"]
}

test "a ticket that has gone can't be finished or put back" {
  tab = open_tab("/")
  tab.click("Mateo")
  save_unheard(tab, [:put_back(:mateo)])
  tab.click(each("Finished early", "Put it back"))
  expect_warned(tab, [:put_back(:mateo)])
}

test "a day that has passed can't be booked off" {
  tab = open_tab("/")
  save_unheard(tab, [:end_day])
  tab.click("Kenji off on Tue 2 Mar")
  expect_warned(tab, [:end_day])
}

test "a claim that's still allowed is saved after the moves that the tab missed" {
  tab = open_tab("/")
  save_unheard(tab, [:pick_up(:kenji, 106)])
  tab.click("Claim #105")
  expect warnings(tab).is_empty() and tab.count(css("[data-kind='info']")) == 1
  expect read_save(tab) == save_of([:pick_up(:kenji, 106), :pick_up(:priya, 105)])
}

test "a stale tab can't finish or put back a ticket other than the one that it shows" {
  newest: List<Move> = [:put_back(:mateo), :pick_up(:mateo, 105)]
  tab = open_tab("/")
  tab.click("Mateo")
  save_unheard(tab, newest)
  tab.click(each("Finished early", "Put it back"))
  expect_warned(tab, newest)
}

test "doing what another tab has just done doesn't cancel a day off, or skip a standup" {
  (button, move) =
    each(("Kenji off on Wed 3 Mar", Move.toggle_day_off(:kenji, 2)), ("Next standup", Move.end_day))
  tab = open_tab("/")
  save_unheard(tab, [move])
  tab.click(button)
  expect_warned(tab, [move])

  // Now that the tab has caught up, the same click is meant.
  tab.click(button)
  expect read_save(tab) == save_of([move, move])
}

test "a stale tab's other moves go through, if they still mean what they did" {
  (button, move) = each(
    ("Finished early", Move.finish(:mateo)),
    ("Put it back", Move.put_back(:mateo)),
    ("Needs another day", Move.resize(102, :day_more)),
    ("Kenji off on Wed 3 Mar", Move.toggle_day_off(:kenji, 2)),
    ("Next standup", Move.end_day),
  )
  tab = open_tab("/")
  tab.click("Mateo")
  save_unheard(tab, [:toggle_day_off(:mateo, 2)])
  tab.click(button)
  expect read_save(tab) == save_of([:toggle_day_off(:mateo, 2), move])
}

test "Undo doesn't take back a move that the tab has never shown" {
  newest: List<Move> = [:pick_up(:priya, 105), :pick_up(:kenji, 106)]
  tab = open_tab("/")
  tab.click("Claim #105")
  save_unheard(tab, newest)
  tab.click("Undo")
  expect_warned(tab, newest)
  tab.click("Undo")
  expect read_save(tab) == save_of([:pick_up(:priya, 105)])
}

test "a stale tab's Next standup doesn't finish a ticket that the tab has never shown" {
  newest: List<Move> = [:pick_up(:kenji, 110)]
  tab = open_tab("/")
  save_unheard(tab, newest)
  tab.click("Next standup")
  expect_warned(tab, newest)
}

test "a stale tab's claim doesn't get a reviewer or a day that its card didn't show" {
  // Jonas would review it instead, or else Noor would, but on Thursday.
  newest: List<Move> = each([:toggle_day_off(:noor, 2)], [:toggle_day_off(:noor, 3), :end_day])
  tab = open_tab("/")
  save_unheard(tab, newest)
  expect tab.texts(css("[data-ticket='105'] .reviewer")) == ["Noor reviews on Wed 3 Mar"]
  tab.click("Claim #105")
  expect_warned(tab, newest)
}

test "a stale tab can't finish a ticket once its holder or its only reviewer is off" {
  newest: List<Move> = [:toggle_day_off(each(Person.amara, Person.mateo), 1)]
  tab = open_tab("/")
  tab.click("Mateo")
  save_unheard(tab, newest)
  tab.click("Finished early")
  expect_warned(tab, newest)
}

test "a stale tab's claim doesn't get an estimate that its card didn't show" {
  newest: List<Move> = [:resize(105, :day_less)]
  tab = open_tab("/")
  save_unheard(tab, newest)
  tab.click("Claim #105")
  expect_warned(tab, newest)
}

test "a stale tab can't give another day to work whose estimate or holder has changed" {
  newest: List<Move> = each(
    [:resize(102, :day_more)],
    [:put_back(:mateo)],
    [:finish(:mateo)],
    [:put_back(:mateo), :pick_up(:priya, 102)],
  )
  tab = open_tab("/")
  tab.click("Mateo")
  save_unheard(tab, newest)
  tab.click("Needs another day")
  expect_warned(tab, newest)
}

test "a stale tab can't take away a day that has since been worked" {
  tab = open_tab("/")
  tab.click("Backlog")
  tab.click("Rebuild the search index nightly")
  save_unheard(tab, [:end_day])
  tab.click("A day less")
  expect_warned(tab, [:end_day])
}

test "a stale tab can't change the blockers of a ticket that has changed" {
  newest: List<Move> =
    each([:resize(123, :day_more)], [:add_blocker(123, 107)], [:remove_blocker(123, 105)])
  tab = open_tab("/")
  tab.click("#123, Blocked")
  tab.type("Add a blocker", "110")
  save_unheard(tab, newest)
  tab.click(each("Add", "Remove #105"))
  expect_warned(tab, newest)
}

test "a stale tab's blocker doesn't put back a claim that it never asked about" {
  newest: List<Move> = [:pick_up(:kenji, 105)]
  tab = open_tab("/")
  tab.click("#105, Ready")
  save_unheard(tab, newest)
  add_blocker(tab, "110")
  expect_warned(tab, newest)
}

const three_changes: List<Move> = [
  :add_ticket("Pause a box", 4, [:mailer], none),
  :add_blocker(109, 124),
  :resize(119, :day_more),
]

test "a tab that has missed three changes can't repeat one, or close a loop with one" {
  is_estimate = each(true, false)
  tab = open_tab("/")
  tab.click(if is_estimate { "#119, Ready" } else { "#106, Ready" })
  save_unheard(tab, three_changes)
  if is_estimate { tab.click("A day more") } else { add_blocker(tab, "131") }
  expect_warned(tab, three_changes)
}

test "a stale tab's new ticket takes the next free number" {
  tab = open_tab("/")
  fill_in_ticket(tab, "Wrap a gift", "2", ["orders"])
  save_unheard(tab, three_changes)
  tab.click("Add ticket")
  expect tab.texts(css(".details .facts, .details h2"))[..2]
    == ["#142 · 2 days · Checkout", "Wrap a gift"]
  expect read_save(tab)
    == save_of(three_changes + [Move.add_ticket("Wrap a gift", 2, [:orders], none)])
}

test "a stale tab can't add a ticket to a backlog that has filled up, and keeps its form" {
  newest = List.filled(60, three_changes[0])
  tab = open_tab("/")
  fill_in_ticket(tab, "Wrap a gift", "2", ["orders"])
  save_unheard(tab, newest)
  tab.click("Add ticket")
  expect_warned(tab, newest)
  expect tab.value("Title") == "Wrap a gift"
}

// A tab that has #102's drawer open, and has missed these moves.
fn stale_drawer(newest: List<Move>) -> BrowserTab {
  tab = open_tab("/")
  open_drawer(tab, "Upgrade the card gateway")
  save_unheard(tab, newest)
  tab
}

test "a stale tab's handover gets the warning if it isn't the one that the drawer showed" {
  newest: List<Move> = each(
    // Priya can't take it.
    [:pick_up(:priya, 105)],
    [:toggle_day_off(:priya, 1)],
    // Its holder has changed.
    [:hand_over(102, :kenji)],
    [:put_back(:mateo)],
    [:finish(:mateo)],
    // Its estimate has changed, though it would still end on Thursday.
    [:resize(102, :day_less), :toggle_day_off(:priya, 2)],
    // It would end on Friday.
    [:toggle_day_off(:priya, 2)],
    [:toggle_day_off(:mateo, 1), :end_day],
  )
  tab = stale_drawer(newest)
  tab.click("Hand to Priya")
  expect_warned(tab, newest)
}

test "a stale tab's handover is saved after the moves that it missed, if it's still the same" {
  newest: List<Move> = each(
    [:pick_up(:priya, 105)],
    [:end_day],
    [:toggle_day_off(:mateo, 2)],
    [:toggle_day_off(:amara, 3)],
  )
  tab = stale_drawer(newest)
  tab.click("Hand to Kenji")
  expect warnings(tab).is_empty()
  expect read_save(tab) == save_of(newest + [Move.hand_over(102, :kenji)])
}

test "a tab that has missed another day on a ticket can hand it over once it has caught up" {
  tab = stale_drawer([:resize(102, :day_more)])
  tab.click("Hand to Priya")
  expect_warned(tab, [:resize(102, :day_more)])
  expect tab.texts(css(".colleague p"))[0] == "Priya Would end on Fri 5 Mar."
  tab.click("Hand to Priya")
  expect read_save(tab) == save_of([:resize(102, :day_more), :hand_over(102, :priya)])
  for button in ["Close", "Shortlist"] { tab.click(button) }
  expect tab.is_visible("Amara reviews on Fri 5 Mar.")
}

test "a tab that has missed a handover can't finish, put back or change the old holder's work" {
  newest: List<Move> = [:end_day, :hand_over(103, :kenji)]
  tab = open_tab("/")
  for button in ["Next standup", "Noor"] { tab.click(button) }
  save_unheard(tab, newest)
  tab.click(each("Finished early", "Put it back", "Needs another day", "Next standup"))
  expect_warned(tab, newest)
}

// One tab saw #141, which another has since undone and replaced.
test "a move that meant one ticket isn't made on another that has taken its number" {
  (setup, move): (List<Move>, Move) = each(
    ([], :pick_up(:priya, 141)),
    ([], :resize(141, :day_more)),
    ([], :add_blocker(141, 105)),
    ([], :add_blocker(105, 141)),
    ([:add_blocker(105, 141)], :remove_blocker(105, 141)),
    ([:pick_up(:priya, 141)], :finish(:priya)),
    ([:pick_up(:priya, 141)], :put_back(:priya)),
    ([:pick_up(:priya, 141)], :end_day),
    ([:pick_up(:priya, 141)], :hand_over(141, :kenji)),
  )
  var seen: List<Move> = [Move.add_ticket("One", 1, [:cart], none)] + setup
  var replaced: List<Move> = [Move.add_ticket("Another", 1, [:cart], none)] + setup
  shown = replay(seen)
  expect record(edit replaced, move, shown) fails :out_of_date
  expect record(edit seen, move, shown) succeeds
}
