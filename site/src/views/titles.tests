// A title may be anything that's typed, and must fit wherever it's drawn.
import test_tabs { BoundingBox, BrowserTab, css, open_tab, wait }
import ../moves { Move }
import ../saves { save_of, write_save }
import ./acting { add_blocker, fill_in_ticket }

with test_tabs

const sentence = "Make the confirmation email say which of the substitutions were accepted by all"

fn is_between(box: BoundingBox, left: F64, right: F64) -> Bool {
  left <= box.x and box.x + box.width <= right
}

fn expect_page_fits(tab: BrowserTab) { expect not tab.overflows_horizontally(css("html")) }

// The drawer is fixed to the window, so it isn't counted in the page's width.
fn expect_drawer_fits(tab: BrowserTab, width: Int) {
  wait(1s)
  expect_page_fits(tab)
  expect not tab.overflows_horizontally(css(".details"))
  parts = tab.bounding_boxes(css(".details :is(h2, button)"))
  expect parts.all(box => is_between(box, 0.0, F64(width)))
}

fn phone_with(title: Str) -> BrowserTab {
  tab = open_tab("/")
  tab.resize(390, 800)
  fill_in_ticket(tab, title, "2", ["mailer"])
  tab.click("Add ticket")
  expect_drawer_fits(tab, 390)
  tab.click("Close")
  tab
}

test "a title of one long word fits a phone, before and after it's claimed" {
  set_time_limit(120s)
  tab = phone_with("W".repeat(80))
  screens: List<Text> = ["Chains", "Backlog", "Shortlist"]
  for button in screens + ["Claim #141"] + screens {
    tab.press_in(button, "enter")
    expect_page_fits(tab)
  }

  tab.click("Chains")
  tab.click(css(".stop", showing: "#141"))
  expect_drawer_fits(tab, 390)
}

test "a long title stays inside \"On their own\", and is whole in its drawer" {
  tab = phone_with(sentence)
  tab.click("Chains")
  (panel, stop) = (tab.bounding_box(css(".alone")), css(".alone .stop", showing: "#141"))
  expect is_between(tab.bounding_box(stop), panel.x, panel.x + panel.width)
  expect_page_fits(tab)

  tab.click(stop)
  expect tab.texts(css(".details h2")) == [sentence] and tab.is_visible("Claim for Priya")
  expect_drawer_fits(tab, 390)
}

test "the longest titles fit a phone, and so does the drawer" {
  set_time_limit(120s)
  tab = open_tab("/")
  tab.resize(360, 740)
  for letter in ["W", "M"] {
    fill_in_ticket(tab, letter.repeat(80), "1", ["cart"])
    tab.click("Add ticket")
    if letter == "M" { add_blocker(tab, "141") }
    expect not tab.overflows_horizontally(css(".details"))
    tab.click("Close")
  }

  for button in ["Chains", "Backlog", "Shortlist", "Claim #141"] {
    tab.click(button)
    expect_page_fits(tab)
  }
}

// #141 is claimed, and #142 is on its own. #143 is the last blocker of #144, and one of two of #145.
fn in_every_role(title: Str) -> List<Move> {
  List.filled(5, Move.add_ticket(title, 1, [:mailer], none)) + [
    Move.pick_up(:priya, 141),
    :add_blocker(144, 143),
    :add_blocker(145, 143),
    :add_blocker(145, 105),
  ]
}

test "no title widens a screen or a drawer, whatever its ticket's place on the board" {
  set_time_limit(120s)
  width = each(320, 620, 1100)
  tab = open_tab("/")
  tab.resize(width, 800)
  tab.set_frame_rate(10)
  longest = ["W", "界", "🚚", "ش", "\u{fdfd}", "—"].map(letter => letter.repeat(80))
  for title in longest + [sentence, sentence.replace(" ", "\u{a0}")] {
    write_save(tab, save_of(in_every_role(title)))
    for screen in ["Shortlist", "Backlog", "Chains"] {
      tab.press_in(screen, "enter")
      expect tab.has_text(css("main"), title.first_bytes(4))
      expect_page_fits(tab)
    }

    for id in [141, 143, 145] {
      tab.press_in(css(".stop", showing: "#{id} ·"), "enter")
      expect_drawer_fits(tab, width)
      tab.press("escape")
    }
  }
}
