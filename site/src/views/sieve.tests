import test_tabs { BrowserTab, css, open_tab, wait }

with test_tabs

fn tiles(tab: BrowserTab, bin: Str) -> Text { tab.texts(css(".tile.is-{bin}")).join(" ") }

fn tip(tab: BrowserTab, id: Str) -> Text? { tab.attribute(css(".tile", text: id), "data-tip") }

test "every unclaimed ticket is in one bin" {
  tab = open_tab("/")
  expect tab.texts(css("#sieve-title")) == ["36 unclaimed tickets, sifted for Priya"]
  expect tab.texts(css(".progress")) == ["3 claimed, 1 done"]
  expect tab.texts(css(".bin h3")) == ["21 Blocked", "4 Code in use", "3 Days off", "8 Ready"]
  expect tab.count(css(".tile.is-blocked")) == 21
  expect tiles(tab, "in_use") == "112 113 114 115"
  expect tiles(tab, "away") == "109 111 118"
  expect tiles(tab, "ready") == "105 106 107 108 110 116 117 119"
}

test "each tile says why it's where it is" {
  tab = open_tab("/")
  expect tip(tab, "121") == "Skip a week. Its parent, “Weekly boxes”, waits for #105."
  expect tip(tab, "122")
    == "Charge for boxes each Monday. Waits for #102. Its parent, “Weekly boxes”, waits for #105."
  expect tip(tab, "115") == "Leave a note for the driver. Jonas is changing checkout/orders."
  expect tip(tab, "111")
    == "Sign in with a passkey. Priya is off on Mon 8 Mar, before it would be done."
  expect tip(tab, "109")
    == "Tag products with allergens. Nobody else who knows Search is in on Thu 4 Mar to review it."
  expect tip(tab, "119") == "Put past purchases first. Noor can review it on Wed 3 Mar."
}

test "the switch dims the ready tickets that it leaves out" {
  tab = open_tab("/")
  tab.click("Unfamiliar 5")
  expect tab.texts(css(".switched-off")) == ["106", "116", "119"]
}

test "a tile moves to its new bin, and has a place of its own there" {
  tab = open_tab("/")
  tab.click("Claim #105")
  tab.click("Kenji")
  wait(1s)
  expect tiles(tab, "in_use") == "112 113 114 115 117"
  (bin, moved) =
    (tab.bounding_box(css(".bin.is-in_use")), tab.bounding_box(css(".tile", text: "117")))
  beside = tab.bounding_box(css(".tile", text: "115"))
  expect bin.x < beside.x and beside.x + beside.width < moved.x and moved.x < bin.x + bin.width
}

test "each bin fills from its top" {
  tab = open_tab("/")
  tops = ["120", "112", "109", "105"].map(id => tab.bounding_box(css(".tile", text: id)).y)
  expect tops.all(top => top == tops[0])
}
