import test_tabs { css, open_tab }

with test_tabs

test "a claim shows what each person has lost, until it's undone" {
  tab = open_tab("/")
  expect tab.count(css(".change")) == 0
  tab.click("Claim #106")
  expect tab.is_visible("Priya claimed #106. That takes #116 off the others' lists too.")

  // Priya keeps #116, which is in her own code. Amara and Noor never had time for #106.
  expect tab.texts(css(".change")) == ["−1", "−2", "−1", "−2", "−1", "−2"]
  expect tab.attribute(css(".person-kenji .lost"), "data-tip") == "Lost #106 and #116"
  tab.click("Undo")
  expect tab.count(css(".change")) == 0
}

test "tickets that the latest move brought are marked as new" {
  tab = open_tab("/")
  tab.click("Claim #110")
  tab.click("Finished early")
  expect tab.texts(css(".person-priya .change")) == ["+1"]
  expect tab.texts(css(".pick:has(.new) .id")) == ["#133"]
}
