import test_tabs { css, open_tab, role, wait }

with test_tabs

test "the map shows who is in each module, and where a pick would go" {
  tab = open_tab("/")
  expect tab.texts(css(".in-use")) == ["orders Jonas", "gateway Mateo", "index Noor", "slots Jonas"]
  expect tab.texts(css(".would-change")) == ["jobs"]
  tab.hover("Claim #108")
  expect tab.texts(css(".would-change")) == ["ledger", "refunds"]
  tab.click("Claim #108")
  expect tab.texts(css(".in-use.person-priya")) == ["ledger Priya", "refunds Priya"]
  tab.click("Finished early")
  expect tab.count(css(".in-use.person-priya")) == 0
}

test "each area names those who can review it" {
  tab = open_tab("/")
  expect tab.attribute(css(".area:first-child .experts"), "aria-label")
    == "Known by Priya, Kenji and Mateo"
}

test "the keyboard can find out whose dots those are" {
  tab = open_tab("/")
  tab.press_in("Jonas off on Mon 15 Mar", "tab")
  wait(1s)
  expect tab.texts(role(:tooltip)) == ["Known by Priya, Kenji and Mateo"]
}
