import test_tabs { css, open_tab }

with test_tabs

test "the keys choose a person, end the day and undo" {
  tab = open_tab("/")
  tab.press("3")
  expect tab.is_visible("Amara's shortlist")
  tab.press("n")
  expect tab.texts(css("#today")) == ["Wednesday 3 March"]
  tab.press("ctrl+z")
  tab.press("ctrl+z")
  expect tab.texts(css("#today")) == ["Tuesday 2 March"]
}

test "the keys do nothing behind the help, or in the search box" {
  tab = open_tab("/")
  tab.press("?")
  tab.press("n")
  tab.click("Got it")
  tab.click("Backlog")
  tab.press_in(css("input[type=search]"), "n")
  expect tab.texts(css("#today")) == ["Tuesday 2 March"]
}
