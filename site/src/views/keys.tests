import test_tabs { css, open_tab }
import ../saves { read_save }

with test_tabs

test "the keys choose a person, end the day and undo" {
  tab = open_tab("/")
  tab.press("3")
  expect tab.is_visible("Amara's shortlist")
  tab.press("n")
  expect tab.texts(css("#today")) == ["Wednesday 3 March"]
  tab.press("ctrl+z")
  tab.press("ctrl+z")
  expect tab.texts(css("#today")) == ["Tuesday 2 March"]
}

test "the keys do nothing behind the help, or in the search box" {
  tab = open_tab("/")
  tab.press("?")
  tab.press("n")
  tab.click("Got it")
  tab.click("Backlog")
  tab.press_in(css("input[type=search]"), "n")
  expect tab.texts(css("#today")) == ["Tuesday 2 March"]
}

test "holding N down goes on by one standup" {
  tab = open_tab("/")
  tab.key_down("n")
  for _ in 0..3 { tab.key_repeat("n") }
  tab.key_up("n")
  expect tab.texts(css("#today")) == ["Wednesday 3 March"]
}

test "holding Ctrl+Z down undoes one move" {
  tab = open_tab("/")
  for _ in 0..3 { tab.press("n") }
  tab.key_down("ctrl")
  tab.key_down("z")
  for _ in 0..3 { tab.key_repeat("z") }
  expect tab.texts(css("#today")) == ["Thursday 4 March"]
}

// What's saved and what shows after the keys have been held, in a browser with some moves to lose.
fn after_holding(keys: Str, repeats: Int) -> (Text?, Text) {
  tab = open_tab("/", browser: "held for {repeats}")
  for _ in 0..3 { tab.click("Next standup") }
  held = keys.replace("mod", "ctrl").split('+').list()
  for key in held { tab.key_down(key) }
  for _ in 0..repeats { tab.key_repeat(held[held.size - 1]) }
  (read_save(tab), tab.screen())
}

test "every shortcut does the same when it's held down as when it's pressed once" {
  keys = commands[each(0..commands.size)].keys
  expect after_holding(keys, 3) == after_holding(keys, 0)
}
