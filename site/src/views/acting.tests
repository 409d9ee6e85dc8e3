// Steps that click and type, which the page's tests share.
import test_tabs { BrowserTab }

// This works for a ticket that has no tile, too.
pub fn open_drawer(tab: BrowserTab, title: Str) {
  tab.click("Backlog")
  tab.click(title)
}

pub fn add_blocker(tab: BrowserTab, typed: Str) {
  tab.type("Add a blocker", typed)
  tab.click("Add")
}

// Opens the form, and leaves it unsent.
pub fn fill_in_ticket(tab: BrowserTab, title: Str, estimate: Str, modules: List<Text>) {
  tab.click("New ticket")
  for module in modules {
    tab.type("Modules", module)
    tab.press("enter")
  }

  tab.type("Title", title)
  tab.type("Estimate in days", estimate)
}
