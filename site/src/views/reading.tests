// Ways to read the page, which its tests share.
import test_tabs { BrowserTab, css }

pub fn shortlisted(tab: BrowserTab) -> Text { tab.texts(css(".pick .id")).join(" ") }

pub fn desk(tab: BrowserTab) -> List<Text> { tab.texts(css(".desk p > *")) }

// Each card's number, and the days that it releases.
pub fn ranking(tab: BrowserTab) -> List<Text> {
  (ids, scores) = (tab.texts(css(".pick .id")), tab.texts(css(".score strong")))
  List.filled_by(ids.size, i => "{ids[i]} ({scores[i]})")
}

// A person's ten days, with a dot for a day that has nothing written on it.
pub fn row(tab: BrowserTab, name: Str) -> Text {
  tab.texts(css(".cell.person-{name}"))
    .map(text => if text.is_empty() { "." } else { text })
    .join(" ")
}

// The latest toast.
pub fn news(tab: BrowserTab) -> Text {
  (tab.texts(css(".toast")).first() else "").replace(" ×", "")
}

// This works for a ticket that has no tile, too.
pub fn open_drawer(tab: BrowserTab, title: Str) {
  tab.click("Backlog")
  tab.click(title)
}

pub fn add_blocker(tab: BrowserTab, typed: Str) {
  tab.type("Add a blocker", typed)
  tab.click("Add")
}

// Opens the form, and leaves it unsent.
pub fn fill_in_ticket(tab: BrowserTab, title: Str, estimate: Str, modules: List<Text>) {
  tab.click("New ticket")
  for module in modules {
    tab.type("Modules", module)
    tab.press("enter")
  }

  tab.type("Title", title)
  tab.type("Estimate in days", estimate)
}
