// Ways to read the page, which its tests share.
import test_tabs { BrowserTab, css }

pub fn shortlisted(tab: BrowserTab) -> Text { tab.texts(css(".pick .id")).join(" ") }

pub fn desk(tab: BrowserTab) -> List<Text> { tab.texts(css(".desk p > *")) }

// What each person is doing, in the order of the row of names.
pub fn doing(tab: BrowserTab) -> List<Text> { tab.texts(css(".doing")) }

// Each card's number, and the days that it releases.
pub fn ranking(tab: BrowserTab) -> List<Text> {
  (ids, scores) = (tab.texts(css(".pick .id")), tab.texts(css(".score strong")))
  List.filled_by(ids.size, i => "{ids[i]} ({scores[i]})")
}

// A person's ten days, with a dot for a day that has nothing written on it.
pub fn row(tab: BrowserTab, name: Str) -> Text {
  tab.texts(css(".cell.person-{name}"))
    .map(text => if text.is_empty() { "." } else { text })
    .join(" ")
}

// The latest toast.
pub fn news(tab: BrowserTab) -> Text {
  (tab.texts(css(".toast")).first() else "").replace(" ×", "")
}

pub fn warnings(tab: BrowserTab) -> List<Text> { tab.texts(css("[data-kind='warning']")) }
