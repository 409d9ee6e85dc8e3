// Ways to read the page, which its tests share.
import test_tabs { BrowserTab, css }

pub fn shortlisted(tab: BrowserTab) -> Text { tab.texts(css(".pick .id")).join(" ") }

pub fn desk(tab: BrowserTab) -> List<Text> { tab.texts(css(".desk p > *")) }
