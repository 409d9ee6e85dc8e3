// Writing and reading the browser's save, which the page's tests share.
import json
import test_tabs { BrowserTab, open_blank_tab }
import ./moves { Move }

const storage_key = "standup"

// This spells out the format, and doesn't ask the page for it.
pub fn save_of(played: List<Move>) -> Text { `{"moves":` + json.encode(played) + "}" }

pub fn read_save(tab: BrowserTab) -> Text? { tab.stored(:local, storage_key) }

// The page takes this for another tab's write, unless it isn't heard.
pub fn write_save(tab: BrowserTab, save: Str, is_heard: Bool = true) {
  tab.store(:local, storage_key, save, is_heard: is_heard)
}

pub fn open_with(save: Str) -> BrowserTab {
  tab = open_blank_tab()
  write_save(tab, save)
  tab.visit("/")
  tab
}
