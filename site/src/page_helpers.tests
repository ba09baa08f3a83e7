import test_tabs { BrowserTab, css, open_tab }

// The poles, crossarms and wire to load.
pub fn totals(tab: BrowserTab) -> List<Text> { tab.texts(css(".load dd")) }

pub fn add(tab: BrowserTab, rows: Str) {
  tab.type("Texts to add", rows)
  tab.click("Add texts")
}

pub fn questions(tab: BrowserTab) -> List<Text> { tab.texts(css(".query h3")) }

pub const field = "Lines and their poles"

pub fn empty_desk() -> BrowserTab {
  tab = open_tab("/")
  tab.click("Start your own")
  tab.click("Clear")
  tab
}

pub fn save_lists(tab: BrowserTab, rows: Str) {
  tab.type(field, rows)
  tab.click("Save pole lists")
}

// A desk with one plain line and no texts.
pub fn plain_tab() -> BrowserTab {
  tab = empty_desk()
  save_lists(tab, "Bato, 60 m: 1-20")
  tab.click("Lines")
  tab
}
