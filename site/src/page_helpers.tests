import test_tabs { BrowserTab, css }

// The poles, crossarms and wire to load.
pub fn totals(tab: BrowserTab) -> List<Text> { tab.texts(css(".load dd")) }

pub fn add(tab: BrowserTab, rows: Str) {
  tab.type("Texts to add", rows)
  tab.click("Add texts")
}

pub fn questions(tab: BrowserTab) -> List<Text> { tab.texts(css(".query h3")) }
