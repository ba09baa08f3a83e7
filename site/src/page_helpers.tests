import json
import test_tabs { BrowserTab, css, open_tab, wait }
import ./rules/helpers { plain_list }
import ./rules/truck_helpers { first_text }

// The poles, crossarms and wire to load.
pub fn totals(tab: BrowserTab) -> List<Text> { tab.texts(css(".load dd")) }

pub fn add(tab: BrowserTab, rows: Str) {
  tab.type("Texts to add", rows)
  tab.click("Add texts")
}

pub fn questions(tab: BrowserTab) -> List<Text> { tab.texts(css(".query h3")) }

pub fn details(tab: BrowserTab) -> List<Text> { tab.texts(css(".query .detail")) }

// The totals, and the number of queries.
pub fn tally(tab: BrowserTab) -> (Text, Int) { (totals(tab).join(" / "), questions(tab).size) }

// These four give the numbers of the poles that are drawn so. A span goes by its first pole.
pub fn fallen_poles(tab: BrowserTab) -> List<Text> { tab.texts(css(".spot .down + span")) }

pub fn leaning_poles(tab: BrowserTab) -> List<Text> { tab.texts(css(".spot .leaning + span")) }

pub fn broken_crossarms(tab: BrowserTab) -> List<Text> {
  tab.texts(css(".spot:has(.snapped) span"))
}

pub fn cut_spans(tab: BrowserTab) -> List<Text> { tab.texts(css(".spot:has(.onward .cut) span")) }

pub fn open_saved_desk(saved: Str) -> BrowserTab {
  tab = open_tab("/")
  tab.store(:local, "desk", saved)
  tab.reload()
  tab
}

// A desk of the clerk's own with these rows, on one long line unless another list is given.
pub fn tab_with(rows: Str, pole_list: Str = "Bato, 60 m: 1-120") -> BrowserTab {
  tab = open_saved_desk(json.fill(`{"pole_list":?}`, pole_list))
  add(tab, rows)
  tab
}

// The same, with `damage` from 06:00 and `text` from 10:00.
pub fn tab_after(damage: Str, text: Str) -> BrowserTab {
  tab_with("Jan 7 06:05 Ana: 0600H {damage}\nJan 7 10:05 Ben: 1000H {text}")
}

pub const field = "Lines and their poles"

pub fn empty_desk() -> BrowserTab {
  tab = open_tab("/")
  tab.click("Start your own")
  tab.click("Clear")
  tab
}

pub fn save_lists(tab: BrowserTab, rows: Str) {
  tab.type(field, rows)
  tab.click("Save pole lists")
}

// A desk with one plain line and no texts.
pub fn plain_tab() -> BrowserTab {
  tab = empty_desk()
  save_lists(tab, plain_list)
  tab.click("Lines")
  tab
}

// The same, with the damage that the tests of trucks start from. It takes 3, 1 and 120 m.
pub fn damaged_tab() -> BrowserTab {
  tab = plain_tab()
  add(tab, first_text)
  tab.click("Work orders")
  tab
}

pub fn tick_poles(tab: BrowserTab, poles: [Int]) {
  for pole in poles { tab.click("Replace pole: Bato {pole}") }
}

// `left` is such as "2027-01-07T08:00", or is empty for now.
pub fn send_truck(tab: BrowserTab, crew: Str, left: Str = "") {
  tab.click("Send a truck")
  tab.type("Crew", crew)
  if not left.is_empty() { tab.type("When it left", left) }
  tab.click("Send")
}

// Poles 3, 4 and 5 and span 4–5 have left with Ben.
pub fn tab_with_truck() -> BrowserTab {
  tab = damaged_tab()
  tick_poles(tab, [3, 4, 5])
  tab.click("Restring wire: Bato 4–5")
  send_truck(tab, "Ben", left: "2027-01-07T08:00")
  tab
}

// Presses a button of the first query, since the other part's query may offer the same join.
pub fn join_first(tab: BrowserTab, label: Str) {
  wait(1s)
  tab.click(css(".query:first-child button", text: label))
}
