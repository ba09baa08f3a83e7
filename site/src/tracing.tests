import test_tabs { BrowserTab, css, open_tab }
import ./page_helpers { add, questions, totals }

with test_tabs

fn times(tab: BrowserTab) -> Text {
  tab.texts(css(".message h3")).map(heading => "{heading.last_bytes(5)}").join(" ")
}

test "the stages are counted, and texts are listed as written or as they arrived" {
  tab = open_tab("/")
  tab.click("Texts")
  expect tab.texts(css(".stages li")) == [
    "Pasted 13 texts",
    "Rejoined as 12 messages",
    "Expanded to 51 reports",
    "Replayed, leaving 20 jobs",
  ]
  tab.type("Search texts", "p")
  expect times(tab) == "06:45 07:10 07:30 10:00 12:25 14:15 15:30 16:10"
  tab.click("As they arrived")
  expect times(tab) == "06:45 07:10 10:00 12:25 14:15 07:30 15:30 16:10"
  tab.type("Search texts", "zzz")
  expect tab.is_visible("No text has those words.")
}

test "a text shows what its words were taken to mean, and what came of it" {
  tab = open_tab("/")
  tab.click("Texts")
  tab.type("Search texts", "n2mba")
  expect tab.texts(css(".token small")).join(" ")
    == "written San Miguel fallen pole through broken crossarm and leaning"
  expect tab.texts(css(".findings li")) == [
    "San Miguel 2–4: pole down",
    "San Miguel 6–7, 24: crossarm broken",
    "San Miguel 15: pole leaning",
  ]
  tab.type("Search texts", "0730H")
  expect tab.texts(css(".message header .badge"))
    == ["7 h 35 min late", "old news, already repaired"]
}

test "a text shows which of its numbers aren't poles" {
  tab = open_tab("/")
  add(tab, "yesterday 18:00 Ben: bato purok 2 p3 tumba malapit sa 7-8 kahapon 2 pm")
  tab.click("Texts")
  tab.type("Search texts", "purok")
  expect tab.texts(css(".token:has(small) .typed"))
    == ["bato", "purok 2", "tumba", "7-8", "kahapon", "2 pm"]
  expect tab.texts(css(".token small"))
    == ["Bato", "address", "fallen", "landmark", "written", "written"]
  expect tab.texts(css(".findings li")) == ["Bato 3: pole down"]
}

test "a correction can be taken back long after it was made" {
  tab = open_tab("/")
  tab.click("It's 16")
  tab.reload()
  tab.click("Texts")
  tab.type("Search texts", "1310")
  expect tab.is_visible("Arrived 13:15 as “1310 bato xarm 3, 61 bali”")
  tab.click("Correct Jun's text of 13:10")
  tab.click("Restore")
  expect questions(tab).has("Bato has no pole 61") and totals(tab) == ["5", "4", "915 m"]
}

test "a pole's history has the late text in its proper place" {
  tab = open_tab("/")
  tab.click("San Miguel 2: repaired or OK")
  expect tab.texts(css(".outcome")) == [
    "At 2, pole down: new damage",
    "At 2, pole down: old news, already repaired",
    "At 2, pole up: repaired",
  ]
  expect tab.texts(css(".timeline small")).map(it => "{it.last_bytes(5)}")
    == ["07:20", "15:05", "12:30"]
  tab.click("Close")
  tab.click("Bato 14: pole down; wire down to 15")
  expect tab.texts(css(".outcome")) == [
    "At 14, pole down: new damage",
    "At 13–14, wire down: new damage",
    "At 14–15, wire down: new damage",
    "At 14, pole down: already reported",
  ]
  tab.press("escape")
  tab.click("Bato 1: no report")
  expect tab.is_visible("No report has been counted for this pole.")
}
