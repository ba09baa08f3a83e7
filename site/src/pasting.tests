import test_tabs { css, open_tab, role }
import ./page_helpers { add, totals }

with test_tabs

test "a repeat, a late text and a wrong pole all leave the load as it was" {
  tab = open_tab("/")
  (trial, more) =
    each(("A repeat", ""), ("A late one", ""), ("A wrong pole", " 1 more query to answer."))
  tab.click(trial)
  tab.click("Add texts")
  expect tab.is_visible("Added 1 text. The load is unchanged.{more}")
  expect totals(tab) == ["5", "4", "915 m"] and tab.value("Texts to add") == ""
}

test "a repair lightens the load, which is kept, and can be undone and redone" {
  tab = open_tab("/")
  expect tab.is_disabled("Undo") and tab.is_disabled("Add texts")
  tab.click("A repair")
  tab.click("Add texts")
  expect tab.is_visible("Added 1 text. Poles 5 → 2.")
  tab.click("Undo")
  expect totals(tab) == ["5", "4", "915 m"]
  tab.click("Redo")
  tab.reload()
  expect totals(tab) == ["2", "4", "915 m"]
}

test "texts that were pasted before are skipped" {
  tab = open_tab("/")
  add(tab, "yesterday 17:00 Ben: bato 1 tumba")
  add(tab, "yesterday 17:00 Ben: bato 1 tumba\n17:05 Ben: bato lagot 1-2")
  expect tab.is_visible("Added 1 text, and skipped 1 already here. Meters of wire 915 → 1,035.")
  expect totals(tab) == ["6", "4", "1,035 m"]
}

test "a row with no time stays in the box, until it's added as just arrived" {
  tab = open_tab("/")
  add(tab, "yesterday 17:00 Ben: bato 1 tumba\nbato xarm 2 bali")
  expect totals(tab) == ["6", "4", "915 m"] and tab.value("Texts to add") == "bato xarm 2 bali"
  tab.click("Add as just arrived")
  expect totals(tab) == ["6", "5", "915 m"] and not tab.is_visible("Add as just arrived")
}

test "two tabs share one desk, and neither can undo the other's work" {
  (first, second) = (open_tab("/"), open_tab("/"))
  second.type("Texts to add", "yesterday 17:00 Ana: baras 101 tumba")
  add(first, "yesterday 17:00 Ben: bato 1 tumba")
  second.click("Add texts")
  expect totals(first) == ["7", "4", "915 m"] and totals(second) == totals(first)
  expect first.is_disabled("Undo")
}

test "a row with a colon but no sender keeps the report that's before the colon" {
  tab = open_tab("/")
  add(tab, "bato 1 tumba, tagilid: bato 2")
  tab.click("Add as just arrived")
  expect totals(tab)[0] == "6"
}
