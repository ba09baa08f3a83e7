import test_tabs { BrowserTab, css, open_tab, wait }
import ./page_helpers { add, fallen_poles, tab_with_truck, totals }

with test_tabs

fn fallen(tab: BrowserTab) -> Text { fallen_poles(tab).join(" ") }

test "the slider winds back the drawings, but never the load" {
  tab = open_tab("/")
  tab.type("Messages replayed", "2")
  expect fallen(tab) == "11 12 12A 13 14 2 3 4" and tab.is_visible("Looking back")
  expect totals(tab) == ["5", "4", "915 m"]
  tab.type("Messages replayed", "0")
  expect fallen(tab) == "" and tab.is_visible("Before any report")
  tab.click("Back to now")
  expect fallen(tab) == "12A 13 14 4 104" and tab.is_visible("Latest report")
}

test "a replay can be paused, and ends at the present" {
  tab = open_tab("/")
  tab.click("Replay")
  expect fallen(tab) == "11 12 12A 13 14"
  wait(3s)
  tab.click("Pause")
  wait(1m)
  expect tab.value("Messages replayed") == "2"
  tab.click("Replay")
  wait(1m)
  expect fallen(tab) == "12A 13 14 4 104" and not tab.is_visible("Pause")
}

test "adding a text in the middle of a replay goes back to the present" {
  tab = open_tab("/")
  tab.click("Replay")
  add(tab, "yesterday 18:00 Ben: bato 1 tumba")
  expect fallen(tab) == "1 12A 13 14 4 104"
  wait(3s)
  expect tab.value("Messages replayed") == "12" and tab.is_visible("Replay")
}

test "a replay marks a truck's jobs only from when it left" {
  tab = tab_with_truck()
  add(tab, "Jan 7 09:05 Jun: 0900H bato 6 tumba\nJan 7 12:05 Ben: 1200H bato 5 naitayo na")
  tab.click("Lines")
  for (step, covered) in [("1", ""), ("2", "3 4 5"), ("3", "3 4")] {
    tab.type("Messages replayed", step)
    expect tab.texts(css(".spot svg.covered + span")).join(" ") == covered
  }
}
