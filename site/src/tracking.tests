import test_tabs { BrowserTab, css }
import ./page_helpers {
  add, damaged_tab, fallen_poles, questions, save_lists, send_truck, tab_with_truck, tick_poles,
  totals,
}

with test_tabs

fn fates(tab: BrowserTab) -> List<Text> { tab.texts(css(".truck .badge")) }

fn with_two_trucks() -> BrowserTab {
  tab = tab_with_truck()
  tab.click("Replace crossarm: Bato 9")
  send_truck(tab, "Jun", left: "2027-01-07T09:30")
  tab.click("Trucks")
  tab
}

test "the trucks are listed newest first, with what became of each job" {
  tab = with_two_trucks()
  add(tab, """
    Jan 7 12:00 Lito: 0700H bato 3 naitayo na
    Jan 7 12:05 Ben: 1200H bato 5 naitayo na
    """)
  expect tab.texts(css(".truck hgroup > *")) == [
    "Truck 2 (Jun)",
    "Left Jan 7 09:30 · 1 crossarm",
    "Truck 1 (Ben)",
    "Left Jan 7 08:00 · 3 poles, 60 m of wire",
  ]
  expect tab.texts(css(".truck strong")) == ["Bato 9", "Bato 3", "Bato 4", "Bato 4–5", "Bato 5"]
  expect fates(tab) == ["out", "spare", "out", "out", "used"]
  expect tab.is_visible("Take off truck 1: Replace pole: Bato 3")
  expect not tab.is_visible("Take off truck 1: Replace pole: Bato 5")
  tab.resize(360, 740)
  expect not tab.overflows_horizontally(css("html"))
}

test "a job that's taken off is to load again, and so are a deleted truck's" {
  tab = tab_with_truck()
  tab.click("Trucks")
  tab.click("Take off truck 1: Replace pole: Bato 4")
  tab.click("Back at the depot")
  tab.reload()
  tab.click("Trucks")
  expect totals(tab) == ["1", "1", "60 m"] and tab.is_visible("0 open")
  expect fates(tab) == ["out", "taken off: back at the depot", "out", "out"]
  tab.click("Delete Truck 1 (Ben)")
  expect totals(tab) == ["3", "1", "120 m"] and fates(tab).is_empty()
  tab.click("Undo")
  expect totals(tab) == ["1", "1", "60 m"]
}

test "sending, taking off, deleting and saving a list each say what they did to the load" {
  set_time_limit(120s)
  tab = damaged_tab()
  tick_poles(tab, [3, 4])
  send_truck(tab, "Ben")
  expect tab.is_visible("Truck 1 (Ben) has 2 jobs. Poles 3 → 1.")
  tab.click("Trucks")
  tab.click("Take off truck 1: Replace pole: Bato 4")
  tab.click("Back at the depot")
  expect tab.is_visible("Noted. Poles 1 → 2.")
  tab.click("Delete Truck 1 (Ben)")
  expect tab.is_visible("Truck 1 (Ben) is deleted. Poles 2 → 3.")
  tab.click("Pole lists")
  save_lists(tab, "Bato, 50 m, with crossarms: 1-20")
  expect tab.is_visible("Saved. Crossarms 1 → 4. Meters of wire 120 → 100.")
}

test "one truck can be copied or printed by itself" {
  tab = with_two_trucks()
  tab.click("Copy as a text: Truck 2 (Jun)")
  expect tab.copied()
    == "Truck 2 (Jun), left Jan 7 09:30\nBato\nReplace crossarm: 9\nLoad as sent: 1 crossarm"
  tab.click("Print Truck 1 (Ben)")
  tab.set_printing(true)
  expect tab.is_visible("Truck 1 (Ben)") and tab.is_visible("Bato 4–5")
  expect not tab.is_visible("Truck 2 (Jun)")
  tab.set_printing(false)
  expect tab.is_visible("Truck 2 (Jun)")
}

test "a truck's one query names what's spare, and each can be taken off there" {
  tab = tab_with_truck()
  add(tab, "Jan 7 12:00 Lito: 0700H bato 3-4 naitayo na")
  expect questions(tab) == ["Truck 1 (Ben) has 2 poles spare"] and tab.is_visible("1 open")
  expect tab.texts(css(".query .spare")) == ["Replace pole: Bato 3", "Replace pole: Bato 4"]
  expect tab.is_visible("Added 1 text. The load is unchanged. 1 more query to answer.")
  expect tab.is_visible("1 open query may change this.")
  tab.click("Used elsewhere, from truck 1: Replace pole: Bato 4")
  expect tab.texts(css(".query .spare")) == ["Replace pole: Bato 3"]
  add(tab, "Jan 7 15:05 Jun: 1500H bato 3-4 tumba")
  expect totals(tab) == ["1", "1", "60 m"] and questions(tab).is_empty()
  tab.click("Trucks")
  expect fates(tab) == ["out", "taken off: used elsewhere", "out", "out"]
}

test "a new storm has no truck and no query, and numbers its trucks from 1" {
  tab = tab_with_truck()
  add(tab, "Jan 7 12:00 Lito: 0700H bato 3 naitayo na")
  tab.click("Start over")
  tab.click("With a new storm")
  tab.click("Clear")
  tab.click("Trucks")
  expect questions(tab).is_empty() and tab.count(css(".truck")) == 0
  tab.click("Go to Work orders")
  tab.click("Send a truck")
  expect tab.is_visible("Send truck 1")
}

test "covered jobs are still drawn as damaged, and each is marked" {
  tab = with_two_trucks()
  add(tab, "Jan 7 10:05 Jun: 1000H bato 9 tumba. bato xarm 3 bali")
  tab.click("Lines")
  expect fallen_poles(tab) == ["3", "4", "5", "9"]
  expect tab.texts(css(".spot svg.covered + span")) == ["3", "4", "5"]
  expect tab.texts(css(".spot:has(.snapped.covered) span")) == ["9"]
  expect tab.texts(css(".spot:has(.onward .covered) span")) == ["4"]
  expect tab.count(css(".spot .truck-mark")) == 5
  for label in [
    "Bato 3: pole down (covered by truck 1), crossarm broken; wire down to 4",
    "Bato 4: pole down (covered by truck 1); wire down to 5 (covered by truck 1)",
    "Bato 9: pole down, crossarm broken (covered by truck 2)",
  ] {
    expect tab.is_visible(label)
  }
}

test "a pole's history has the trucks for it and its wire, even once that span isn't listed" {
  set_time_limit(120s)
  tab = with_two_trucks()
  add(tab, "Jan 7 12:05 Ben: 1200H bato 5 naitayo na")
  tab.click("Pole lists")
  save_lists(tab, "Virac: 1-9\nBato, 60 m: 1-4, 4A, 5-20")
  tab.click("Lines")
  tab.click("Bato 5: repaired or OK")
  expect tab.texts(css(".trip > *"))
    == ["Jan 7 08:00 · Truck 1 (Ben)", "Restring wire 4–5: spare", "Replace pole 5: used"]
  tab.click("Close")
  tab.click("Virac 5: no report")
  expect tab.count(css("dialog")) == 1 and tab.count(css(".trip")) == 0
}
