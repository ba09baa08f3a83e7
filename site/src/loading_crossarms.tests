import csv
import test_tabs { BrowserTab, css }
import ./page_helpers { add, empty_desk, questions, save_lists, send_truck, tick_poles, totals }
import ./rules/crossarm_helpers { crossarm_lists }
import ./rules/truck_helpers { first_text }

with test_tabs

fn crossarm_tab() -> BrowserTab {
  tab = empty_desk()
  save_lists(tab, crossarm_lists)
  add(tab, "{first_text}. virac 102 tumba")
  tab.click("Work orders")
  tab
}

test "new poles' crossarms are in the load, the rows, the CSV and the copied text" {
  set_time_limit(120s)
  tab = crossarm_tab()
  tab.reload()
  expect totals(tab) == ["4", "4", "120 m"] and questions(tab).is_empty()
  expect tab.texts(css(".line .end")) == ["3 poles, 4 crossarms, 120 m of wire", "1 pole"]
  tab.click("Work orders")
  expect tab.count(css(".order-sheet td", text: "1 pole, 1 crossarm")) == 3
  tab.click("Download CSV")
  rows = csv.rows(tab.downloads()[0].body.utf8_lossy(), ',')
  expect rows[1..].map(row => row[..6].join("|")) == [
    "Bato|3|Replace pole|1|1|0",
    "Bato|3–4|Restring wire|0|0|60",
    "Bato|4|Replace pole|1|1|0",
    "Bato|4–5|Restring wire|0|0|60",
    "Bato|5|Replace pole|1|1|0",
    "Bato|9|Replace crossarm|0|1|0",
    "Bato|12|Straighten pole|0|0|0",
    "Bato||Subtotal|3|4|120",
    "Virac|102|Replace pole|1|0|0",
    "Virac||Subtotal|1|0|0",
    "All lines||Total|4|4|120",
  ]
  tab.click("Copy as a text: Bato")
  expect tab.copied() == """
    Bato
    Replace pole: 3-5
    Straighten pole: 12
    Replace crossarm: 9
    Restring wire: 3-5
    Load: 3 poles, 4 crossarms, 120 m of wire
    """
}

test "a pole's crossarm is ticked, sent, saved and queried with it" {
  set_time_limit(120s)
  tab = crossarm_tab()
  tick_poles(tab, [3, 4])
  expect tab.texts(css(".send-bar p")) == ["2 jobs ticked: 2 poles, 2 crossarms"]
  send_truck(tab, "Ben", left: "2027-01-07T08:00")
  tab.reload()
  tab.click("Trucks")
  expect totals(tab) == ["2", "2", "120 m"]
  expect tab.is_visible("Left Jan 7 08:00 · 2 poles, 2 crossarms")
  expect tab.count(css(".truck td", text: "1 pole, 1 crossarm")) == 2
  add(tab, "Jan 7 12:00 Lito: 0700H bato 3 naitayo na")
  expect questions(tab) == ["Truck 1 (Ben) has 1 pole, 1 crossarm spare"]
}

test "a pole that's left without the crossarm that it counted on is queried" {
  set_time_limit(120s)
  tab = crossarm_tab()
  tab.click("Replace crossarm: Bato 9")
  send_truck(tab, "Ben", left: "2027-01-07T07:00")
  add(tab, "Jan 7 09:05 Jun: 0900H bato 9 tumba")
  tick_poles(tab, [9])
  send_truck(tab, "Jun", left: "2027-01-07T10:00")
  expect totals(tab) == ["4", "3", "120 m"] and questions(tab).is_empty()
  add(tab, "Jan 7 12:00 Ben: 0800H bato xarm 9 npalitan na")
  expect questions(tab) == ["Truck 2 (Jun) may have no crossarm for Bato 9"]
  expect tab.is_visible("1 open query may change this.")
}

test "a replay puts a crossarm up with its pole" {
  set_time_limit(120s)
  tab = crossarm_tab()
  add(tab, """
    Jan 7 07:05 Jun: 0700H bato 9 tumba
    Jan 7 11:05 Ben: 1100H bato 9 naitayo na
    Jan 7 12:05 Ben: 1200H virac 102 naitayo na
    """)
  tab.click("Lines")
  for (step, pole, load) in [
    (1, "crossarm broken", "3 poles, 4 crossarms"),
    (2, "pole down", "4 poles, 4 crossarms"),
    (3, "repaired or OK", "3 poles, 3 crossarms"),
  ] {
    tab.type("Messages replayed", "{step}")
    expect tab.is_visible("Bato 9: {pole}") and tab.is_visible("{load}, 120 m of wire")
  }
}
