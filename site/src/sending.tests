import csv
import test_tabs { BrowserTab, css, open_blank_tab, open_tab }
import ./page_helpers {
  add, damaged_tab, questions, save_lists, send_truck, tab_with_truck, tick_poles, totals,
}

with test_tabs

fn ticked(tab: BrowserTab) -> Text { tab.texts(css(".send-bar p"))[0] }

fn trucks_by_row(tab: BrowserTab) -> List<Text> {
  tab.texts(css(".order-sheet tbody tr[aria-rowindex] td:last-child"))
}

test "a truck's jobs leave the load, but keep their rows" {
  tab = tab_with_truck()
  tab.click("Undo")
  expect totals(tab) == ["3", "1", "120 m"]
  tab.click("Redo")
  tab.reload()
  expect totals(tab) == ["0", "1", "60 m"] and questions(tab).is_empty()
  expect tab.texts(css(".line .end")) == ["1 crossarm, 60 m of wire"]
  tab.click("Work orders")
  ben = "Truck 1 (Ben)"
  expect trucks_by_row(tab) == [ben, "", ben, ben, ben, "", ""]
  expect tab.count(css("tbody input")) == 3
  tab.click("Download CSV")
  rows = csv.rows(tab.downloads()[0].body.utf8_lossy(), ',')
  expect rows.size == 10 and rows[1..8].map(row => row[8]) == trucks_by_row(tab)
  expect [3, 4, 5].map(
    column => rows[1..8].sum(row => row[column].to_int() else panic("no number"))
  ) == [0, 1, 60]
}

test "the clerk ticks singly or by the line, and sees what that adds up to" {
  tab = tab_with_truck()
  add(tab, "Jan 7 09:05 Jun: 0900H bato 4-6 tumba")
  tab.click("Tick all on Bato")
  expect ticked(tab) == "4 jobs ticked: 1 pole, 1 crossarm, 60 m of wire"
  tick_poles(tab, [6])
  expect ticked(tab) == "3 jobs ticked: 1 crossarm, 60 m of wire"
  expect not tab.is_checked("Tick all on Bato")
  tab.click("Tick all on Bato")
  send_truck(tab, "Jun")
  expect totals(tab) == ["0", "0", "0 m"] and ticked(tab) == "Tick the jobs that go on a truck."
  expect trucks_by_row(tab).count(it => it == "Truck 2 (Jun)") == 4
}

test "a truck that's refused isn't made, and the page says why" {
  damaged_tab().close()

  // It's just after 09:00 on March 1 in UTC, which is 17:00 in Manila.
  tab = open_blank_tab()
  tab.set_time_zone("Asia/Manila")
  tab.visit("/")
  tab.click("Work orders")
  send_truck(tab, "Ben")
  expect tab.texts(css("dialog .alert")) == ["Tick at least one job that's still to load."]
  tab.click("Cancel")
  tick_poles(tab, [3])
  send_truck(tab, " ")
  expect tab.texts(css("dialog .alert")) == ["Name the crew."]
  tab.type("Crew", "Ben")
  tab.type("When it left", "2027-03-01T17:01")
  tab.click("Send")
  expect tab.texts(css("dialog .alert"))
    == ["That time is after now. A truck can't have left in the future."]
  expect totals(tab) == ["3", "1", "120 m"]
  tab.type("When it left", "2027-03-01T17:00")
  tab.click("Send")
  expect totals(tab) == ["2", "1", "120 m"] and trucks_by_row(tab)[0] == "Truck 1 (Ben)"
}

test "what another tab has sent or repaired meanwhile doesn't go on the truck" {
  set_time_limit(120s)
  first = damaged_tab()
  tick_poles(first, [3, 4, 5])
  first.click("Send a truck")
  first.type("Crew", "Ben")
  second = open_tab("/")
  second.click("Work orders")
  tick_poles(second, [4])
  send_truck(second, "Jun")
  add(second, "Jan 7 07:35 Lito: 0730H bato 3 naitayo na")
  first.click("Send")
  expect trucks_by_row(first) == ["", "Truck 1 (Jun)", "", "Truck 2 (Ben)", "", ""]
  expect totals(first) == ["0", "1", "120 m"] and questions(first).is_empty()
}

test "a tick stays with its pole when the lists change, and goes when the job does" {
  tab = damaged_tab()
  tick_poles(tab, [3, 4])
  tab.click("Pole lists")
  save_lists(tab, "Virac: 101-110\nBato Norte (Bato), 60 m: 20-1")
  tab.click("Work orders")
  add(tab, "Jan 7 07:35 Lito: 0730H bato 3 naitayo na")
  add(tab, "Jan 7 15:05 Jun: 1500H bato 3 tumba")
  expect ticked(tab) == "1 job ticked: 1 pole" and tab.is_checked("Replace pole: Bato Norte 4")
}

test "a covered row's truck is in sight without scrolling sideways, in any window" {
  set_time_limit(120s)
  tab = damaged_tab()
  tick_poles(tab, [3, 4])
  send_truck(tab, "Mang Benedicto Villanueva")
  for width in [390, 640, 960, 1000, 1200, 1300] {
    tab.resize(width, 2400)
    sheet = tab.bounding_box(css(".order-sheet"))
    trucks = tab.bounding_boxes(css("td", text: "Truck 1 (Mang Benedicto Villanueva)"))
    expect trucks.size == 2 and trucks.all(it => it.x + it.width <= sheet.x + sheet.width)
    expect not tab.overflows_horizontally(css("html"))
  }
}
