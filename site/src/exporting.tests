import csv
import test_tabs { css, open_tab }
import ./page_helpers { add }

with test_tabs

test "a line's orders go along it, and name everyone who reported each" {
  tab = open_tab("/")
  tab.click("Work orders")
  expect tab.texts(css(".overall > *"))
    == ["All lines: 5 poles, 4 crossarms, 915 m of wire", "3 open queries may change this."]
  cells = tab.texts(css(".order-sheet:first-of-type tbody td"))
  rows = cells
    .filter(cell => not cell.is_empty())
    .chunks(5)
    .list()
    .map(row => "{row[..3].join("|")}|{row[3].last_bytes(5)}|{row[4]}")
  expect rows == [
    "3|Replace crossarm|1 crossarm|13:10|Jun",
    "12–12A|Restring wire|120 m of wire|06:45|Mang Ben",
    "12A|Replace pole|1 pole|06:45|Mang Ben",
    "12A–13|Restring wire|120 m of wire|06:45|Mang Ben",
    "13|Replace pole|1 pole|06:45|Mang Ben, Jun",
    "13–14|Restring wire|120 m of wire|06:45|Mang Ben",
    "14|Replace pole|1 pole|06:45|Mang Ben, Jun",
    "14–15|Restring wire|120 m of wire|06:45|Mang Ben",
    "18|Straighten pole|nothing to load|09:15|Jun",
  ]
}

test "a pole that falls again is put down to the new report alone" {
  tab = open_tab("/")
  add(tab, "yesterday 18:00 Nena: 1755H sm 2 tumba ulit")
  tab.click("Work orders")
  row = tab.texts(css(".order-sheet:nth-of-type(2) tbody td")).filter(cell => not cell.is_empty())
  expect row[..2] == ["2", "Replace pole"] and row[3].ends_with("17:55") and row[4] == "Nena"
}

test "the CSV has each job, each line's subtotal and the total" {
  tab = open_tab("/")
  tab.click("Work orders")
  tab.click("Download CSV")
  rows = csv.rows(tab.downloads()[0].body.utf8_lossy(), ',').map(row => row[..6].join("|"))
  expect rows[0] == "Line|Pole|Job|Poles|Crossarms|Wire (m)"
  expect rows[17..] == [
    "San Miguel||Subtotal|1|2|300",
    "Baras|102–103|Restring wire|0|0|45",
    "Baras|103–104|Restring wire|0|0|45",
    "Baras|104|Replace pole|1|0|0",
    "Baras|104–105|Restring wire|0|0|45",
    "Baras|110|Replace crossarm|0|1|0",
    "Baras||Subtotal|1|1|135",
    "All lines||Total|5|4|915",
    "3 open queries may change this.|||||",
  ]
}

test "the orders can be copied as a text, for one line or for all" {
  tab = open_tab("/")
  add(tab, "yesterday 18:00 Ana: 1800 baras 101-118 ok na. bato 1-20 ok na")
  tab.click("Work orders")
  tab.click("Copy as a text: San Miguel")
  san_miguel = """
    San Miguel
    Replace pole: 4
    Straighten pole: 15
    Replace crossarm: 7, 24
    Restring wire: 22-10
    Load: 1 pole, 2 crossarms, 300 m of wire
    """
  expect tab.copied() == san_miguel
  tab.click("Copy all")
  expect tab.copied()
    == "Bato\nNo work outstanding\n\n{san_miguel}\n\nBaras\nNo work outstanding\n\n"
      + "All lines: 1 pole, 2 crossarms, 300 m of wire\n\n2 open queries may change this."
}
