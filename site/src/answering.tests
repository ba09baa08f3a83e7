import test_tabs { css, open_tab, role }
import ./page_helpers { add, leaning_poles, questions, totals }

with test_tabs

const wrong_pole = "Bato has no pole 61"

test "each of the sample's queries is answered with a click or two" {
  tab = open_tab("/")
  expect questions(tab)
    == [wrong_pole, "What's meant by “hapay”?", "Is this new damage, or old news?"]
  expect tab.texts(css(".query mark")) == ["61"]
  tab.click("It's 16")
  expect tab.is_visible("Noted. Crossarms 4 → 5.")
  tab.click("“hapay” means…")
  tab.click("Damage")
  tab.click("leaning")
  expect leaning_poles(tab) == ["18", "15", "114"]
  tab.click("New damage")
  expect totals(tab) == ["6", "5", "915 m"] and tab.is_visible("0 open")
}

test "a correction shows how it will be read, and does nothing until it's saved" {
  tab = open_tab("/")
  tab.click("More answers: {wrong_pole}")
  tab.click("Correct the text")
  tab.type("What it should say", "1310 bato xarm 3-5, 9 bali")
  expect tab.texts(css("dialog .findings li")) == ["Bato 3–5, 9: crossarm broken"]
  (button, crossarms) = each(("Cancel", "4"), ("Save", "7"), ("Set aside", "3"))
  tab.click(button)
  expect totals(tab)[1] == crossarms and tab.count(css("dialog")) == 0
}

test "a query can be texted back to its crew, or dismissed" {
  tab = open_tab("/")
  tab.click("More answers: {wrong_pole}")
  tab.click("Copy the question, to text back")
  expect tab.copied() == "Paki-check po: Bato has no pole 61 (re: 1310 bato xarm 3, 61 bali)"
  tab.click("More answers: {wrong_pole}")
  tab.click(role(:menuitem, "Dismiss"))
  expect not questions(tab).has(wrong_pole) and totals(tab) == ["5", "4", "915 m"]
}

test "the clerk pairs up split texts that arrived together" {
  tab = open_tab("/")
  add(tab, """
    yesterday 18:00 Ben: 1/2 bato 1-2
    18:00 Ben: 1/2 bato 5
    18:00 Ben: 2/2 xarm bali
    18:00 Ben: 2/2 tumba
    """)
  expect totals(tab) == ["5", "4", "915 m"]
  tab.click(css(".query:nth-child(4) button", text: "Join with Feb 28 18:00: “bato 1-2 tumba”"))
  expect totals(tab) == ["7", "5", "915 m"] and questions(tab).size == 3
}

test "a pole loses its question mark once the report is called old news" {
  tab = open_tab("/")
  expect tab.is_visible("Baras 103: repaired, but queried; wire down to 104")
  tab.click("Old news")
  expect tab.is_visible("Baras 103: repaired or OK; wire down to 104")
}

test "a double click answers just one query" {
  tab = open_tab("/")
  add(tab, "yesterday 18:00 Ben: bato 71 tumba\n18:01 Ben: bato 91 tumba")
  tab.double_click("It's 17")
  expect totals(tab)[0] == "6" and questions(tab).has("Bato has no pole 91")
}
