import test_tabs { css }
import ./page_helpers {
  add, fallen_poles, join_first, plain_tab, questions, tab_with, tally, totals,
}

with test_tabs

test "the clerk joins halves that came hours apart, having seen how each join would read" {
  tab = plain_tab()
  rows = """
    Jan 7 08:00 Ben: 1/2 0755H bato 3-5
    Jan 7 11:00 Ben: 2/2 ok na
    Jan 7 14:00 Ben: 2/2 tumba
    Jan 7 16:00 Ben: 1/2 1055H bato 9
    """
  for paste in rows.lines().chunks(each(4, 1)) { add(tab, paste.join("\n")) }
  expect totals(tab) == ["0", "0", "0 m"] and questions(tab).size == 4
  expect tab.texts(css(".query:first-child button"))[..2] == [
    "Join with Jan 7 11:00: “0755H bato 3-5 ok na”",
    "Join with Jan 7 14:00: “0755H bato 3-5 tumba”",
  ]
  join_first(tab, "Join with Jan 7 14:00: “0755H bato 3-5 tumba”")
  join_first(tab, "Join with Jan 7 16:00: “1055H bato 9 ok na”")
  for _ in 0..2 {
    expect totals(tab) == ["3", "0", "0 m"] and questions(tab).is_empty()
    expect fallen_poles(tab) == ["3", "4", "5"]
    expect tab.texts(css(".spot .repaired + span")) == ["9"]
    tab.reload()
  }
}

test "an ending that's a minute over the hour is joined in one click" {
  tab = plain_tab()
  add(tab, "Jan 7 08:00 Ben: 1/2 0755H bato 3-5\nJan 7 09:01 Ben: 2/2 tumba")
  expect totals(tab)[0] == "0"
  join_first(tab, "Join with Jan 7 09:01: “0755H bato 3-5 tumba”")
  expect totals(tab)[0] == "3" and questions(tab).is_empty()
}

test "a text that's taken apart stays apart, until that's undone or the clerk joins it" {
  tab = plain_tab()
  add(tab, "Jan 7 08:00 Ben: 1/2 0755H bato 3-5\nJan 7 09:00 Ben: 2/2 tumba")
  expect totals(tab)[0] == "3" and questions(tab).is_empty()
  held: List<Text> = ["Where is part 2 of 2?", "Where is part 1 of 2?"]
  tab.click("Texts")
  tab.click("Correct Ben's text of 07:55")
  tab.click("Take apart")
  expect totals(tab)[0] == "0" and questions(tab) == held
  tab.click("Undo")
  expect totals(tab)[0] == "3" and questions(tab).is_empty()
  tab.click("Redo")
  tab.reload()
  add(tab, "Jan 7 09:00 Ben: 2/2 tumba\nJan 7 09:10 Ana: bato 9 ok")
  expect totals(tab)[0] == "0" and questions(tab) == held
  join_first(tab, "Join with Jan 7 09:00: “0755H bato 3-5 tumba”")
  expect totals(tab)[0] == "3" and questions(tab).is_empty()
}

test "a part's mark may follow the time" {
  (first, second) = each(("1400H", ""), ("Nov 12 1400H", ""), ("1400H", "1400H"))
  tab = tab_with("""
    Nov 12 06:05 Ana: 0600H bato 1-7 tumba
    Nov 12 14:05 Ana: {first} 1/2 bato 5-7 naitayo na,
    """)
  expect (totals(tab), questions(tab)) == (["7", "0", "0 m"], ["Where is part 2 of 2?"])
  add(tab, "Nov 12 14:06 Ana: {second} 2/2 bato xarm 9 bali")
  expect (tally(tab), fallen_poles(tab)) == (("4 / 1 / 0 m", 0), ["1", "2", "3", "4"])
}

test "1/2 is two poles after the line's name, or after the time if the clerk says so" {
  is_named_first = each(true, false)
  text = if is_named_first { "bato 1/2 tumba" } else { "1/2 tumba sa bato" }
  tab = tab_with("Nov 12 14:05 Ana: 1400H {text}")
  if not is_named_first { tab.click("It's whole, and “1/2” is a date or poles") }
  expect (tally(tab), fallen_poles(tab)) == (("2 / 0 / 0 m", 0), ["1", "2"])
}
