import test_tabs { BrowserTab, css, wait }
import ./page_helpers { add, fallen_poles, open_saved_desk, plain_tab, questions, totals }

with test_tabs

fn join_first(tab: BrowserTab, label: Str) {
  wait(1s)
  tab.click(css(".query:first-child button", text: label))
}

test "the clerk joins halves that came hours apart, having seen how each join would read" {
  tab = plain_tab()
  rows = """
    Jan 7 08:00 Ben: 1/2 0755H bato 3-5
    Jan 7 11:00 Ben: 2/2 ok na
    Jan 7 14:00 Ben: 2/2 tumba
    Jan 7 16:00 Ben: 1/2 1055H bato 9
    """
  for paste in rows.lines().chunks(each(4, 1)) { add(tab, paste.join("\n")) }
  expect totals(tab) == ["0", "0", "0 m"] and questions(tab).size == 4
  expect tab.texts(css(".query:first-child button"))[..2] == [
    "Join with Jan 7 11:00: “0755H bato 3-5 ok na”",
    "Join with Jan 7 14:00: “0755H bato 3-5 tumba”",
  ]
  join_first(tab, "Join with Jan 7 14:00: “0755H bato 3-5 tumba”")
  join_first(tab, "Join with Jan 7 16:00: “1055H bato 9 ok na”")
  for _ in 0..2 {
    expect totals(tab) == ["3", "0", "0 m"] and questions(tab).is_empty()
    expect fallen_poles(tab) == ["3", "4", "5"]
    expect tab.texts(css(".spot .repaired + span")) == ["9"]
    tab.reload()
  }
}

test "an ending that's a minute over the hour is joined in one click" {
  tab = plain_tab()
  add(tab, "Jan 7 08:00 Ben: 1/2 0755H bato 3-5\nJan 7 09:01 Ben: 2/2 tumba")
  expect totals(tab)[0] == "0"
  join_first(tab, "Join with Jan 7 09:01: “0755H bato 3-5 tumba”")
  expect totals(tab)[0] == "3" and questions(tab).is_empty()
}

test "a text that's taken apart stays apart, until that's undone or the clerk joins it" {
  tab = plain_tab()
  add(tab, "Jan 7 08:00 Ben: 1/2 0755H bato 3-5\nJan 7 09:00 Ben: 2/2 tumba")
  expect totals(tab)[0] == "3" and questions(tab).is_empty()
  held: List<Text> = ["Where is part 2 of 2?", "Where is part 1 of 2?"]
  tab.click("Texts")
  tab.click("Correct Ben's text of 07:55")
  tab.click("Take apart")
  expect totals(tab)[0] == "0" and questions(tab) == held
  tab.click("Undo")
  expect totals(tab)[0] == "3" and questions(tab).is_empty()
  tab.click("Redo")
  tab.reload()
  add(tab, "Jan 7 09:00 Ben: 2/2 tumba\nJan 7 09:10 Ana: bato 9 ok")
  expect totals(tab)[0] == "0" and questions(tab) == held
  join_first(tab, "Join with Jan 7 09:00: “0755H bato 3-5 tumba”")
  expect totals(tab)[0] == "3" and questions(tab).is_empty()
}

// The page saved this when it joined parts up to a day apart. Its clerk had corrected one such
// text, and had joined the last two parts by hand.
const slow_desk = `{"pole_list":"Bato, 60 m: 1-20","inbox":[`
  + `{"arrived":29988480,"sender":"Ben","text":"1/2 0755H bato 31","paste":0},`
  + `{"arrived":29988660,"sender":"Ben","text":"2/2 tumba","paste":0},`
  + `{"arrived":29988480,"sender":"Ana","text":"1/2 0750H bato 9","paste":0},`
  + `{"arrived":29990100,"sender":"Ana","text":"2/2 tumba","paste":0}],`
  + `"links":[{"one":2,"other":3}],`
  + `"notes":{"0+1":{"wording":"0755H bato 13 tumba","settled":[],"is_set_aside":false}},`
  + `"taught":[],"is_sample":false}`

test "an old desk keeps the clerk's join, and a slow one's correction once that's confirmed" {
  tab = open_saved_desk(slow_desk)
  expect fallen_poles(tab) == ["9"] and questions(tab).size == 2
  join_first(tab, "Join with Jan 7 11:00: “0755H bato 13 tumba”")
  expect fallen_poles(tab) == ["9", "13"] and questions(tab).is_empty()
}
