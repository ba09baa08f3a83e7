// Texts that could be misread, so that work that's still to do would drop off the load.
import test_tabs { BrowserTab }
import ./page_helpers {
  add, fallen_poles, open_saved_desk, questions, tab_after, tab_with, tally, totals,
}
import ./rules/helpers { news_asked }

with test_tabs

test "what's said to be left stays on the load" {
  (text, load, queries) = each(
    ("bato 3-5 ok na, kawad na lang", "3 / 0 / 120 m", 1),
    ("bato 3-5 ayos na, kawad pa", "3 / 0 / 120 m", 1),
    ("bato 3-5 ok na, poste na lang", "3 / 0 / 120 m", 1),
    ("naitayo na bato 4, 5 naman", "3 / 0 / 120 m", 1),
    ("bato 3-5 naitayo na, putol pa kawad", "0 / 0 / 120 m", 0),
    ("bato 4 naitayo na, 5 naman naitayo na", "1 / 0 / 120 m", 0),
  )
  expect tally(tab_after("bato putol kawad 3-5. bato 3-5 tumba", text)) == (load, queries)
}

test "a count that's smaller than its range stays queried, until the text is corrected" {
  tab = tab_after("bato 1-10 tumba", each("bato 1-10, 3 poles erected", "bato 1-10 need 2 xarms"))
  tab.click("It's a quantity")
  for _ in 0..2 {
    expect tally(tab) == ("10 / 0 / 0 m", 1) and questions(tab)[0].starts_with("Which ones")
    tab.reload()
  }

  tab.click("Correct it")
  tab.type("What it should say", "1000H bato 2-4 erected")
  tab.click("Save")
  expect tally(tab) == ("7 / 0 / 0 m", 0)
}

test "a count of the whole range is no longer queried, once it's called a quantity" {
  (text, load) = each(
    ("bato 1-3, 3 poles erected", "7 / 0 / 0 m"),
    ("bato wire 3-5 cut 2 spans", "10 / 0 / 120 m"),
  )
  tab = tab_after("bato 1-10 tumba", text)
  tab.click("It's a quantity")
  expect tally(tab) == (load, 0)
}

test "work that's partly done closes nothing, and is queried" {
  (text, load, queries) = each(
    ("bato 3-5, 2 of 3 erected", "4 / 0 / 0 m", 1),
    ("bato 3-5 1/3 done", "4 / 0 / 0 m", 1),
    ("bato 3-5 10% done", "4 / 0 / 0 m", 1),
    ("bato 3-5 50% done", "4 / 0 / 0 m", 1),
    ("bato 3/4 naitayo na", "2 / 0 / 0 m", 0),
  )
  expect tally(tab_after("bato 3-5, 50 tumba", text)) == (load, queries)
}

test "a part's mark may follow the time" {
  (first, second) = each(("1400H", ""), ("Nov 12 1400H", ""), ("1400H", "1400H"))
  tab = tab_with("""
    Nov 12 06:05 Ana: 0600H bato 1-7 tumba
    Nov 12 14:05 Ana: {first} 1/2 bato 5-7 naitayo na,
    """)
  expect (totals(tab), questions(tab)) == (["7", "0", "0 m"], ["Where is part 2 of 2?"])
  add(tab, "Nov 12 14:06 Ana: {second} 2/2 bato xarm 9 bali")
  expect (tally(tab), fallen_poles(tab)) == (("4 / 1 / 0 m", 0), ["1", "2", "3", "4"])
}

test "1/2 is two poles after the line's name, or after the time if the clerk says so" {
  is_named_first = each(true, false)
  text = if is_named_first { "bato 1/2 tumba" } else { "1/2 tumba sa bato" }
  tab = tab_with("Nov 12 14:05 Ana: 1400H {text}")
  if not is_named_first { tab.click("It's whole, and “1/2” is a date or poles") }
  expect (tally(tab), fallen_poles(tab)) == (("2 / 0 / 0 m", 0), ["1", "2"])
}

test "poles that are named after another part aren't ordered as that part" {
  (text, load, queries) = each(
    ("bato wire 3-5 and poles 7-9 down", "0 / 0 / 0 m", 1),
    ("bato bali xarm 6 at poste 9", "0 / 0 / 0 m", 1),
    ("bato wire between poles 3 and 5 down", "0 / 0 / 120 m", 0),
    ("bato putol kawad poste 3-5", "0 / 0 / 120 m", 0),
    ("bato xarm 6 at 9 bali", "0 / 2 / 0 m", 0),
  )
  expect tally(tab_with("Jan 7 10:05 Ben: 1000H {text}")) == (load, queries)
}

fn tab_after_repair(text: Str) -> BrowserTab {
  tab_with("""
    Jan 7 06:05 Ana: 0600H bato 5 tumba
    Jan 7 09:05 Lito: 0900H bato 5 naitayo na
    Jan 7 15:00 Jun: 1400H {text}
    """)
}

test "a misspelled day reopens a repair only if the clerk says that it's new damage" {
  tab = tab_after_repair("{each("khpon", "khpon.")} bato 5 tumba")
  expect (totals(tab), questions(tab))
    == (["0", "0", "0 m"], ["What's meant by “khpon”?", news_asked])
  tab.click("New damage")
  for _ in 0..2 {
    expect tally(tab) == ("1 / 0 / 0 m", 1)
    tab.reload()
  }
}

test "a misspelled day that's corrected is old news" {
  tab = tab_after_repair("khpon bato 5 tumba")
  tab.click("More answers: What's meant by “khpon”?")
  tab.click("Correct the text")
  tab.type("What it should say", "1400H kahapon bato 5 tumba")
  tab.click("Save")
  expect tally(tab) == ("0 / 0 / 0 m", 0)
}

test "a strange word holds back a reopening until it's ignored, and never a new job" {
  tab = tab_after_repair("grabe bato 5 tumba")
  expect tally(tab) == ("0 / 0 / 0 m", 2)
  tab.click("Always ignore it")
  expect tally(tab) == ("1 / 0 / 0 m", 0)
  add(tab, "Jan 7 15:00 Jun: 1400H khpon bato 9 tumba")
  expect (fallen_poles(tab), questions(tab)) == (["5", "9"], ["What's meant by “khpon”?"])
}

// The page saved this before strange words held anything back. Its clerk had pressed "New damage".
const answered_desk = `{"pole_list":"Bato, 60 m: 1-120","inbox":[`
  + `{"arrived":29988545,"sender":"Lito","text":"0900H bato 5 naitayo na","paste":0},`
  + `{"arrived":29988900,"sender":"Jun","text":"grabe bato 5 tumba","paste":0}],`
  + `"notes":{"1":{"dating":{"time_words":"","written":{"minute":29988900,"is_exact":true}}}}}`

test "an old desk keeps the clerk's word that a text with a strange word is new damage" {
  tab = open_saved_desk(answered_desk)
  expect (fallen_poles(tab), questions(tab)) == (["5"], ["What's meant by “grabe”?"])
}
