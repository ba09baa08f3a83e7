// What the clerk sees when a sentence is held back. Each check has its own tests among the rules.
import test_tabs { css }
import ./page_helpers { add, details, questions, tab_after, tab_with, tally, totals }
import ./rules/helpers { plain_list }

with test_tabs

test "what's said to be left stays on the load" {
  (text, load, queries) = each(
    ("bato 3-5 ok na, kawad na lang", "3 / 0 / 120 m", 1),
    ("bato 3-5 ayos na, kawad pa", "3 / 0 / 120 m", 1),
    ("bato 3-5 ok na, poste na lang", "3 / 0 / 120 m", 1),
    ("naitayo na bato 4, 5 naman", "3 / 0 / 120 m", 1),
    ("bato 3-5 naitayo na, putol pa kawad", "0 / 0 / 120 m", 0),
    ("bato 4 naitayo na, 5 naman naitayo na", "1 / 0 / 120 m", 0),
  )
  expect tally(tab_after("bato putol kawad 3-5. bato 3-5 tumba", text)) == (load, queries)
}

test "a count that's smaller than its range stays queried, until the text is corrected" {
  tab = tab_after("bato 1-10 tumba", each("bato 1-10, 3 poles erected", "bato 1-10 need 2 xarms"))
  tab.click("It's a quantity")
  for _ in 0..2 {
    expect tally(tab) == ("10 / 0 / 0 m", 1) and questions(tab)[0].starts_with("Which ones")
    tab.reload()
  }

  tab.click("Correct it")
  tab.type("What it should say", "1000H bato 2-4 erected")
  tab.click("Save")
  expect tally(tab) == ("7 / 0 / 0 m", 0)
}

test "a count of the whole range is no longer queried, once it's called a quantity" {
  (text, load) = each(
    ("bato 1-3, 3 poles erected", "7 / 0 / 0 m"),
    ("bato wire 3-5 cut 2 spans", "10 / 0 / 120 m"),
  )
  tab = tab_after("bato 1-10 tumba", text)
  tab.click("It's a quantity")
  expect tally(tab) == (load, 0)
}

test "a crew's own qty is a quantity, and holds its sentence if it's too small" {
  set_time_limit(120s)
  tab = tab_with("Jan 7 06:05 Ana: 0600H bato 1-10 tumba", pole_list: plain_list)
  add(tab, "Jan 7 10:05 Ben: 1000H bato 1-3 qty 3 poles erected")
  expect tally(tab) == ("7 / 0 / 0 m", 0)
  add(tab, "Jan 7 11:05 Ben: 1100H bato 4-10 qty 2 poles erected")
  expect totals(tab) == ["7", "0", "0 m"]
  expect questions(tab) == ["Which ones are meant in “bato 4-10 qty 2 poles erected”?"]
  tab.click("Texts")
  (words, glosses) = (tab.texts(css(".token:has(small) .typed")), tab.texts(css(".token small")))
  for count in ["qty 3", "qty 2"] {
    expect words.find(count) is some(at) and glosses[at] == "a quantity"
  }
}

test "work that's partly done closes nothing, and is queried" {
  (text, load, queries) = each(
    ("bato 3-5, 2 of 3 erected", "4 / 0 / 0 m", 1),
    ("bato 3-5 1/3 done", "4 / 0 / 0 m", 1),
    ("bato 3-5 10% done", "4 / 0 / 0 m", 1),
    ("bato 3-5 50% done", "4 / 0 / 0 m", 1),
    ("bato 3/4 naitayo na", "2 / 0 / 0 m", 0),
  )
  expect tally(tab_after("bato 3-5, 50 tumba", text)) == (load, queries)
}

test "a share is asked about as a share, and not as a pole or a quantity" {
  tab = tab_with("Jan 7 06:05 Ana: 0600H bato 3-5 tumba", pole_list: plain_list)
  add(tab, "Jan 7 10:05 Ben: 1000H bato 3-5, 2 of 3 poles erected")
  expect totals(tab) == ["3", "0", "0 m"]
  expect questions(tab) == ["What does “bato 3-5, 2 of 3 poles erected” report?"]
  expect details(tab) == [
    "It gives a fraction or a percentage, and doesn't say which ones are meant. It isn't counted.",
  ]
}

test "poles that are named after another part aren't ordered as that part" {
  (text, load, queries) = each(
    ("bato wire 3-5 and poles 7-9 down", "0 / 0 / 0 m", 1),
    ("bato bali xarm 6 at poste 9", "0 / 0 / 0 m", 1),
    ("bato wire between poles 3 and 5 down", "0 / 0 / 120 m", 0),
    ("bato putol kawad poste 3-5", "0 / 0 / 120 m", 0),
    ("bato xarm 6 at 9 bali", "0 / 2 / 0 m", 0),
  )
  expect tally(tab_with("Jan 7 10:05 Ben: 1000H {text}")) == (load, queries)
}
