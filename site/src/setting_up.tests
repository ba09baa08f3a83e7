import test_tabs { css, open_tab }
import ./page_helpers {
  add, broken_crossarms, cut_spans, empty_desk, fallen_poles, field, leaning_poles, questions,
  save_lists, tally, totals,
}
import ./rules/helpers { news_asked }
import ./rules/plain_model { Task, materials, queries_on, to_do }
import ./rules/random_storms { Feeder, pole_list, random_storm, shuffled_rows }

with test_tabs

test "texts are read again whenever the pole lists change" {
  tab = empty_desk()
  add(tab, "09:00 Ben: virac 2-4 tumba, lagot 2-4")
  expect questions(tab) == ["What's meant by “virac”?"]
  save_lists(tab, "Virac: 1-3")
  expect questions(tab) == ["Virac has no pole 4"]
  save_lists(tab, "Virac, 40 m, 2 wires: 1-3, 3A, 4")
  expect tab.texts(css(".listed :is(span, p)"))
    == ["5 poles, and 80 m of wire to a span", "1 › 2 › 3 › 3A › 4"]
  expect questions(tab).is_empty() and totals(tab) == ["4", "0", "240 m"]
}

test "the pole lists show which lines have crossarms" {
  tab = empty_desk()
  save_lists(tab, "Virac: 1-3\nBato, WITH CROSSARMS: 1-20")
  expect tab.texts(css(".listed :is(h2, .badge)")) == ["Virac", "Bato", "with crossarms"]
}

test "a list with a mistake can't be saved, and isn't lost by a look elsewhere" {
  tab = open_tab("/")
  tab.click("Pole lists")
  tab.type(field, "Bato: 1-3, 2")
  tab.click("Lines")
  tab.click("Old news")
  tab.click("Pole lists")
  expect tab.is_visible("Row 1: Pole 2 is listed twice.") and tab.is_disabled("Save pole lists")
  tab.click("Discard changes")
  expect tab.count(css(".listed")) == 3 and totals(tab) == ["5", "4", "915 m"]
}

test "a new storm keeps the pole lists, and can be called off or undone" {
  tab = empty_desk()
  save_lists(tab, "Virac: 1-3")
  add(tab, "09:00 Ben: 2 tumba")
  for (button, poles) in [("Cancel", "1"), ("Clear", "0")] {
    tab.click("Start over")
    tab.click("With a new storm")
    tab.click(button)
    expect totals(tab)[0] == poles
  }

  expect tab.count(css(".spot")) == 3
  tab.click("Undo")
  expect totals(tab)[0] == "1"
}

test "README.md's example gives its load, which Undo brings back from the sample" {
  set_time_limit(120s)
  tab = empty_desk()
  save_lists(tab, "Bato (BT, F1), 60 m, 2 wires: 1-12, 12A, 13-20")
  add(tab, "yesterday 14:05 Ben: 0930H bato 11-14 tumba, putol kawad 10-15")
  expect tally(tab) == ("5 / 0 / 720 m", 0)
  tab.click("Start over")
  tab.click("With the sample")
  tab.click("Clear")
  expect totals(tab) == ["5", "4", "915 m"]
  expect questions(tab) == ["Bato has no pole 61", "What's meant by “hapay”?", news_asked]
  tab.click("Undo")
  expect tally(tab) == ("5 / 0 / 720 m", 0)
}

test "each screen says when it has nothing to show" {
  tab = empty_desk()
  tab.click("Lines")
  expect tab.is_visible("Enter the pole lists")
  tab.click("Work orders")
  expect tab.is_visible("All lines: nothing to load")
  tab.click("Trucks")
  expect tab.is_visible("Go to Work orders")
  tab.click("Texts")
  expect tab.is_visible("No texts have been added yet.")
}

test "a taught word applies to earlier texts, until it's forgotten" {
  tab = open_tab("/")
  add(tab, "yesterday 18:00 Ben: bato 1 na-anod")
  tab.click("Shorthand")
  for taken in ["bt", "12a", "p99 down"] {
    tab.type("Word or phrase", taken)
    expect tab.is_disabled("Teach it") and tab.is_visible("That would hide a line or a pole.")
  }

  tab.type("Word or phrase", "Na-anod")
  tab.type("Means", "fallen")
  tab.click("Teach it")
  expect totals(tab)[0] == "6"
  tab.click("Forget na anod")
  expect totals(tab)[0] == "5"
}

test "a random storm is drawn, queried and ordered as the plain model says" {
  set_time_limit(120s)
  seed = each(1, 2, 3)
  story = random_storm(seed, 12)
  tab = empty_desk()
  save_lists(tab, pole_list)
  add(tab, shuffled_rows(story, seed))
  expect questions(tab).sorted()
    == story.flat_map(told => queries_on(told, story)).map(it => it.1).sorted()

  jobs = Feeder.all.flat_map(feeder => to_do(story, feeder))
  tab.click("Lines")
  for (task, drawn) in [
    (Task.pole, fallen_poles(tab)),
    (Task.lean, leaning_poles(tab)),
    (Task.arm, broken_crossarms(tab)),
    (Task.span, cut_spans(tab)),
  ] {
    expect drawn == jobs.filter(job => job.task == task).map(job => job.feeder.poles()[job.at])
  }

  tab.click("Work orders")
  expect tab.texts(css(".order-sheet tbody strong")) == jobs.map(job => job.place())
  expect totals(tab).join("|") == "{materials(jobs).map(it => it.with_commas()).join("|")} m"
}
