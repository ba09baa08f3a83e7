// The clerk's answers about when a text was written, and whether it reopens a repair.
import test_tabs { BrowserTab, css }
import ./page_helpers {
  add, details, empty_desk, fallen_poles, questions, save_lists, tab_with, tally, totals,
}
import ./rules/helpers { news_asked, plain_list, when_asked }

with test_tabs

test "the clerk says when a text was written, and Undo asks again" {
  tab = empty_desk()
  save_lists(tab, plain_list)
  add(tab, """
    Jan 8 12:05 Ben: 1200H bato 5 naitayo na
    Jan 8 15:00 Ana: 1450H bato 9 tumba. 0800H bato 5 tumba
    """)
  tab.click("Lines")
  for (time, poles) in [("Jan 8 14:50", "2"), ("Jan 8 08:00", "1")] {
    expect questions(tab) == [when_asked] and totals(tab)[0] == "1"
    expect tab.is_visible("Bato 5: repaired, but queried")
    tab.click(time)
    expect questions(tab).is_empty() and totals(tab)[0] == poles
    tab.click("Undo")
  }

  tab.click("Texts")
  expect tab.is_visible("time in doubt")
  tab.click("Jan 8 14:50")
  tab.reload()
  tab.click("Texts")
  expect tab.texts(css(".message h3")) == ["Ben Jan 8 12:00", "Ana Jan 8 14:50"]
  expect tab.texts(css(".message header .badge")) == ["time set by hand", "damaged again"]
}

test "a time that may be a plan is still asked about once the word beside it is taught" {
  set_time_limit(120s)
  tab = tab_with("Jan 7 06:05 Ana: 0600H bato 5 tumba", pole_list: plain_list)
  add(tab, "Jan 7 10:05 Ben: bato 5 naitayo na. balik 0800H")
  expect (totals(tab), questions(tab))
    == (["1", "0", "0 m"], [when_asked, "What's meant by “balik”?"])
  tab.click("“balik” means…")
  tab.click("Something else")
  tab.click("planned or unsure")
  expect (totals(tab), questions(tab)) == (["1", "0", "0 m"], [when_asked])
  tab.click("No time given")
  expect tally(tab) == ("0 / 0 / 0 m", 0)
}

fn tab_after_repair(text: Str) -> BrowserTab {
  tab_with(
    """
      Jan 7 06:05 Ana: 0600H bato 5 tumba
      Jan 7 09:05 Lito: 0900H bato 5 naitayo na
      Jan 7 15:00 Jun: 1400H {text}
      """,
    pole_list: plain_list,
  )
}

test "a misspelled day reopens a repair only if the clerk says that it's new damage" {
  tab = tab_after_repair("{each("khpon", "khpon.")} bato 5 tumba")
  expect (totals(tab), questions(tab))
    == (["0", "0", "0 m"], ["What's meant by “khpon”?", news_asked])
  tab.click("New damage")
  for _ in 0..2 {
    expect tally(tab) == ("1 / 0 / 0 m", 1)
    tab.reload()
  }
}

test "a misspelled day that's corrected is old news" {
  tab = tab_after_repair("khpon bato 5 tumba")
  tab.click("More answers: What's meant by “khpon”?")
  tab.click("Correct the text")
  tab.type("What it should say", "1400H kahapon bato 5 tumba")
  tab.click("Save")
  expect tally(tab) == ("0 / 0 / 0 m", 0)
}

test "a strange word holds back a reopening until it's ignored, and never a new job" {
  tab = tab_after_repair("grabe bato 5 tumba")
  expect tally(tab) == ("0 / 0 / 0 m", 2)
  tab.click("Always ignore it")
  expect tally(tab) == ("1 / 0 / 0 m", 0)
  add(tab, "Jan 7 15:00 Jun: 1400H khpon bato 9 tumba")
  expect (fallen_poles(tab), questions(tab)) == (["5", "9"], ["What's meant by “khpon”?"])
}

test "two strange words share a query, and the other query says that one may be a day" {
  tab = tab_after_repair("grabe talaga bato 5 tumba")
  expect totals(tab) == ["0", "0", "0 m"]
  expect questions(tab) == ["What's meant by “grabe”, “talaga”?", news_asked]
  expect details(tab)[1]
    == "Bato 5 had been repaired, and a strange word in this may be a day. The repair stands for now."
  tab.click("Always ignore them")
  expect tally(tab) == ("1 / 0 / 0 m", 0)
}
