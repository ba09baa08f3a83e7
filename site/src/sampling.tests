import test_tabs { BrowserTab, css, open_tab, wait }
import ./page_helpers { add, questions, save_lists, totals }

with test_tabs

const own_list = "Bato, 60 m: 1-20"
const own_text = "Jan 7 09:00 Tess: 0855H bato 1 tumba"

fn warnings(tab: BrowserTab) -> List<Text> { tab.texts(css(".made-up p")) }

fn warning_of(texts: Int) -> List<Text> {
  if texts == 0 { return [] }
  ["This desk has {texts} made-up texts from the sample, and they count toward the load."]
}

test "the page still says that it has made-up texts once the clerk has saved a pole list" {
  tab = open_tab("/")
  tab.click("Pole lists")
  save_lists(tab, own_list)
  add(tab, own_text)
  expect warnings(tab) == warning_of(13)
  tab.reload()
  expect warnings(tab) == warning_of(13)
}

type Step = save_list | paste | try_one | start_afresh | reload

test "whatever the clerk does, the page says how many made-up texts are on the desk" {
  set_time_limit(120s)
  tab = open_tab("/")
  var made_up = 13
  for index, step in [each(Step.try_one, :paste), each(Step.save_list, :start_afresh), :reload] {
    wait(1m)
    match step {
      :save_list => {
        tab.click("Pole lists")
        save_lists(tab, own_list)
      }
      // These are a made-up text's very words, but this time the clerk has pasted them.
      :paste => add(tab, "Jan 7 09:0{index} Kap Rosa: baras 103 tumba")
      :try_one => {
        tab.click("A repeat")
        tab.click("Add texts")
        made_up += 1
      }
      :start_afresh => {
        tab.click("Start your own")
        tab.click("Clear")
        made_up = 0
      }
      :reload => tab.reload()
    }

    for screen in ["Lines", "Work orders"] {
      tab.click(screen)
      expect warnings(tab) == warning_of(made_up)
    }
  }
}

test "a made-up text that's still in the box goes with the sample" {
  tab = open_tab("/")
  tab.type("Texts to add", own_text)
  tab.click("A repair")
  tab.click("Start your own")
  tab.click("Clear")
  expect tab.value("Texts to add") == own_text
}

test "removing the made-up texts says what that did to the load" {
  tab = open_tab("/")
  tab.click("Remove the made-up texts")
  expect tab.is_visible("Removed. Poles 5 → 0. Crossarms 4 → 0. Meters of wire 915 → 0.")
}

test "one click removes just the made-up texts, and Undo brings them back" {
  tab = open_tab("/")
  tab.click("Pole lists")
  save_lists(tab, own_list)
  add(tab, own_text)
  tab.reload()
  tab.click("Remove the made-up texts")
  expect totals(tab) == ["1", "0", "0 m"] and questions(tab).is_empty()
  expect not tab.screen().contains("sample") and not tab.screen().contains("made-up")
  tab.click("Texts")
  expect tab.texts(css(".message h3")) == ["Tess Jan 7 08:55"]
  tab.click("Pole lists")
  expect tab.value("Lines and their poles") == own_list
  tab.click("Undo")
  expect totals(tab) == ["3", "1", "180 m"] and warnings(tab) == warning_of(13)
}

test "a correction that's open in another tab isn't saved to the text that takes its place" {
  (first, second) = (open_tab("/"), open_tab("/"))
  add(first, own_text)
  second.click("Texts")
  second.click("Correct Mang Ben's text of 06:45")
  first.click("Remove the made-up texts")
  expect second.count(css("dialog")) == 0 and totals(second) == ["1", "0", "0 m"]
}
