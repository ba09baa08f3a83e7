import test_tabs { css, open_tab }
import ./page_helpers { broken_crossarms, cut_spans, fallen_poles, leaning_poles, totals }

with test_tabs

test "the sample's totals are those worked out by hand" {
  tab = open_tab("/")
  expect totals(tab) == ["5", "4", "915 m"]
  expect tab.texts(css(".line .badge")) == ["9 jobs", "6 jobs", "5 jobs"]
  expect tab.texts(css(".line .end")) == [
    "3 poles, 1 crossarm, 480 m of wire",
    "1 pole, 2 crossarms, 300 m of wire",
    "1 pole, 1 crossarm, 135 m of wire",
  ]
}

test "each pole and span is drawn as it stands" {
  tab = open_tab("/")
  expect fallen_poles(tab) == ["12A", "13", "14", "4", "104"]
  expect leaning_poles(tab) == ["18", "15"]
  expect tab.texts(css(".spot .repaired + span")) == ["10", "11", "12", "2", "3", "6", "103"]
  expect broken_crossarms(tab) == ["3", "7", "24", "110"]
  expect cut_spans(tab) == ["12", "12A", "13", "14", "22", "21", "102", "103", "104"]
  expect tab.texts(css(".spot:has(g:not(.onward) > .cut) span"))
    == ["12A", "13", "14", "15", "21", "10", "103", "104", "105"]
}

test "every screen fits a phone" {
  tab = open_tab("/")
  tab.resize(360, 740)
  for screen in ["Work orders", "Trucks", "Texts", "Pole lists", "Shorthand", "Lines"] {
    tab.click(screen)
    expect not tab.overflows_horizontally(css("html"))
  }
}

test "no tab is alone on its row" {
  tab = open_tab("/")
  for width in [320, 390, 430, 490, 1000] {
    tab.resize(width, 800)
    tabs = tab.bounding_boxes(css("[role=tab]"))
    expect tabs.size == 6 and tabs.all(one => tabs.count(other => other.y == one.y) > 1)
    expect not tab.overflows_horizontally(css("html"))
  }
}

test "clicking and typing at random breaks nothing" {
  set_time_limit(120s)
  tab = open_tab("/")
  tab.run_random_steps(80)
  expect totals(tab).size == 3
}
