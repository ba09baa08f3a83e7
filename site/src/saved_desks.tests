// Desks as earlier versions of the page saved them, oldest first.
import test_tabs { BrowserTab, css, role }
import ./page_helpers {
  fallen_poles, join_first, open_saved_desk, questions, save_lists, tab_with, tally, totals,
}
import ./rules/crossarm_helpers { crossarm_lists }
import ./rules/helpers { news_asked, plain_list }

with test_tabs

// The first version of the page saved this. Its clerk had called the last text new damage.
const first_desk = `{"pole_list":"Bato, 60 m: 1-20","inbox":[`
  + `{"arrived":29990165,"sender":"Ben","text":"1200H bato 5-6 naitayo na","paste":0},`
  + `{"arrived":29990340,"sender":"Jun","text":"2pm kahapon bato purok 2 p5 tumba","paste":0},`
  + `{"arrived":29990350,"sender":"Ana","text":"bato 6 tumba","paste":0}],"links":[],`
  + `"notes":{"2":{"wording":"Jan 8 15:10H bato 6 tumba","settled":[],"is_set_aside":false}},`
  + `"taught":[{"word":"kahapon","meaning":"filler"},{"word":"purok","meaning":"filler"}],`
  + `"is_sample":false}`

test "an old desk opens with its answers, and its ignored words hide no day or address" {
  tab = open_saved_desk(first_desk)
  expect fallen_poles(tab) == ["6"]
  expect totals(tab) == ["1", "0", "0 m"] and questions(tab).is_empty()
  tab.click("Trucks")
  expect tab.is_visible("Go to Work orders")
}

// The page saved this when it joined parts up to a day apart. Its clerk had corrected one such
// text, and had joined the last two parts by hand.
const slow_desk = `{"pole_list":"Bato, 60 m: 1-20","inbox":[`
  + `{"arrived":29988480,"sender":"Ben","text":"1/2 0755H bato 31","paste":0},`
  + `{"arrived":29988660,"sender":"Ben","text":"2/2 tumba","paste":0},`
  + `{"arrived":29988480,"sender":"Ana","text":"1/2 0750H bato 9","paste":0},`
  + `{"arrived":29990100,"sender":"Ana","text":"2/2 tumba","paste":0}],`
  + `"links":[{"one":2,"other":3}],`
  + `"notes":{"0+1":{"wording":"0755H bato 13 tumba","settled":[],"is_set_aside":false}},`
  + `"taught":[],"is_sample":false}`

test "an old desk keeps the clerk's join, and a slow one's correction once that's confirmed" {
  tab = open_saved_desk(slow_desk)
  expect fallen_poles(tab) == ["9"] and questions(tab).size == 2
  join_first(tab, "Join with Jan 7 11:00: “0755H bato 13 tumba”")
  expect fallen_poles(tab) == ["9", "13"] and questions(tab).is_empty()
}

// The page saved this before a line could be listed with crossarms.
const desk_with_truck = `{"pole_list":"Bato, 60 m: 1-20","inbox":[`
  + `{"arrived":29990165,"sender":"Ana","text":"1200H bato 3-4 tumba","paste":0}],`
  + `"links":[],"apart":[],"notes":{},"taught":[],"is_sample":false,"trucks":[`
  + `{"trip":{"number":1,"crew":"Ben","left":29990200},"items":[`
  + `{"job":{"line":"Bato","pole":"3","fault":"down"},"wire_meters":0}]}],"trucks_sent":1}`

test "an old desk's pole is bare, and stays so when its line is listed with crossarms" {
  set_time_limit(120s)
  tab = open_saved_desk(desk_with_truck)
  expect totals(tab) == ["1", "0", "0 m"]
  tab.click("Pole lists")
  save_lists(tab, crossarm_lists)
  tab.click("Trucks")
  expect totals(tab) == ["1", "1", "0 m"] and questions(tab).is_empty()
  expect tab.is_visible("Left Jan 8 12:40 · 1 pole")
}

// The page saved this before strange words held anything back. Its clerk had pressed "New damage".
const answered_desk = `{"pole_list":"Bato, 60 m: 1-120","inbox":[`
  + `{"arrived":29988545,"sender":"Lito","text":"0900H bato 5 naitayo na","paste":0},`
  + `{"arrived":29988900,"sender":"Jun","text":"grabe bato 5 tumba","paste":0}],`
  + `"notes":{"1":{"dating":{"time_words":"","written":{"minute":29988900,"is_exact":true}}}}}`

test "an old desk keeps the clerk's word that a text with a strange word is new damage" {
  tab = open_saved_desk(answered_desk)
  expect (fallen_poles(tab), questions(tab)) == (["5"], ["What's meant by “grabe”?"])
}

test "a saved answer that gave only the time isn't taken for new damage" {
  tab = open_saved_desk(answered_desk.replace(`"time_words"`, `"is_only_time":true,"time_words"`))
  expect (fallen_poles(tab), questions(tab)) == ([], ["What's meant by “grabe”?", news_asked])
}

// Its clerk had dismissed the query about pole 99.
const dismissed_desk = `{"pole_list":"Bato, 60 m: 1-20","inbox":[`
  + `{"arrived":29988605,"sender":"Ben","text":"1000H bato 3, 99 tumba","paste":0}],`
  + `"links":[],"apart":[],"notes":{"0":{"settled":["Bato has no pole 99"],"is_set_aside":false}},`
  + `"taught":[],"is_sample":false,"trucks":[],"trucks_sent":0}`

fn dismissed_today() -> BrowserTab {
  tab = tab_with("Jan 7 10:05 Ben: 1000H bato 3, 99 tumba", pole_list: plain_list)
  expect questions(tab) == ["Bato has no pole 99"]
  tab.click("More answers: Bato has no pole 99")
  tab.click(role(:menuitem, "Dismiss"))
  tab.reload()
  tab
}

test "a dismissed query stays closed, on an old desk or a new one" {
  set_time_limit(120s)
  tab = if each(true, false) { open_saved_desk(dismissed_desk) } else { dismissed_today() }
  expect tally(tab) == ("1 / 0 / 0 m", 0)
  tab.click("Texts")
  expect tab.texts(css(".message header .badge")) == ["query closed"]
}
