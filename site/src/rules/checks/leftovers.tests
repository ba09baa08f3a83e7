import ../desk { Desk }
import ../helpers { asked, desk_after, five_down, ignoring, is_open_at, poles_and_queries }
import ../pipeline { run }
import ../reports { Fault }
import ../work { Load }
import ./one_report { Told }

const all_down = "Jan 8 09:05 Ben: 0900H bato 3-5 tumba. xarm 3-5 bali. putol kawad 3-5"

// The clerk has said to ignore the spellings that the page doesn't know.
fn desk_told(text: Str) -> Desk {
  ignoring(desk_after(all_down, "1400H {text}"), "nalang nman")
}

// Each of these takes in pole 4, its crossarm, or the span from there to 5.
table Named   | words: Str   | fault: Fault | damage: Str | repair: Str {
  pole        | "4"          | :down        | "tumba"     | "naitayo na"
  called_pole | "poste 4"    | :down        | "bali"      | "napalitan na"
  range       | "4-5"        | :down        | "tumba"     | "ok na"
  on_line     | "4 sa bato"  | :down        | "tumba"     | "naitayo na"
  poles       | "mga poste"  | :down        | "tumba"     | "naitayo na"
  crossarm    | "xarm"       | :crossarm    | "bali"      | "napalitan na"
  at_pole     | "xarm sa 4"  | :crossarm    | "sira"      | "ayos na"
  wire        | "yung kawad" | :wire        | "putol"     | "naidugtong na"
  line        | "line"       | :wire        | "lagot"     | "restrung"
}

const tails: List<Text> = [
  "na lang", "nalang", "po na po lang", "pa", "pa rin po", "naman", "nmn", "nman", "na naman",
]

// In these, # stands for what's left.
const sayings: List<Text> = [
  "bato 3-5 ok na, #", "bato 3-5 ayos na #", "bato 3-5 napalitan na pero #", "naitayo na bato 3, #",
  "ok na bato 3 at #", "bato #, 3-5 ok na", "bato 3-5 ok na, #, 9 tumba", "bato 3-5 bali, #",
]

test "a sentence that names something with just na lang, pa or naman is queried, and not counted" {
  set_time_limit(120s)
  text = each(sayings).replace("#", "{each(Named.all).words} {each(tails)}")
  desk = desk_told(text)
  expect (text, run(desk).readings[1].reports(), asked(desk).size) == (text, [], 1)
}

test "a repair of something else isn't taken for the state of a part that's left" {
  (part, tail) = (each("kawad", "xarm", "poste"), each("na lang", "pa"))
  text = each(
    "bato {part} {tail} 3-5 ok na",
    "bato 3-5 {part} {tail} {if part == "poste" { "xarm" } else { "poste" }} ok na",
    "ayos na bato 3, {part} {tail} 4-5",
    "ayos na bato 3, {part} naman sa 4-5",
  )
  desk = desk_told(text)
  expect (run(desk).readings[1].reports(), asked(desk).size) == ([], 1)
}

test "what has a state of its own counts, with na lang, pa or naman before that state" {
  (named, is_repair) = (each(Named.all.filter(it => it != :line)), each(false, true))
  state = if is_repair { named.repair } else { named.damage }
  opening = if named.words.contains("4") { "bato 3" } else { "bato 4-5" }
  desk = desk_told("{opening} naituwid na, {named.words} {each("na lang", "pa", "naman")} {state}")
  expect (is_open_at(desk, 4, named.fault), asked(desk)) == (not is_repair, [])
}

test "a part's own poles may come before its state, and damage may come first" {
  (text, load) = each(
    ("bato 3-5 ok na, kawad na lang 3-4 ang putol", Load { wire_meters: 60 }),
    ("bato 3-5 ok na, putol kawad pa", Load { wire_meters: 120 }),
    ("bato 3-5 ok na, di pa ayos xarm pa", Load { crossarms: 3 }),
    ("bato 3-5 ok na, tumba 4 naman", Load { poles: 1 }),
    ("bato 3-5 ok na, xarm naman 3 at 4 bali", Load { crossarms: 2 }),
    ("bato 3-5 naitayo na, xarm naman sa 4 napalitan na", Load { crossarms: 2, wire_meters: 120 }),
  )
  desk = desk_told(text)
  expect (run(desk).work.total, asked(desk)) == (load, [])
}

test "the pole that's left isn't repaired" {
  text = each("naitayo na bato 4, 5 na lang", "naitayo na bato 4 pero 5 pa")
  desk = desk_after(five_down, "1450H {text}")
  expect poles_and_queries(desk) == ([5], [], 1) and asked(desk) == ["What does “{text}” report?"]
}

table Joint | word: Str {
  bare      | ""
  comma     | ","
  pero      | "pero"
  also      | "at"
  labeled   | ", poste"
}

table Left  | words: Str {
  na_lang   | "na lang"
  shortened | "na lng"
  stuck     | "nalang"
  polite    | "na po lang"
  pa        | "pa"
  still     | "pa rin po"
  with_part | "na lang poste"
  with_more | "na lang, tagilid 20"
}

test "a sentence that only says a pole is left is queried, and not counted" (
  told: Told,
  joint: Joint,
  left: Left,
) {
  desk = told.desk(told.words() + ["{joint.word} {told.other} {left.words}"])
  expect poles_and_queries(desk) == ([], [], 1)
}

test "a pole that's left counts if its state comes next, and not if that's about something else" {
  said = each("5 na lang ang tumba", "5 pa di pa naitayo", "5 tumba pa")
  expect poles_and_queries(desk_after("", "naitayo na bato 4, {said}")) == ([5], [4], 0)
  unsaid = each(
    "bato 5 na lang, 4 naitayo na",
    "bato 5 na lang at tapos na",
    "naitayo na bato 4, 5 na lang tumba 7",
    "naitayo na bato 4, 5-7 na lang",
  )
  expect poles_and_queries(desk_after(five_down, unsaid)) == ([5], [], 1)
  expect poles_and_queries(desk_after(five_down, "naitayo bato 5 kanina pa")) == ([], [5], 0)
}
