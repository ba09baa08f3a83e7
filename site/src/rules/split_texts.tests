// Follows split texts from the paste box to the load, with the clerk's answers on the way.
import random
import ./clock { clock_text, minutes_a_day, stamp_text }
import ./desk { Desk }
import ./helpers {
  answered, asked, offered, pasted, plain_desk, poles_down, text_queries, tonight, when_asked,
}
import ./pipeline { run }

test "halves that arrive hours apart load nothing, and are queried" {
  desk = plain_desk("""
    Jan 7 08:00 Ben: 1/2 0755H bato 3-5
    Jan 7 11:00 Ben: 2/2 ok na
    Jan 7 14:00 Ben: 2/2 tumba
    Jan 7 16:00 Ben: 1/2 1055H bato 9
    """)
  expect (poles_down(desk), asked(desk))
    == ([], [2, 1, 1, 2].map(part => "Where is part {part} of 2?"))
}

// Ben sends six split texts, each about a pole of its own, and a quarter of the parts are hours
// late. The parts of different texts never come within an hour of each other.
data Day { desk: Desk, down: List<Int>, down_and_prompt: List<Int>, has_late_part: Bool }

fn random_day(seed: Int) -> Day {
  var rng = random.new(seed), rows = List<(Int, Text)>()
  var day = Day { desk: plain_desk(""), down: [], down_and_prompt: [], has_late_part: false }
  for pole in 1..=6 {
    is_down = rng.chance(0.5)
    state = if is_down { "tumba" } else { "ok" }
    parts: List<Text> = if rng.chance(0.7) {
      ["bato {pole}", state]
    } else {
      ["bato", "{pole}", state]
    }

    // The count of "po" keeps a part from passing for a repeat of another text's.
    var is_prompt = true
    for index, words in parts {
      var slot = 2 * pole
      if rng.chance(0.25) {
        slot += 1
        while rows.any(row => row.0 / 100 == slot) or rng.chance(0.4) { slot += 2 }
        is_prompt = false
      }

      rows.push(
        (100 * slot + rng.below(30), "{index + 1}/{parts.size} {words}{" po".repeat(pole)}")
      )
    }

    if is_down { day.down.push(pole) }
    if is_down and is_prompt { day.down_and_prompt.push(pole) }
    if not is_prompt { day.has_late_part = true }
  }

  stamped =
    rows.sorted().map(row => "{stamp_text(tonight - 9 * minutes_a_day + row.0)} Ben: {row.1}")
  for paste in stamped.chunks(rng.between(1, 18)) { day.desk = pasted(day.desk, paste.join("\n")) }

  day
}

test "a day's late parts are queried, and only its prompt texts are loaded" (seed: u32) {
  day = random_day(seed)
  expect poles_down(day.desk).all(pole => day.down_and_prompt.has(pole))
  expect asked(day.desk).is_empty() == not day.has_late_part
  if not day.has_late_part { expect poles_down(day.desk) == day.down }
}

test "each of a day's late texts is made whole in one click, and then the load is right" (
  seed: u32,
) {
  day = random_day(seed)
  var desk = day.desk
  for pole in 1..=6 {
    (state, po) = (if day.down.has(pole) { "tumba" } else { "ok" }, " po".repeat(pole))
    wholes = ["“bato {pole}{po} {state}{po}”", "“bato{po} {pole}{po} {state}{po}”"]
    labels = text_queries(desk).flat_map(query => query.question.answers.map(it => it.label))
    if labels.first_where(it => wholes.any(whole => it.ends_with(whole))) is some(label) {
      desk = answered(desk, label)
    }
  }

  expect (poles_down(desk), asked(desk)) == (day.down, [])
}

test "a join is shown with its cut word mended, and with a gap where it isn't whole" {
  desk = plain_desk("08:00 Ben: 1/3 bato 3\n10:00 Ben: 2/3 tu\n12:00 Ben: 3/3 mba")
  expect offered(desk)[..2] == [
    "Join with Jan 8 10:00 and Jan 8 12:00: “bato 3 tumba”",
    "Join with Jan 8 10:00: “bato 3 tu …”",
  ]
}

test "a part that was used as it arrived can still be given its late ending" {
  var desk = answered(plain_desk("08:00 Ben: 1/2 bato 3 tumba"), "Use what has arrived")
  desk = pasted(desk, "11:00 Ben: 2/2 at 4 tumba")
  expect (poles_down(desk), asked(desk)) == ([3], ["Where is part 1 of 2?"])
  desk = answered(desk, "Join with Jan 8 08:00: “bato 3 tumba at 4 tumba”")
  expect (poles_down(desk), asked(desk)) == ([3, 4], [])
}

test "two parts of three share one query, for the part that hasn't come" {
  var desk = plain_desk("Jan 7 08:00 Ben: 1/3 0750H bato 3-5\nJan 7 08:01 Ben: 2/3 tumba.")
  expect (poles_down(desk), asked(desk)) == ([], ["Where is part 3 of 3?"])
  desk = pasted(desk, "Jan 7 08:02 Ben: 3/3 bato 9 tumba")
  expect (poles_down(desk), asked(desk)) == ([3, 4, 5, 9], [])
}

// Some of one text's parts arrive within the hour, in any order, and perhaps more than once.
test "an unfinished text has one query, for its first part that hasn't come" (seed: u32) {
  var rng = random.new(seed), desk = plain_desk("")
  total = rng.between(3, 6)
  numbers = List.filled_by(total, at => at + 1)
  came = rng.sample(numbers, rng.between(2, total - 1))
  rows = (came + rng.sample(came, rng.below(3))).map(
    number => "{clock_text(480 + rng.between(0, 60))} Ben: {number}/{total} p{number}"
  )
  for paste in rows.chunks(rng.between(1, 7)) { desk = pasted(desk, paste.join("\n")) }

  expect asked(desk) == ["Where is part {numbers.filter(it => not came.has(it))[0]} of {total}?"]
}

test "parts that share a query are used together, or joined to a late ending in one click" {
  var desk = plain_desk("08:00 Ben: 1/3 bato 3-5\n08:01 Ben: 2/3 tumba.")
  used = answered(desk, "Use what has arrived")
  expect (poles_down(used), asked(used)) == ([3, 4, 5], [])
  desk = pasted(desk, "11:00 Ben: 3/3 bato 9 tumba")
  for label in ["Jan 8 11:00", "Jan 8 08:00 and Jan 8 08:01"] {
    whole = answered(desk, "Join with {label}: “bato 3-5 tumba. bato 9 tumba”")
    expect (poles_down(whole), asked(whole)) == ([3, 4, 5, 9], [])
  }
}

test "the answer about an unfinished text stands when the crew's next text starts to come" {
  var desk = plain_desk("08:00 Ben: 1/3 bato 3-5")
  desk = pasted(desk, "08:01 Ben: 2/3 tumba")
  desk = answered(desk, "Use what has arrived")
  desk = pasted(desk, "08:02 Ben: 1/3 bato 9")
  expect (poles_down(desk), asked(desk)) == ([3, 4, 5], ["Where is part 2 of 3?"])
}

// An earlier version of the page asked about each part.
test "answers about each part of an unfinished text still stand" {
  var desk = plain_desk("08:00 Ben: 1/3 bato 3 tumba\n08:01 Ben: 2/3 bato 4 tumba")
  desk.decide("0", :reword("bato 3 tumba"))
  desk.decide("1", :set_aside)
  expect (poles_down(desk), asked(desk)) == ([3], [])
}

// An earlier version of the page held all three, since it looked back a whole day.
test "a part that was set aside isn't now joined to the one before it" {
  var desk = plain_desk("08:00 Ben: 1/2 bato 3\n12:00 Ben: 1/2 bato 4\n12:20 Ben: 2/2 tumba")
  desk.decide("2", :set_aside)
  expect (poles_down(desk), asked(desk).size) == ([], 2)
}

fn taken_apart(take desk: Desk, key: Str) -> Desk {
  reading = copy run(desk).readings.first_where(it => it.message.key() == key) else panic("no text")
  desk.take_apart(reading.message.with_repeats().map(piece => piece.id))
  desk
}

test "a text that's taken apart is held and queried, whatever was said of its parts before" {
  var desk = plain_desk("08:00 Ben: 1/2 bato 3 tumba")
  desk.decide("0", each(:reword("bato 3 tumba"), :set_aside, :settle("Where is part 2 of 2?")))
  desk = pasted(desk, "08:30 Ben: 2/2 at 4 tumba")
  desk.decide("0+1", each(:reword("bato 9 tumba"), :set_aside))
  desk = taken_apart(desk, "0+1")
  expect (poles_down(desk), asked(desk)) == ([], ["Where is part 2 of 2?", "Where is part 1 of 2?"])
  again = answered(desk, "Join with Jan 8 08:30: “bato 3 tumba at 4 tumba”")
  expect (poles_down(again), asked(again)) == ([3, 4], [])
  expect asked(taken_apart(again, "0+1")) == asked(desk)
}

test "a part that was taken out of a text waits for the clerk, and so does its repeat" {
  var desk = plain_desk("08:00 Ben: 1/2 bato 3\n08:01 Ben: 1/2 bato 3\n08:02 Ben: 2/2 ok")
  desk = taken_apart(desk, "0+2")
  desk = pasted(desk, "08:10 Ben: 2/2 tumba")
  expect (poles_down(desk), asked(desk).size) == ([], 4)
  expect poles_down(answered(desk, "Join with Jan 8 08:10: “bato 3 tumba”")) == [3]
}

test "taking one of a day's texts apart queries each of its parts, and breaks up no other" (
  seed: u32,
) {
  desk = random_day(seed).desk
  joined = run(desk).readings.map(it => it.message).filter(it => it.pieces.size > 1)
  for message in joined {
    after = taken_apart(desk, message.key())
    queried = text_queries(after).map(query => query.reading.message.key())
    expect message.pieces.all(piece => queried.has("{piece.id}"))
    kept = run(after).readings.map(it => it.message)
    expect joined.all(other => other == message or kept.has(other))
  }
}

// These are all at 14:00, on the day that the texts arrive or the one before.
const openings: List<Text> = [
  "1400H", "1400", "14:00", "1400 hrs", "2 pm", "2:00 p.m.", "(1400H)", "1400H,", "1400H:",
  "1400H -", "Nov 12 1400H", "12 Nov 2026, 1400", "Nov12 1400H", "11/12 1400H", "kahapon 1400H",
  "1400H Nov 12", "2pm kahapon", "1400H 11/12", "1400H Wednesday",
]

const marks: List<Text> = ["N/T", "N of T", "N/T:", "part N/T", "(N/T)"]

// Some of a text's three parts arrive. The first opens with the time, and the others may too.
fn desk_of_parts(opening: Str, mark: Str, is_mark_first: Bool, seed: Int) -> Desk {
  var rng = random.new(seed), rows = List<Text>()
  for index, words in ["bato 5-7 naitayo na,", "xarm 9 bali, tumba 11", "13 at 15"] {
    time = if index == 0 or rng.chance(0.3) { opening } else { "" }
    figures = mark.replace("N", "{index + 1}").replace("T", "3")
    lead = if is_mark_first { "{figures} {time.trim_suffix(" -")}" } else { "{time} {figures}" }
    if rng.chance(0.8) { rows.push("Nov 12 14:0{index} Ana: {lead.trim()} {words}") }
  }

  plain_desk("Nov 12 06:05 Ana: 0600H bato 1-7 tumba\n{rows.join("\n")}")
}

test "a mark after the opening time does just what one at the very start does" (
  seed: u32,
  style: u8,
) {
  (opening, mark) = (each(openings), marks[style % marks.size])
  after = desk_of_parts(opening, mark, false, seed)
  first = desk_of_parts(opening, mark, true, seed)
  expect (run(after).reports, asked(after)) == (run(first).reports, asked(first))
  labels = [after, first].map(
    desk => text_queries(desk).flat_map(it => it.question.answers.map(answer => answer.label))
  )
  expect labels[0] == labels[1]
}

test "a mark may follow the time with no space, or a date that looks like a mark itself" {
  opening = each("1400H,", "1400H-", "(1400H)", "1/8 1400H ", "1400H 1/8 ", "1/7 1400H ")
  desk = plain_desk("15:00 Ana: {opening}1/2 bato 5-7\n15:01 Ana: 2/2 tumba")
  expect poles_down(desk) == [5, 6, 7] and asked(desk).all(it => it == when_asked)
}

test "figures aren't a mark if a word or another mark comes before them" {
  (rows, poles) = each(
    ("15:00 Ana: 1400H tumba 3/4 sa bato", [3, 4].list()),
    ("15:00 Ana: 1400H may 3/4 tumba sa bato", [3, 4].list()),
    ("15:00 Ana: 1/2 1400H 3/4 sa bato\n15:01 Ana: 2/2 tumba", [3, 4].list()),
  )
  desk = plain_desk(rows)
  expect (poles_down(desk), asked(desk)) == (poles, [])
}
