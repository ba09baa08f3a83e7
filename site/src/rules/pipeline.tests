import ./clock { clock_text, minutes_a_day, stamp_text }
import ./helpers { desk_with, pasted, tonight }
import ./inbox { read_paste }
import ./work { Load }

fn load_after(rows: Str) -> Load { run(desk_with(rows)).work.total }

fn written(row: Str) -> (Text, Bool) {
  storm = run(desk_with(row))
  (stamp_text(storm.readings[0].written), storm.readings[0].timing == :exact)
}

test "a text was written at the time that it starts with" {
  time = each("0930", "0930H", "09:30", "@9:30 am", "Jan 8 0930", "Jan 8 9:30")
  expect written("14:00 Ben: {time} bato 1 ok") == ("Jan 8 09:30", true)
  expect written("01:00 Ben: 2330H bato 1 ok") == ("Jan 7 23:30", true)
  expect written("14:00 Ben: kahapon 0930 bato 1 ok") == ("Jan 7 09:30", true)
}

test "a time that's missing, impossible or either morning or afternoon isn't trusted" {
  expect written("14:00 Ben: bato 1 ok") == ("Jan 8 14:00", false)
  expect written("14:00 Ben: Jan 9 0930 bato 1 ok") == ("Jan 8 14:00", false)
  expect written("14:00 Ben: 1405H bato 1 ok") == ("Jan 8 14:00", false)
  expect written("15:00 Ben: 2:30 bato 1 ok") == ("Jan 8 14:30", false)
  expect written("14:00 Ben: 9:30 bato 1 ok") == ("Jan 8 09:30", false)
}

test "a split text counts once it's whole, even if it was cut in a word or a range" {
  expect load_after("09:00 Ben: 1/2 bato 1 tumba, 3") == Load {}
  expect load_after("09:00 Ben: 2/2 mba\n10:00 Ben: 1/2 bato 1-2 tu") == Load { poles: 2 }
  expect load_after("09:00 Ben: 1/2 bato 1-\n09:00 Ben: 2/2 2 tumba") == Load { poles: 2 }
}

test "a text that's pasted twice is kept once" {
  var desk = desk_with("09:00 Ben: bato 1 tumba")
  desk = pasted(desk, "09:00 Ben: bato 1 tumba")
  expect desk.inbox.size == 1
}

test "an undated text that's pasted again the next day doesn't reopen its repair" {
  damage = "09:00 Ben: 0850H bato 1 tumba"
  var desk = desk_with("{damage}\n15:00 Ben: 1450H bato 1 naitayo")
  desk.receive(read_paste(damage, tonight + minutes_a_day).texts)
  expect run(desk).work.total == Load {}
}

type Position = Int where 0 <= it < 6
type Hour = Int where 0 <= it < 6
type Part = pole | crossarm | wire

data Told {
  from: Position,
  to: Position,
  part: Part,
  is_repair: Bool,
  hour: Hour,
  delay: Hour,
  is_filipino: Bool,
}

const first_poles: List<Text> = ["1", "2", "3", "4", "4A", "5"]

fn Told.words(self) -> Text {
  (from, to) = (first_poles[@from], first_poles[@to])
  if @is_filipino {
    part = ["poste", "xarm", "kawad"][Int(@part)]
    "{if @is_repair { "npalitan na" } else { "sira" }} {part} {from} hanggang {to} sa bato"
  } else {
    "Bato P{from}-{to} {@part.name} {if @is_repair { "replaced" } else { "dmgd" }}"
  }
}

// Counts the positions at which the last word on a part is that it's damaged.
fn still_damaged(story: [Told], part: Part) -> Int {
  [0, 1, 2, 3, 4, 5].count(at => {
    far = if part == :wire { at + 1 } else { at }
    here = story.filter(
      it => it.part == part and min(it.from, it.to) <= at and far <= max(it.from, it.to)
    )
    here.max_by(it => (it.hour, it.is_repair)) is some(last) and not last.is_repair
  })
}

test "split, late and repeated texts come to the load of a plain model" (story: List<Told>) {
  var rows = ""
  for crew, told in story {
    heading = "Jan 8 {clock_text((told.hour + told.delay) * 60)} Crew {crew}"
    (start, rest) = told.words().cut(' ')
    rows.add("{heading}: 2/2 {rest else ""}\n{heading}: 1/2 {clock_text(told.hour * 60)} {start}\n")
  }

  expect load_after(rows) == Load {
    poles: still_damaged(story, :pole),
    crossarms: still_damaged(story, :crossarm),
    wire_meters: 60 * still_damaged(story, :wire),
  }
}

test "a part that's delivered again doesn't make an old OK newer, though it's pasted first" {
  rows = [
    "Jan 8 08:00 Ben: 1/2 bato 1", "Jan 8 10:00 Ana: 1000H bato 1 tumba",
    "Jan 8 12:00 Ben: 1/2 bato 1", "Jan 8 14:00 Ben: 2/2 ok",
  ]
  expect load_after(each(rows.join("\n"), rows.reversed().join("\n"))) == Load { poles: 1 }
}

test "an inbox that's pasted newest first doesn't reopen a repair" {
  expect load_after("Jan 8 14:00 Ben: 1350H bato 1 naitayo\n12:00 Ana: 1130H bato 1 tumba")
    == Load {}
}

test "an OK that's dated months ahead doesn't close today's damage" {
  expect load_after("8/1/27 14:00 Ben: bato 1 ok\nJan 8 16:00 Ana: 1600H bato 1 tumba")
    == Load { poles: 1 }
}

test "a part's mark isn't taken for poles 1 and 2" {
  mark = each("(1/2)", " (1 of 2)")
  expect load_after("08:00 Ana: bato 1-2 tumba\n09:00 Ben: naitayo na bato 5{mark}")
    == Load { poles: 2 }
}

test "a part that's delivered again doesn't become the ending of the crew's next text" {
  expect load_after("""
    Jan 8 07:00 Ana: bato 7 tumba
    Jan 8 08:00 Ben: 1/2 bato 5
    Jan 8 08:01 Ben: 2/2 naitayo na
    Jan 8 09:00 Ben: 2/2 naitayo na
    Jan 8 12:00 Ben: 1/2 bato 7
    Jan 8 12:30 Ben: 2/2 tumba pa
    """)
    == Load { poles: 1 }
}

test "a repair that the phone cut into two other words doesn't order a pole" {
  expect load_after("09:00 Ben: 1/2 bato 3 na\n09:00 Ben: 2/2 palitan poste") == Load {}
}

test "a second repair isn't skipped for having the first one's words and time of day" {
  rows = """
    Jan 6 12:00 Ben: bato 5 ok na
    Jan 7 09:05 Ana: 0900H bato 5 tumba
    Jan 7 12:00 Ben: bato 5 ok na
    """
  var desk = desk_with(rows)
  expect (desk.inbox.size, run(desk).work.total) == (3, Load {})
  desk = pasted(desk, each(rows, "12:00 Ben: bato 5 ok na"))
  expect desk.inbox.size == 3
}

type DayOfMonth = Int where 5 <= it <= 8

// Every row has the same sender, words and time of day. Those with no day have no date.
test "a dated row is kept once for each date, and an undated one only if it's the first" (
  days: List<DayOfMonth?>,
) {
  var desk = desk_with(""), expected = List<Text>()
  for day in days {
    date = day.map(it => "Jan {it} ") else ""
    desk = pasted(desk, "{date}12:00 Ben: bato 5 ok")
    stamp = "Jan {day else 8} 12:00"
    is_new = if day is none { expected.is_empty() } else { not expected.has(stamp) }
    if is_new { expected.push(stamp) }
  }

  expect desk.inbox.map(sms => stamp_text(sms.arrived)) == expected
}
