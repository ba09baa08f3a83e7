import ./clock { stamp_text }
import ./desk { Desk }
import ./helpers { asked, desk_after, five_down, five_up, poles_down }
import ./pipeline { run }

fn written(desk: Desk) -> Text {
  run(desk).readings.last()?.written_text() else panic("no texts")
}

test "a patrol's OK closes only what fell before it, wherever its time stands" {
  text = each("bato 1-20 ok 0600H", "sir 0600H bato 1-20 ok", "bato 0600H 1-20 ok")
  early = desk_after(five_down, text)
  expect (written(early), poles_down(early), asked(early)) == ("Jan 8 06:00", [5], [])
  late = desk_after(five_down, text.replace("0600H", "1400H"))
  expect (written(late), poles_down(late), asked(late)) == ("Jan 8 14:00", [], [])
}

test "newer damage reopens a repair, though its time comes last" {
  desk = desk_after(five_up, "bato 5 tumba ulit 1400H")
  expect (poles_down(desk), asked(desk)) == ([5], [])
}

const when_asked = "When was this written?"

// These are all before the text arrives, and fall on both sides of the earlier reports.
type Hour = Int where 1 <= it <= 14
type Gap = Int where 0 <= it < 12
type Style = military | spaced_military | colon | half | spaced_half | bracketed

fn Style.spell(self, hour: Hour) -> Text {
  (of_half, half) = ((hour - 1) % 12 + 1, if hour < 12 { "am" } else { "PM" })
  match self {
    :military => "{hour.zero_pad(2)}00H"
    :spaced_military => "{hour.zero_pad(2)}00 hrs"
    :colon => "{hour.zero_pad(2)}:00"
    :half => "{of_half}{half}"
    :spaced_half => "{of_half} {half}"
    :bracketed => "({of_half}:00 {half})"
  }
}

// A report on pole 5, with `when` put in one of the gaps between its words, or at either end.
fn report_with(when: Str, gap: Gap, is_repair: Bool) -> Text {
  var words: List<Text> = ["sir", "bato", "poste", "5", if is_repair { "naitayo" } else { "tumba" }]
  words.insert(gap % (words.size + 1), when)
  words.join(" ")
}

test "a text's only time decides what it closes or reopens" (hour: Hour, style: Style, gap: Gap) {
  repair = desk_after(five_down, report_with(style.spell(hour), gap, is_repair: true))
  expect poles_down(repair) == if hour < 12 { [5] } else { [] }
  damage = desk_after(five_up, report_with(style.spell(hour), gap, is_repair: false))
  expect poles_down(damage) == if hour > 12 { [5] } else { [] }
  for desk in [repair, damage] {
    expect (written(desk), asked(desk)) == ("Jan 8 {hour.zero_pad(2)}:00", [])
  }
}

type Doubt = second_time | plan | strange_word

test "a time that's in doubt is asked about, and meanwhile only new jobs open" (
  hour: Hour,
  style: Style,
  gap: Gap,
  doubt: Doubt,
  is_repair: Bool,
) {
  time = style.spell(hour)
  text = match doubt {
    :second_time => "{report_with(time, gap, is_repair)}. 1450H"
    :plan => "{report_with("", gap, is_repair)}. bukas kami {time}"
    :strange_word => "{report_with("", gap, is_repair)}. {time} balik"
  }

  desk = desk_after(if is_repair { five_down } else { five_up }, "{text}. bato 9 tumba")
  expect asked(desk).has(when_asked)
  expect poles_down(desk) == if is_repair { [5, 9] } else { [9] }
}
