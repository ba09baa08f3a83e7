import ./clock { clock_text, stamp_text }
import ./desk { Desk }
import ./helpers {
  answered, asked, desk_after, desk_with, five_down, five_up, five_up_early, ignoring, news_asked,
  offered, plain_desk, poles_down, tonight, when_asked,
}
import ./pipeline { run }

fn written(desk: Desk) -> Text {
  run(desk).readings.last()?.written_text() else panic("no texts")
}

test "a patrol's OK closes only what fell before it, wherever its time stands" {
  text = each("bato 1-20 ok 0600H", "sir 0600H bato 1-20 ok", "bato 0600H 1-20 ok")
  early = desk_after(five_down, text)
  expect (written(early), poles_down(early), asked(early)) == ("Jan 8 06:00", [5], [])
  late = desk_after(five_down, text.replace("0600H", "1400H"))
  expect (written(late), poles_down(late), asked(late)) == ("Jan 8 14:00", [], [])
}

test "newer damage reopens a repair, though its time comes last" {
  desk = desk_after(five_up, "bato 5 tumba ulit 1400H")
  expect (poles_down(desk), asked(desk)) == ([5], [])
}

// These are all before the text arrives, and fall on both sides of the earlier reports.
type Hour = Int where 1 <= it <= 14
type Gap = Int where 0 <= it < 12

type Style =
  | military
  | spaced_military
  | colon
  | half
  | spaced_half
  | bracketed
  | dotted
  | tight_dotted

fn Style.spell(self, hour: Hour) -> Text {
  (of_half, half) = ((hour - 1) % 12 + 1, if hour < 12 { "am" } else { "PM" })
  match self {
    :military => "{hour.zero_pad(2)}00H"
    :spaced_military => "{hour.zero_pad(2)}00 hrs"
    :colon if hour is 10..=12 => "{hour}:00{half}"
    :colon => "{hour.zero_pad(2)}:00"
    :half => "{of_half}{half}"
    :spaced_half => "{of_half} {half}"
    :dotted => "{of_half.zero_pad(2)}:00 {half[..1]}.{half[1..]}"
    :tight_dotted => "{of_half}{half[..1]}.{half[1..]}"
    :bracketed => "({of_half}:00 {half})"
  }
}

// A report on pole 5, with `when` put in one of the gaps between its words, or at either end.
fn report_with(when: Str, gap: Gap, is_repair: Bool) -> Text {
  var words: List<Text> = ["sir", "bato", "poste", "5", if is_repair { "naitayo" } else { "tumba" }]
  words.insert(gap % (words.size + 1), when)
  words.join(" ")
}

test "a text's only time decides what it closes or reopens" (hour: Hour, style: Style, gap: Gap) {
  repair = desk_after(five_down, report_with(style.spell(hour), gap, is_repair: true))
  expect poles_down(repair) == if hour < 12 { [5] } else { [] }
  damage = desk_after(five_up, report_with(style.spell(hour), gap, is_repair: false))
  expect poles_down(damage) == if hour > 12 { [5] } else { [] }
  for desk in [repair, damage] {
    expect (written(desk), asked(desk)) == ("Jan 8 {hour.zero_pad(2)}:00", [])
  }
}

type Doubt = second_time | plan | strange_word

test "a time that's in doubt is asked about, and meanwhile only new jobs open" (
  hour: Hour,
  style: Style,
  gap: Gap,
  doubt: Doubt,
  is_repair: Bool,
) {
  time = style.spell(hour)
  text = match doubt {
    :second_time => "{report_with(time, gap, is_repair)}. 1450H"
    :plan => "{report_with("", gap, is_repair)}. bukas kami {time}"
    :strange_word => "{report_with("", gap, is_repair)}. {time} balik"
  }

  desk = desk_after(if is_repair { five_down } else { five_up }, "{text}. bato 9 tumba")
  expect asked(desk).has(when_asked)
  expect poles_down(desk) == if is_repair { [5, 9] } else { [9] }
}

test "the clerk chooses between two times" {
  desk = desk_after(five_up, "1450H bato 9 tumba. 0800H bato 5 tumba")
  expect (poles_down(desk), asked(desk)) == ([9], [when_asked])
  expect offered(desk) == ["Jan 8 14:50", "Jan 8 08:00", "No time given"]
  (late, early) = (answered(desk, "Jan 8 14:50"), answered(desk, "Jan 8 08:00"))
  expect (poles_down(late), asked(late)) == ([5, 9], [])
  expect (poles_down(early), asked(early)) == ([9], [])

  untimed = answered(desk, "No time given")
  expect (poles_down(untimed), asked(untimed)) == ([9], [news_asked])
  expect poles_down(answered(untimed, "New damage")) == [5, 9]
}

test "a time may be when the crew will be back, unless it opens the text" {
  desk = desk_after(five_down, "bato 5 naitayo na. bukas kami 0800H")
  expect (poles_down(desk), asked(desk)) == ([5], [when_asked])
  untimed = answered(desk, "No time given")
  expect (written(untimed), poles_down(untimed), asked(untimed)) == ("by Jan 8 15:00", [], [])

  opened = desk_after(five_down, "{each("1400H", "(1400H)")} bukas kami. bato 5 naitayo na")
  expect (poles_down(opened), asked(opened)) == ([], [])
}

test "one time that's written twice, or a plan in another sentence, leaves no doubt" {
  desk = desk_after(five_down, each("1400H bato 5 ok 2 pm", "bato 5 ok 1400H. bukas kami"))
  expect (written(desk), asked(desk)) == ("Jan 8 14:00", [])
}

test "a time that isn't trusted reopens a repair only if the clerk says so" {
  desk = desk_after(five_up, "bato 5 tumba {each("2:30", "1505H")}")
  expect (poles_down(desk), asked(desk)) == ([], [news_asked])
  news = answered(desk, "New damage")
  expect (poles_down(news), asked(news)) == ([5], [])
}

test "the clerk's answer outlasts a correction, unless that changes the times" {
  var desk = answered(desk_after(five_up, "1450H bato 55 tumba 0800H"), "Jan 8 14:50")
  desk = answered(desk, "It's 5")
  expect (poles_down(desk), asked(desk)) == ([5], [])
  desk.decide("1", :reword("1050H bato 5 tumba 0800H"))
  expect (poles_down(desk), asked(desk)) == ([], [when_asked])
}

test "dismissing the query doesn't let the text close or reopen anything" {
  var desk = desk_after("{five_up}\n12:10 Ben: bato 6 tumba", "1450H bato 5 tumba. 6 ok 1400H")
  desk.decide("2", :settle(when_asked))
  expect (poles_down(desk), asked(desk)) == ([6], [news_asked])
}

test "yesterday's news doesn't reopen today's repair" {
  text = each("2pm kahapon bato 5 tumba", "1400H Jan 7 bato 5 tumba", "bato 5 tumba kahapon 2 pm")
  desk = desk_after(five_up, text)
  expect (poles_down(desk), written(desk), asked(desk)) == ([], "Jan 7 14:00", [])
}

table Yesterday | spelling: Str {
  filipino      | "kahapon"
  shortened     | "khapon"
  english       | "Yesterday"
  month_first   | "Jan 7"
  in_full       | "january 7"
  dotted        | "Jan. 7"
  dashed        | "Jan-7"
  day_first     | "7 Jan"
  stuck         | "Jan7"
  ordinal       | "Jan 7th"
  with_year     | "Jan 7 2027"
  with_comma    | "7 January, 2027"
}

// A text that was written the day before it arrived, and says so.
data Stale { day: Yesterday, hour: Hour, style: Style, gap: Gap, is_repair: Bool, is_ignored: Bool }

// Pastes the text after a report from today that says the opposite.
fn Stale.desk(self, text: Str) -> Desk {
  desk = desk_after(if @is_repair { five_down } else { five_up }, text)
  if @is_ignored {
    ignoring(desk, "kahapon khapon yesterday jan january am pm hrs")
  } else {
    desk
  }
}

test "a day belongs to the time beside it, so old news changes nothing" (
  stale: Stale,
  is_day_first: Bool,
) {
  (day, time) = (stale.day.spelling, stale.style.spell(stale.hour))
  when = if is_day_first { "{day} {time}" } else { "{time} {day}" }
  desk = stale.desk(report_with(when, stale.gap, stale.is_repair))
  expect poles_down(desk) == if stale.is_repair { [5] } else { [] }
  expect (written(desk), asked(desk)) == ("Jan 7 {stale.hour.zero_pad(2)}:00", [])
}

test "a day with no time beside it is asked about, and meanwhile changes nothing" (
  stale: Stale,
  has_time: Bool,
) {
  time = if has_time { stale.style.spell(stale.hour) } else { "" }

  // "Poste 7 Jan 5" would be pole 7, on January 5.
  report = report_with(stale.day.spelling, stale.gap, stale.is_repair).replace("Jan 5", "Jan p5")
  desk = stale.desk("{time} po {report}")
  expect asked(desk) == [when_asked]
  dated =
    answered(desk, if has_time { "Jan 7 {stale.hour.zero_pad(2)}:00" } else { "By Jan 7 23:59" })
  expect asked(dated).is_empty()
  for it in [desk, dated] {
    expect poles_down(it) == if stale.is_repair { [5] } else { [] }
  }
}

test "a day that's only roughly named is asked about, even beside a time or once ignored" (
  stale: Stale,
) {
  (word, day) =
    each(("kagabi", 7), ("last night", 7), ("kamakalawa", 6), ("Monday", 4), ("Sabado", 2))
  text = report_with("{stale.style.spell(stale.hour)} {word}", stale.gap, stale.is_repair)
  desk = ignoring(stale.desk(text), if stale.is_ignored { word.lower_ascii() } else { "" })
  expect asked(desk) == [when_asked]
  dated = answered(desk, "Jan {day} {stale.hour.zero_pad(2)}:00")
  for it in [desk, dated] {
    expect poles_down(it) == if stale.is_repair { [5] } else { [] }
  }
}

test "a time may end in a full stop, and a bare time may follow a date and its year" {
  text = each("02:30 p.m. bato 5 ok", "bato 5 ok 2:30 P.M.", "Jan 8 2027 1430 bato 5 ok")
  desk = desk_after(five_down, text)
  expect (written(desk), poles_down(desk), asked(desk)) == ("Jan 8 14:30", [], [])
  expect written(desk_after("", "Jan 7 2045 bato 5 ok")) == "Jan 7 20:45"
}

test "a comma leaves a day beside its time, and a full stop or a word doesn't" {
  beside = desk_after(five_up, each("bato 5 tumba Jan 7, 2pm", "1400, kahapon bato 5 tumba"))
  expect (written(beside), asked(beside)) == ("Jan 7 14:00", [])
  apart = desk_after(five_up, each("1400H. kahapon bato 5 tumba", "bato 5 tumba kahapon ng 2pm"))
  expect (poles_down(apart), asked(apart)) == ([], [when_asked])
  expect offered(apart) == ["Jan 7 14:00", "Jan 8 14:00", "No time given"]
}

test "a time that has two days, or a day that's yet to come, is asked about" {
  torn = desk_after(five_down, "Jan 8 1400H kahapon bato 5 ok")
  expect (poles_down(torn), offered(torn)) == ([5], ["Jan 8 14:00", "Jan 7 14:00", "No time given"])
  early = desk_after(five_down, each("Jan 9 0930 bato 5 ok", "bato 5 ok 1600H Jan 8"))
  expect (poles_down(early), offered(early)) == ([5], ["No time given"])
}

test "yesterday's 10:00 may be the evening, so it's only the latest that a text can be" {
  desk = desk_after(five_up, each("kahapon 10:00 bato 5 tumba", "10:00 Jan 7 bato 5 tumba"))
  expect (poles_down(desk), written(desk), asked(desk)) == ([], "by Jan 7 22:00", [])
}

test "a day still counts if the phone cut it in two" {
  desk = desk_after("{five_up}\nJan 8 15:00 Ana: 1/2 2pm kaha", "2/2 pon bato 5 tumba")
  expect (written(desk), asked(desk)) == ("Jan 7 14:00", [])
}

test "poles aren't taken for a date" {
  (text, poles) = each(
    ("1400H may 5 tumba sa bato", [5].list()),
    ("bato 1400H 5 may sira poste", [5].list()),
    ("tumba bato 1/7 1400H", [1, 7].list()),
    ("1400H tumba bato 5 Jun", [5].list()),
    ("1400H dec 20 tumba", [20].list()),
  )
  desk = Desk { ..ignoring(desk_after("", text), "jun"), pole_list: "Bato (DEC): 1-20" }
  expect (written(desk), poles_down(desk), asked(desk)) == ("Jan 8 14:00", poles, [])
}

test "poles that follow the time can be kept, though they look like part 5 of 6" {
  desk = desk_after("", "1400H 5/6 tumba sa bato")
  kept = answered(desk, "It's whole, and “5/6” is a date or poles")
  expect (written(kept), poles_down(kept), asked(kept)) == ("Jan 8 14:00", [5, 6], [])
}

test "figures beside a time that may be a recent date are asked about" {
  date = each("1/7", "1/7/27")
  var desk = desk_after(five_up, "1400H {date} bato 5 tumba")
  if date == "1/7" {
    desk = answered(desk, "It's whole, and “1/7” is a date or poles")
  }

  expect (poles_down(desk), offered(desk)) == ([], ["Jan 7 14:00", "Jan 8 14:00", "No time given"])
}

test "a date that opens a text can be kept, though it looks like part 1 of 7" {
  desk = desk_after(five_up, "1/7 1400H bato 5 tumba")
  expect offered(desk).has("It's whole, and “1/7” is a date or poles")
  kept = answered(desk, "It's whole, and “1/7” is a date or poles")
  expect (written(kept), poles_down(kept), asked(kept)) == ("Jan 7 14:00", [], [])
}

test "old damage doesn't reopen a repair because a part of its time went unread" {
  (repaired, when) = each(
    ("Jan 8 07:00", "08:30 p.m."),
    ("Jan 7 15:00", "Jan 7 2027"),
    ("Jan 8 12:00", "1400H Monday"),
    ("Jan 8 07:00", "9:30 kagabi"),
  )
  expect poles_down(desk_after("{repaired} Ben: bato 5 naitayo", "{when} bato 5 tumba")).is_empty()
}

fn in_may(text: Str) -> Desk { desk_with("May 8 2026 15:00 Ana: {text}") }

test "in May, the word may can be the month" {
  dated =
    in_may(each("1400H May 7 bato 5 tumba", "bato 5 tumba 7 May 2pm", "bato 5 tumba May 7, 2pm"))
  expect (written(dated), asked(dated)) == ("May 7 14:00", [])
  expect asked(in_may("1400H may 2 xarm bali sa bato 5")) == [when_asked]
  expect asked(in_may("1400H bato 5 may sira xarm")).is_empty()
}

test "a part of a time isn't taken for the whole" {
  desk = desk_after(five_up, "bato 5 tumba. tumba 9, {each("1-2pm", "1-2 pm", "1.02pm")}")
  expect poles_down(desk).is_empty() and asked(desk).has(when_asked)
  dated = answered(desk, "Jan 8 14:00")
  expect poles_down(dated) == [5] and not asked(dated).is_empty()
}

test "a range of poles may come just before a time" (hour: Hour, style: Style) {
  desk = desk_after("", "bato 1-3 {style.spell(hour)} tumba")
  expect (poles_down(desk), asked(desk)) == ([1, 2, 3], [])
}

test "the clerk's answer stands once the strange word beside the time is ignored" {
  desk = answered(desk_after(five_up, "bato 5 tumba. balik 1400H"), "No time given")
  ignored = answered(desk, "Always ignore it")
  expect (written(ignored), poles_down(ignored)) == ("by Jan 8 15:00", [])
  expect asked(ignored) == [news_asked]
}

type Choice = Int where 0 <= it < 3

test "the time on the button is the one used, whatever the page is taught later" (
  hour: Hour,
  style: Style,
  choice: Choice,
) {
  doubt = each("balik", "balik 1450H", "kahapon ng")
  asking = desk_after(five_up, "bato 5 tumba. {doubt} {style.spell(hour)}")
  label = offered(asking)[choice % offered(asking).size]
  desk = ignoring(answered(asking, label), "balik kahapon")
  expect written(desk) == if label == "No time given" { "by Jan 8 15:00" } else { label }
  is_news = label.starts_with("Jan 8") and label > "Jan 8 12:00"
  expect poles_down(desk) == if is_news { [5] } else { [] }
}

test "8:00 may be last night, so it reopens this morning's repair only if the clerk says so" {
  row = "Jan 7 08:10 Ben: 8:00 bato 5 tumba"
  desk = plain_desk("{five_up_early}\n{row}")
  expect (poles_down(desk), asked(desk)) == ([], [news_asked])
  clear = row.replace("8:00", each("0800H", "08:00", "0800", "8 am", "8:00 am", "Jan 7 8:00"))
  for it in [
    answered(desk, "New damage"),
    plain_desk(row),
    plain_desk("{five_up_early}\n{clear}"),
  ] {
    expect (poles_down(it), asked(it)) == ([5], [])
  }
}

test "12:30 may be just after midnight" {
  desk = plain_desk("""
    Jan 6 20:05 Ana: 2000H bato 5 naitayo na
    Jan 7 00:40 Ben: 12:30 bato 5 tumba
    """)
  expect (written(desk), poles_down(desk), asked(desk)) == ("by Jan 7 00:30", [], [news_asked])
}

type MinuteOfDay = Int where 0 <= it < minutes_a_day

const january_6 = tonight + 1 - 3 * minutes_a_day

fn by_twelve_hour_clock(minute: Int) -> Text {
  of_day = minute.floor_mod(minutes_a_day)
  "{(of_day / 60 + 11) % 12 + 1}:{(of_day % 60).zero_pad(2)}"
}

// The crew leaves out the am or pm, and the pole is put up while the text is on its way.
test "however late it comes, damage that's timed like 8:00 reopens no later repair unasked" (
  fell: MinuteOfDay,
  repaired_after: MinuteOfDay,
  arrived_after: MinuteOfDay,
  gap: Gap,
) {
  (sent, repaired) = (january_6 + fell, january_6 + fell + repaired_after)
  day = each("", "{stamp_text(sent).trim_suffix(clock_text(sent))}")
  text = report_with("{day}{by_twelve_hour_clock(sent)}", gap, is_repair: false)
  desk = plain_desk("""
    {stamp_text(repaired)} Ana: {clock_text(repaired)}H bato 5 naitayo na
    {stamp_text(repaired + arrived_after)} Ben: {text}
    """)
  expect poles_down(desk).is_empty()
}

test "new damage that's timed like 8:00 is ordered or asked about, and its repair closes it" (
  fell: MinuteOfDay,
  delay: MinuteOfDay,
) {
  (sent, before) = (january_6 + fell, january_6 + fell - 1)
  row = "{stamp_text(sent + delay)} Ben: {by_twelve_hour_clock(sent)} bato 5"
  earlier = "{stamp_text(before)} Ana: {clock_text(before)}H bato 5"
  expect poles_down(plain_desk("{row} tumba")) == [5]
  expect not asked(plain_desk("{earlier} naitayo\n{row} tumba")).is_empty()
  closing = plain_desk("{earlier} tumba\n{row} naitayo")
  expect poles_down(closing).is_empty() or asked(closing) == [when_asked]
}

test "a day leaves one reading of 12:30 until midday, and an arrival is by the 24-hour clock" {
  text = "Ben: Jan 8 12:30 bato 5 ok"
  expect written(plain_desk("Jan 8 12:14 {text}")) == "Jan 8 00:30"
  expect written(plain_desk("Jan 8 12:15 {text}")) == "by Jan 8 12:15"
  expect written(plain_desk("Jan 8 13:00 {text}")) == "by Jan 8 12:30"
  expect written(plain_desk("Jan 8 2:30 Ben: bato 5 ok")) == "by Jan 8 02:30"
}

test "a time that's a little after the text arrived is asked about, since a watch may be fast" {
  rows = "{five_up_early}\nJan 7 14:00 Ben: 1420H bato 5 tumba"
  desk = plain_desk(rows)
  expect (poles_down(desk), asked(desk)) == ([], [when_asked])
  expect offered(desk) == ["Jan 6 14:20", "Jan 7 14:00", "No time given"]
  (today, yesterday) = (answered(desk, "Jan 7 14:00"), answered(desk, "Jan 6 14:20"))
  expect (poles_down(today), asked(today)) == ([5], [])
  expect (poles_down(yesterday), asked(yesterday)) == ([], [])

  expect asked(plain_desk(rows.replace("1420H", each("1416H", "1600H")))) == [when_asked]
  stale = plain_desk(rows.replace("1420H", "1601H"))
  expect (written(stale), poles_down(stale), asked(stale)) == ("Jan 6 16:01", [], [])
}

type Lead = Int where 15 < it <= 120

test "a fast watch loses no report: the clerk is asked, and can give its arrival" (
  sent: MinuteOfDay,
  lead: Lead,
  gap: Gap,
  is_repair: Bool,
) {
  (arrived, before) = (january_6 + sent, january_6 + sent - 1)
  time = each("{clock_text(arrived + lead)}H", by_twelve_hour_clock(arrived + lead))
  desk = plain_desk("""
    {stamp_text(before)} Ana: {clock_text(before)}H {report_with("", gap, not is_repair)}
    {stamp_text(arrived)} Ben: {report_with(time, gap, is_repair)}. bato 9 tumba
    """)
  expect (poles_down(desk), asked(desk)) == (if is_repair { [5, 9] } else { [9] }, [when_asked])
  dated = answered(desk, stamp_text(arrived))
  expect (poles_down(dated), asked(dated)) == (if is_repair { [9] } else { [5, 9] }, [])
}

test "a strange word anywhere keeps a text from reopening a repair, even once its time is given" (
  style: Style,
  gap: Gap,
  word_gap: Gap,
  is_dismissed: Bool,
) {
  var words = report_with("#", gap, is_repair: false).words().list().map(word => "{word}")
  words.insert(word_gap % (words.size + 1), "khpon")
  var desk = desk_after(five_up, "{words.join(" ").replace("#", style.spell(14))}. bato 9 tumba")
  if is_dismissed { desk.decide("1", :settle("What's meant by “khpon”?")) }
  expect poles_down(desk) == [9]
  if asked(desk).has(when_asked) { desk = answered(desk, "Jan 8 14:00") }
  expect poles_down(desk) == [9] and asked(desk).has(news_asked)
  for it in [answered(desk, "New damage"), ignoring(desk, "khpon")] {
    expect poles_down(it) == [5, 9] and not asked(it).has(news_asked)
  }
}

test "each strange word has to be explained, and the text's repairs count meanwhile" {
  desk =
    desk_after("{five_up}\n12:10 Ben: bato 6 tumba", "1400H grabe bato 5 tumba. talaga. bato 6 ok")
  expect (written(desk), poles_down(ignoring(desk, each("", "grabe", "talaga"))))
    == ("Jan 8 14:00", [])
  expect poles_down(ignoring(desk, "grabe talaga")) == [5]
}

test "old news stays old once its strange word is ignored" {
  desk = answered(desk_after(five_up, "1400H khpon bato 5 tumba"), "Old news")
  ignored = answered(desk, "Always ignore it")
  expect (poles_down(ignored), asked(ignored)) == ([], [])
}
