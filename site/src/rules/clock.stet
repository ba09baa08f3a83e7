// Dates and times as phones and crews write them. The depot and its crews share one wall clock, so
// a time is just the minutes since 1970 on that clock, and a day is the days since then.
import time

pub const minutes_a_day = 24 * 60

// One clock may be this many minutes ahead of another.
pub const clock_slack = 15

const gaps = ascii_set(" \t,[]|@")

pub fn day_of(minute: Int) -> Int { minute.floor_div(minutes_a_day) }

pub fn date_of(minute: Int) -> time.Date { time.Date.from_day_number(day_of(minute)) }

pub fn clock_text(minute: Int) -> Text {
  of_day = minute.floor_mod(minutes_a_day)
  "{(of_day / 60).zero_pad(2)}:{(of_day % 60).zero_pad(2)}"
}

// Gives "Nov 12 09:30", which `read_stamp` reads back.
pub fn stamp_text(minute: Int) -> Text {
  date = date_of(minute)
  "{time.month_names[date.month - 1].first_bytes(3)} {date.day} {clock_text(minute)}"
}

pub fn delay_text(minutes: Int) -> Text {
  if minutes < 60 { "{minutes} min" } else { "{minutes / 60} h {minutes % 60} min" }
}

// The time at the start of a text, and the `rest` of that text. A time such as "2:30" or "12:30"
// `lacks_half`, so it could be am or pm. Its `of_day` is by the 24-hour clock.
pub data Stamp { day: Int? = none, of_day: Int, lacks_half: Bool = false, rest: Str }
  where 0 <= of_day < minutes_a_day

// A date without a year is the one that's nearest to `today`. `allows_bare` lets "0930" be a time.
pub fn read_stamp(text: Str, today: Int, allows_bare: Bool) -> Stamp? {
  claim if result is some(stamp) { text.ends_with(stamp.rest) }

  (day, rest) = read_day(text, today) else return read_time(text, allows_bare)
  Stamp { ..try read_time(rest, allows_bare: true), day }
}

fn next_word(text: Str) -> (Text, Str) {
  claim text.ends_with(result.1)

  trimmed = text.trim_start_chars(gaps)
  (word, _) = trimmed.cut_in(gaps)
  plain =
    word.trim_end_chars(ascii_set(".:")).lower_ascii().replace("a.m", "am").replace("p.m", "pm")
  (plain, trimmed.trim_prefix(word))
}

pub fn is_yesterday(word: Str) -> Bool { word.lower_ascii() is "kahapon" | "khapon" | "yesterday" }

pub fn read_day(text: Str, today: Int) -> (Int, Str)? {
  claim if result is some((_, rest)) { text.ends_with(rest) }

  (first, rest) = next_word(text)
  if is_yesterday(first) { return (today - 1, rest) }
  if read_numeric_day(first, today) is some(day) { return (day, rest) }

  (second, after) = next_word(rest)
  month = try (read_month(first) else read_month(second))
  day = try (first.parse_digits(10) else second.parse_digits(10))
  (third, after_year) = next_word(after)

  // The 2027 in "Jan 7 2027" is a year, though the 2045 in "Jan 7 2045" is a time.
  is_near_year = third.parse_digits(10) is some(year) and (year - year_of(today)).abs() <= 1
  if third.size == 4 and (is_near_year or read_time(after_year, allows_bare: false) is not none) {
    return (try day_in(try third.parse_digits(10), month, day), after_year)
  }

  (try nearest_day(month, day, today), after)
}

// As is usual in the Philippines, the month comes before the day.
fn read_numeric_day(word: Str, today: Int) -> Int? {
  if time.Date.parse(word) is some(date) { return day_in(date.year, date.month, date.day) }
  match word.split('/').list().map(part => part.parse_digits(10)) {
    [some(month), some(day)] => nearest_day(month, day, today)
    [some(month), some(day), some(year)] =>
      day_in(if year < 100 { 2000 + year } else { year }, month, day)
    else => none
  }
}

pub fn read_month(word: Str) -> Int? {
  if word.size < 3 { return none }
  time.month_names
    .find_where(name => name.first_bytes(word.size).equals_no_case_ascii(word))
    .map(index => index + 1)
}

fn day_in(year: Int, month: Int, day: Int) -> Int? {
  if year < 1970 { return none }
  Int((try time.Date.of(year, month, day)).day_number())
}

fn year_of(day: Int) -> Int { Int(date_of(day * minutes_a_day).year) }

fn nearest_day(month: Int, day: Int, today: Int) -> Int? {
  year = year_of(today)
  days = [year - 1, year, year + 1].filter_map(candidate => day_in(candidate, month, day))
  days.min_by(candidate => (candidate - today).abs())
}

pub fn is_time_unit(word: Str) -> Bool { word is "am" | "pm" | "h" | "hrs" }

pub fn read_time(text: Str, allows_bare: Bool) -> Stamp? {
  claim if result is some(stamp) { text.ends_with(stamp.rest) }

  (word, after_word) = next_word(text)
  figures = word.trim_end_chars(ascii_set("ahmprs"))
  var unit: Text = word.trim_prefix(figures), rest = after_word
  (following, after_unit) = next_word(after_word)
  if unit.is_empty() and is_time_unit(following) { (unit, rest) = (following, after_unit) }

  has_colon = figures.has(':')
  if not has_colon and unit.is_empty() and not allows_bare { return none }
  (hour, minute) = try read_figures(figures, has_half: unit is "am" | "pm")
  hour_of_day = match unit {
    "am" if 1 <= hour <= 12 => hour % 12
    "pm" if 1 <= hour <= 12 => hour % 12 + 12
    "" | "h" | "hrs" if hour < 24 => hour
    else => return none
  }

  if minute > 59 { return none }
  lacks_half = has_colon and unit.is_empty() and hour <= 12 and not figures.starts_with("0")
  Stamp { of_day: hour_of_day * 60 + minute, lacks_half, rest }
}

// `has_half` says that "am" or "pm" follows, so that the hour can stand alone.
fn read_figures(figures: Str, has_half: Bool) -> (Int, Int)? {
  match figures.split(':').list().map(part => part.parse_digits(10)) {
    [some(hour), some(minute)] | [some(hour), some(minute), some(_)] => (hour, minute)
    [some(hour)] if has_half and figures.size <= 2 => (hour, 0)
    [some(both)] if has_half or figures.size == 4 => (both / 100, both % 100)
    else => none
  }
}
