// Finds the days that a text names, so that "Jan 7" isn't taken for a strange word and a pole. It
// goes by spelling, since a clerk may once have told the page to ignore "kahapon".
import time
import ./clock { date_of, is_yesterday, minutes_a_day, read_day, read_month }
import ./pole_numbers { PoleNumber }
import ./tokens { Kind, Token, Vocabulary, kind_at, merge_runs }

// "May" is also "there is", Jun is a name, and 1/7 may be two poles. So those are a day only if
// it's at most this many days before the text arrived.
const recent_days = 30

// These start on a Thursday, as day 0 did.
const weekdays: List<Text> = [
  "thursday", "friday", "saturday", "sunday", "monday", "tuesday", "wednesday",
]

const filipino_weekdays: List<Text> = [
  "huwebes", "biyernes", "sabado", "linggo", "lunes", "martes", "miyerkules",
]

// `today` is when the text arrived, and `has_opening` says that a time came before these tokens.
pub fn tag_days(
  tokens: [Token],
  today: Int,
  vocabulary: Vocabulary,
  has_opening: Bool,
) -> List<Token> {
  keys = tokens.map(token => if is_name(token, vocabulary) { "" } else { token.key })
  search = Search { tokens, keys, today, has_opening }
  merge_runs(
    tokens,
    at => search.day_in_words(at) else search.day_in_figures(at) else search.rough_day(at),
  )
}

// A line may be called Mar, and a pole DEC7.
fn is_name(token: Token, vocabulary: Vocabulary) -> Bool {
  match token.kind {
    :line(_) => true
    :pole(_) => token.key.to_int() is none and vocabulary.is_listed(token.key)
    else => false
  }
}

// `keys` are those of the tokens, but blank for a name.
type Search { tokens: [Token], keys: List<Str>, today: Int, has_opening: Bool }

fn Search.kind(self, at: Int) -> Kind { kind_at(@tokens, at) }

fn Search.follows_time(self, at: Int) -> Bool {
  if at == 0 { @has_opening } else { @kind(at - 1) is :time(_, _) }
}

fn Search.day_in_words(self, at: Int) -> (Kind, Int)? {
  if is_yesterday(@keys[at]) { return (:day(@today - 1), 1) }
  (word, nearest, length) = try (@one_word(at) else @month_first(at) else @number_first(at))
  (day, size) = @with_year(at, nearest, length) else (nearest, length)
  if word is not "may" | "jun" { return (:day(day), size) }
  if not @is_likely(day, at, size) { return none }
  next = if @kind(at + size) == :comma { at + size + 1 } else { at + size }
  is_sure = @kind(next) is :line(_) | :time(_, _) | :stop
  (if is_sure { :day(day) } else { :maybe_day(day) }, size)
}

// "Jan7" or "7Jan".
fn Search.one_word(self, at: Int) -> (Text, Int, Int)? {
  if @kind(at) is not :pole(_) or @keys[at].to_int() is not none { return none }
  parts = try PoleNumber.read(@keys[at])
  month = "{parts.prefix}{parts.suffix}".lower_ascii()
  (month, try @date(month, "{parts.number}"), 1)
}

fn Search.month_first(self, at: Int) -> (Text, Int, Int)? {
  size = if @keys.get(at + 1) is some("." | "-") { 3 } else { 2 }
  (@keys[at], try @date(@keys[at], try @keys.get(at + size - 1)), size)
}

// In "5 Jan 7", 5 is a pole, unless it's the number that's beside the time.
fn Search.number_first(self, at: Int) -> (Text, Int, Int)? {
  size = if @kind(at + 1) == :dash { 3 } else { 2 }
  month = try @keys.get(at + size - 1)
  day = try @date(month, @keys[at])
  if not @follows_time(at) and @month_first(at + size - 1) is not none { return none }
  (month, day, size)
}

// The day and the size of a date, if a year follows its `size` tokens.
fn Search.with_year(self, at: Int, day: Int, size: Int) -> (Int, Int)? {
  next = if @kind(at + size) == :comma { at + size + 1 } else { at + size }
  year = try @keys.get(next)
  if year.size != 4 { return none }
  date = date_of(day * minutes_a_day)
  (try @read("{time.month_names[date.month - 1]} {date.day} {year}"), next + 1 - at)
}

// Last night may run past midnight, and Monday may be next week's. So the clerk is always asked.
fn Search.rough_day(self, at: Int) -> (Kind, Int)? {
  if @kind(at) is not :unknown | :word(:filler) { return none }
  (days_ago, size) = match @keys[at..] {
    ["kagabi" | "kgabi" | "last night", ..] => (1, 1)
    ["last", "night", ..] => (1, 2)
    ["kamakalawa", ..] => (2, 1)
    else => {
      weekday = try (weekdays.find(@keys[at]) else filipino_weekdays.find(@keys[at]))
      ((@today - weekday).floor_mod(7), 1)
    }
  }

  (:maybe_day(@today - days_ago), size)
}

// "1/7" or "1/7/27".
fn Search.day_in_figures(self, at: Int) -> (Kind, Int)? {
  size = match @keys[at..] {
    [_, "/", _, "/", _, ..] => 5
    [_, "/", _, ..] => 3
    else => return none
  }

  day = try @read(@keys[at..at + size].join(""))
  if @is_likely(day, at, size) { (:maybe_day(day), size) } else { none }
}

fn Search.is_likely(self, day: Int, at: Int, size: Int) -> Bool {
  is_by_time = @follows_time(at) or @kind(at + size) is :time(_, _)
  starts_with_pole =
    @keys[at][0].is_digit() and (not is_by_time or @kind(at - 1) is :line(_) | :word(:pole))
  0 <= @today - day <= recent_days and not starts_with_pole
}

fn Search.date(self, month: Str, number: Str) -> Int? {
  if number.get(0) is not some('0'..='9') or read_month(month) is none { return none }
  figures = if number.last_bytes(2) is "st" | "nd" | "rd" | "th" {
    number.first_bytes(number.size - 2)
  } else {
    number
  }

  @read("{month} {figures}")
}

fn Search.read(self, words: Str) -> Int? {
  (day, rest) = try read_day(words, @today)
  if rest.is_empty() { day } else { none }
}
