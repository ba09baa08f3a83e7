// Finds the mark that says which part of a split text this is, such as "1/2" or "(part 2 of 3)".
import unicode
import ./clock { read_stamp }
import ./days { tag_days }
import ./tokens { plain_vocabulary }
import ./words { is_dash }

const openers = ascii_set("([")
const closers = ascii_set(")]")
const pauses = ascii_set(":.,")
const time_enders = ascii_set(":.,-)]")

// `words` are the rest of the text.
pub data Mark { number: Int, total: Int, words: Text } where 1 <= number <= total and total > 1

// Where a mark can stand, with the likeliest first. One that follows the time is `at_edge` too,
// unless that time has a fresh date, which may itself look like a mark, as in "1/7 1400H 1/2".
type Position = after_date | at_edge | in_brackets

// A mark opens the text, follows its opening time or ends it. Failing that, it may be anywhere in
// brackets. `today` is when the text arrived.
pub fn mark_in(text: Str, today: Int) -> Mark? {
  var found = List<(Mark, Position)>()
  for at in 0..text.size {
    if text[at].is_digit() and mark_between(text[..at], text[at..], today) is some(mark) {
      found.push(mark)
    }
  }

  (try found.min_by(it => Int(it.1))).0
}

fn mark_between(lead: Str, onward: Str, today: Int) -> (Mark, Position)? {
  (above, below, size) = match onward.bytes {
    [above, '/', below, ..] => (above, below, 3)
    [above, ' ', 'o' | 'O', 'f' | 'F', ' ', below, ..] => (above, below, 6)
    else => return none
  }

  (number, total) = (Int(try above.to_digit(10)), Int(try below.to_digit(10)))
  if not (1 <= number <= total and total > 1) { return none }
  (before, is_opened) = try text_before(lead, today)
  (after, is_closed) = try text_after(onward[size..])
  if before.is_empty() { return (Mark { number, total, words: after }, :at_edge) }
  if after.trim_chars(pauses).is_empty() {
    return (Mark { number, total, words: before }, :at_edge)
  }

  if days_if_time(before, today) is some(days) {
    // A dash that's left there would make a range with the last pole of the part before.
    (time, _) = unicode.split_suffix_where(before, c => c == ' ' or is_dash(c))
    is_dated = not days.is_empty() and days.all(day => today - 1 <= day <= today)
    mark = Mark { number, total, words: "{time} {after}" }
    return (mark, if is_dated { :after_date } else { :at_edge })
  }

  if not (is_opened and is_closed) { return none }
  (Mark { number, total, words: "{before} {after}" }, :in_brackets)
}

// This is none unless the words are just a time, with or without its day.
fn days_if_time(words: Str, today: Int) -> List<Int>? {
  opening = read_stamp(words, today, allows_bare: true)
  rest = plain_vocabulary.tokens_of(opening?.rest else words)
  var days = List<Int>(), has_time = opening is not none
  if opening?.day is some(day) { days.push(day) }
  for token in tag_days(rest, today, plain_vocabulary, opening is not none) {
    match token.kind {
      :time(_, _) => has_time = true
      :day(day) | :maybe_day(day) => days.push(day)
      :comma | :dash | :stop => continue
      else => return none
    }
  }

  if has_time { days } else { none }
}

// These leave out the mark's bracket, and say if it has one. They're none if the figures run on, as
// in "21/2" and "1/2/27".
fn text_before(lead: Str, today: Int) -> (Text, Bool)? {
  has_label = lead.last_bytes(5).equals_no_case_ascii("part ")
  rest = lead.first_bytes(lead.size - if has_label { 5 } else { 0 })
  trimmed = rest.trim()
  bare = trimmed.trim_end_chars(openers)
  if bare != trimmed { return (bare.trim(), true) }
  touches_time = rest.trim_end_chars(time_enders) != rest and days_if_time(rest, today) is not none
  if rest.is_empty() or rest.ends_with(" ") or touches_time { (trimmed, false) } else { none }
}

fn text_after(onward: Str) -> (Text, Bool)? {
  trimmed = onward.trim()
  bare = trimmed.trim_start_chars(closers)
  if bare != trimmed { return (bare.trim_prefix(":").trim(), true) }
  rest = onward.trim_start_chars(pauses)
  if rest.is_empty() or rest.starts_with(" ") { (rest.trim(), false) } else { none }
}
