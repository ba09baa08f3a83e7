// Finds the mark that says which part of a split text this is, such as "1/2" or "(part 2 of 3)".

const openers = ascii_set("([")
const closers = ascii_set(")]")
const pauses = ascii_set(":.,")

// `words` are the rest of the text.
pub data Mark { number: Int, total: Int, words: Text } where 1 <= number <= total and total > 1

// A mark opens the text or ends it. Failing that, it may be anywhere in brackets.
pub fn mark_in(text: Str) -> Mark? {
  for allows_inside in [false, true] {
    for at in 0..text.size {
      if not text[at].is_digit() { continue }
      if mark_between(text[..at], text[at..], allows_inside) is some(mark) { return mark }
    }
  }

  none
}

fn mark_between(lead: Str, onward: Str, allows_inside: Bool) -> Mark? {
  (above, below, size) = match onward.bytes {
    [above, '/', below, ..] => (above, below, 3)
    [above, ' ', 'o' | 'O', 'f' | 'F', ' ', below, ..] => (above, below, 6)
    else => return none
  }

  (number, total) = (Int(try above.to_digit(10)), Int(try below.to_digit(10)))
  if not (1 <= number <= total and total > 1) { return none }
  (before, is_opened) = try text_before(lead)
  (after, is_closed) = try text_after(onward[size..])
  is_last = after.trim_chars(pauses).is_empty()
  if not (before.is_empty() or is_last or (allows_inside and is_opened and is_closed)) {
    return none
  }

  words = if is_last and not before.is_empty() { before } else { "{before} {after}".trim() }
  Mark { number, total, words }
}

// These leave out the mark's bracket, and say if it has one. They're none if the figures run on, as
// in "21/2" and "1/2/27".
fn text_before(lead: Str) -> (Text, Bool)? {
  has_label = lead.last_bytes(5).equals_no_case_ascii("part ")
  rest = lead.first_bytes(lead.size - if has_label { 5 } else { 0 })
  trimmed = rest.trim()
  bare = trimmed.trim_end_chars(openers)
  if bare != trimmed { return (bare.trim(), true) }
  if rest.is_empty() or rest.ends_with(" ") { (trimmed, false) } else { none }
}

fn text_after(onward: Str) -> (Text, Bool)? {
  trimmed = onward.trim()
  bare = trimmed.trim_start_chars(closers)
  if bare != trimmed { return (bare.trim_prefix(":").trim(), true) }
  rest = onward.trim_start_chars(pauses)
  if rest.is_empty() or rest.starts_with(" ") { (rest.trim(), false) } else { none }
}
