// Checks a sentence for a fraction or a percentage. The page can't know which poles it stands for.
import ../terms { Sentence }
import ../tokens { Token, is_number, leads_to_pole }
import ../words { is_fraction_sign }

const digits = ascii_set_where(c => c is '0'..='9')
const percent_words: List<Text> = ["%", "percent", "per cent", "pct", "porsyento", "porsiyento"]

// Whether it has a percentage, a "2 of 3", or a fraction of a range.
pub fn has_share(sentence: Sentence) -> Bool {
  tokens = sentence.as_written
  range_ends = sentence.range_ends()
  for at, token in tokens {
    if token.key == "%" or starts_percentage(sentence.text[token.extent.start..]) { return true }
    if is_fraction_sign(token.key) and not range_ends.is_empty() { return true }
    if not is_number(token) { continue }
    if token.key.trim_chars(digits) == "of" { return true }

    // In "3-4/7-8", the 4 isn't a part of anything.
    is_free = not range_ends.has(token.extent)
    is_share = match joint_to_number(tokens[at + 1..]) {
      some("of") => true
      some("sa" | "ng") => is_free and not range_ends.is_empty()
      some("/") => is_free and range_ends.any(end => end.start < token.extent.start)
      else => false
    }

    if is_share { return true }
  }

  false
}

// The full stop in "33.3%" ends the sentence, so this looks at the text itself.
fn starts_percentage(onward: Str) -> Bool {
  if not onward[0].is_digit() { return false }
  rest = onward.trim_start_chars(digits).trim_prefix(".").trim_start_chars(digits)
  unit = rest.trim_start().first_bytes(10).lower_ascii()
  percent_words.any(word => unit.starts_with(word))
}

// The "of" in "of 3", "out of the 3" or "of poles 3-5".
fn joint_to_number(onward: [Token]) -> Text? {
  at = try onward.find_where(it => it.key != "out")
  next = try onward[at + 1..].first_where(
    it => it.key is not "the" | "mga" and not leads_to_pole(it.kind)
  )
  if next.kind is :pole(_) { onward[at].key } else { none }
}
