// Checks a sentence for a number that looks like a pole, but may be the start of a time.
import ../clock { read_time }
import ../terms { Sentence }

// The 1 in "1-2pm" or "1.05pm". A full stop ends the sentence, so this looks at the text itself.
pub fn has_split_time(sentence: Sentence) -> Bool {
  sentence.tokens.any(token => {
    if token.key.to_int() is not some(1..=12) { return false }
    if sentence.text.get(token.extent.end) is not some('-' | '.') { return false }
    rest = sentence.text[token.extent.end + 1..]
    digits = rest.bytes.find_where(c => not c.is_digit())
    digits is some(1 | 2) and read_time(rest, allows_bare: false) is not none
  })
}
