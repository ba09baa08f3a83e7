// Cuts a text into its words and punctuation.
import unicode

// `start` and `end` count bytes of the text.
pub data Extent { start: Int, end: Int }

pub fn Extent.of(self, text: Str) -> Text { text[@start..@end] }

pub fn Extent.has(self, part: Extent) -> Bool { @start <= part.start and part.end <= @end }

pub fn Extent.replaced(self, text: Str, replacement: Str) -> Text {
  "{text[..@start]}{replacement}{text[@end..]}"
}

// `key` is in lower case, and has an n for an ñ, since few phones make that easy to type.
pub data Word { key: Text, extent: Extent }

pub fn words_of(text: Str) -> List<Word> {
  var words = List<Word>(), is_in_word = false
  for (start, c) in unicode.char_indices(text) {
    end = start + "{c}".size
    if c is '\'' | '’' or is_dot_in_half(text, start) { continue }
    is_letter = unicode.is_letter(c) or c.is_digit() or is_colon_in_time(text, start)
    folded = if is_dash(c) { "-" } else { unicode.lower("{c}").replace("ñ", "n").replace("…", ".") }
    if folded == "-" and words.last()?.key == "-" { continue }
    if is_letter and is_in_word and edit words.last() is some(word) {
      word.key.add(folded)
      word.extent.end = end
    } else if is_letter or is_punctuation(folded) {
      words.push(Word { key: folded, extent: Extent { start, end } })
    }

    is_in_word = is_letter
  }

  words
}

fn is_colon_in_time(text: Str, at: Int) -> Bool {
  text.bytes.slice(at - 1, at + 3) is some(['0'..='9', ':', '0'..='9', '0'..='9'])
}

// The first full stop in "a.m." or "p.m.".
fn is_dot_in_half(text: Str, at: Int) -> Bool {
  text.bytes.slice(at - 1, at + 2) is some(['a' | 'A' | 'p' | 'P', '.', 'm' | 'M'])
    and [at - 2, at + 2].all(it => text.get(it) is not some('a'..='z' | 'A'..='Z'))
}

// All of these are used to write a range.
pub fn is_dash(c: Char) -> Bool {
  c is '-' | '\u{2010}'..='\u{2015}' | '−' | '~' | '_' | '>' | '→'
}

fn is_punctuation(key: Str) -> Bool { ",/&+-.;!?%".contains(key) or is_fraction_sign(key) }

pub fn is_fraction_sign(key: Str) -> Bool { key is "½" | "⅓" | "⅔" | "¼" | "¾" }

// The form in which names and phrases are compared, so that "Sto. Niño" is "sto nino".
pub fn phrase_key(phrase: Str) -> Text {
  words_of(phrase).map(word => word.key).filter(key => not is_punctuation(key)).join(" ")
}

expect words_of("Isn't P1-2 @9:30").map(word => word.key) == ["isnt", "p1", "-", "2", "9:30"]
expect phrase_key(" Sto. NIÑO ") == "sto nino"
