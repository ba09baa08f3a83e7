// The ways in which people write a pole's number.

const digits = ascii_set_where(c => c is '0'..='9')

// "K12A" has the prefix "K", the number 12 and the suffix "A".
pub data PoleNumber { prefix: Text, number: Int, suffix: Text }

// "p012a", "P12A" and "12A" are all the same pole, since a P only stands for "pole".
pub fn PoleNumber.read(word: Str) -> PoleNumber? {
  upper = word.upper_ascii()
  if not upper.bytes.all(c => c is 'A'..='Z' | '0'..='9') { return none }
  start = try upper.bytes.find_in(digits)
  end = upper.bytes.skip(start, digits)
  prefix = try upper.slice(0, start)
  PoleNumber {
    prefix: if prefix == "P" { "" } else { prefix },
    number: try (try upper.slice(start, end)).to_int(),
    suffix: try upper.slice(end, upper.size),
  }
}

pub fn PoleNumber.label(self) -> Text { "{@prefix}{@number}{@suffix}" }

// The one spelling under which a pole is kept and compared.
pub fn pole_label(word: Str) -> Text? { PoleNumber.read(word)?.label() }

expect pole_label("p012a") == "12A"
expect pole_label("K07") == "K7"
expect pole_label("poste") is none
expect pole_label("1-2") is none
