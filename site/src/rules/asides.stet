// Finds the numbers that only say where something is. Their tokens stop being poles, so no later
// stage can open or close a job there. It goes by spelling, since a clerk may once have told the
// page to ignore "purok".
import ./pole_numbers { PoleNumber }
import ./shorthand { Meaning }
import ./tokens { Kind, Token, Vocabulary, kind_at, merge_runs }

pub const address_words: List<Text> = ["brgy", "barangay", "sitio", "purok", "km"]
pub const near_words: List<Text> = ["near", "malapit", "tapat", "tabi"]
const little_words: List<Text> = Meaning.filler.spellings()

pub fn means_near(token: Token) -> Bool { near_words.has(token.key) }

pub fn means_but(token: Token) -> Bool { token.key is "pero" | "but" }

pub fn mark_asides(tokens: [Token], vocabulary: Vocabulary) -> List<Token> {
  addressed = merge_runs(tokens, at => address_at(tokens[at..], vocabulary))
  if not addressed.any(means_near) { return addressed }
  merge_runs(addressed, at => landmark_at(addressed, at))
}

// "Brgy 7", "brgy no. 7", "purok-2", "purok2" or "km. 45.5".
fn address_at(tokens: [Token], vocabulary: Vocabulary) -> (Kind, Int)? {
  word = try address_word(tokens[0], vocabulary)
  size = if tokens[0].kind is :pole(_) { 1 } else { try size_with_number(tokens, word) }
  has_fraction = word == "km"
    and tokens[size..] is [mark, fraction, ..]
    and mark.key is "." | "+"
    and is_number(fraction)
    and are_joined(mark, fraction)
  (:address, if has_fraction { size + 2 } else { size })
}

// A line may be called Purok, and its poles KM1 to KM9.
fn address_word(token: Token, vocabulary: Vocabulary) -> Text? {
  word: Text = match token.kind {
    :line(_) => return none
    _ if is_number(token) => return none
    :pole(label) => (try PoleNumber.read(label)).prefix.lower_ascii()
    else => token.key.trim_suffix(" .")
  }

  if not address_words.has(word) { return none }
  if token.kind is :pole(_) and vocabulary.has_pole_prefix(word) { none } else { word }
}

fn size_with_number(tokens: [Token], word: Str) -> Int? {
  at = match tokens[1..].first_items(2).map(token => token.key) {
    ["no", "."] => 3
    ["no", _] => 2
    [".", _] if word == "km" => 2
    ["-", _] if are_joined(tokens[0], tokens[1]) => 2
    else => 1
  }

  if is_number(try tokens.get(at)) { at + 1 } else { none }
}

// Unlike "P7", which is always a pole.
pub fn is_number(token: Token) -> Bool { token.kind is :pole(_) and token.key[0].is_digit() }

fn are_joined(first: Token, second: Token) -> Bool { first.extent.end == second.extent.start }

// The "5", "poste 5", "bato 5-7" or "pagitan ng 5 at 6" after "malapit sa", or the "to 5" after
// "near".
fn landmark_at(tokens: [Token], start: Int) -> (Kind, Int)? {
  if tokens[start].kind is not :pole(_) and not leads_to_pole(tokens[start].kind) { return none }
  if not ends_with_near(tokens[..start]) { return none }
  var last = try pole_from(tokens, start)
  lead = tokens[start..last].map(token => token.kind)
  var next = last + 1
  while kind_at(tokens, next).is_idle() { next += 1 }
  joint = kind_at(tokens, next)
  if joint is :dash | :word(:through) or (joint == :word(:also) and lead.has(:word(:between))) {
    last = pole_from(tokens, next + 1) else last
  }

  line = lead.filter_map(kind => if kind is :line(named) { some(named) } else { none }).max()
  (:landmark(line), last + 1 - start)
}

pub fn leads_to_pole(kind: Kind) -> Bool {
  kind is :line(_) | :word(:pole | :crossarm | :wire | :between | :through)
}

fn pole_from(tokens: [Token], start: Int) -> Int? {
  skipped =
    try tokens[start..].find_where(it => not it.kind.is_idle() and not leads_to_pole(it.kind))
  if tokens[start + skipped].kind is :pole(_) { start + skipped } else { none }
}

// Little words may follow the "near". But in "malapit sa simbahan", the church is the landmark.
fn ends_with_near(tokens: [Token]) -> Bool {
  var has_noun = false
  for token in reverse tokens {
    if means_near(token) { return true }
    if means_but(token) or (has_noun and token.key is "sa" | "ng" | "the") { return false }
    if token.kind is :word(:filler) | :unknown {
      has_noun = has_noun or not little_words.has(token.key.replace(" .", "."))
    } else if not token.kind.tells_when() {
      return false
    }
  }

  false
}
