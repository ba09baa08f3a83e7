// Addresses and landmarks, whose numbers only say where something is. First they're found, and
// their tokens stop being poles, so that no later stage can open or close a job there. That goes by
// spelling, since a clerk may once have told the page to ignore "purok". Then each sentence is
// checked for more that may be about one of them.
import ../clauses { Clause }
import ../pole_numbers { PoleNumber }
import ../shorthand { Meaning }
import ../terms { Place, Sentence }
import ../tokens {
  Kind, Token, Vocabulary, is_number, is_state, kind_at, leads_to_pole, means_but, merge_runs,
}

pub const address_words: List<Text> = ["brgy", "barangay", "sitio", "purok", "km"]
pub const near_words: List<Text> = ["near", "malapit", "tapat", "tabi"]
const little_words: List<Text> = Meaning.filler.spellings()

fn means_near(token: Token) -> Bool { near_words.has(token.key) }

pub fn tag_asides(tokens: [Token], vocabulary: Vocabulary) -> List<Token> {
  addressed = merge_runs(tokens, at => address_at(tokens[at..], vocabulary))
  if not addressed.any(means_near) { return addressed }
  merge_runs(addressed, at => landmark_at(addressed, at))
}

// "Brgy 7", "brgy no. 7", "purok-2", "purok2" or "km. 45.5".
fn address_at(tokens: [Token], vocabulary: Vocabulary) -> (Kind, Int)? {
  word = try address_word(tokens[0], vocabulary)
  size = if tokens[0].kind is :pole(_) { 1 } else { try size_with_number(tokens, word) }
  has_fraction = word == "km"
    and tokens[size..] is [point, fraction, ..]
    and point.key is "." | "+"
    and is_number(fraction)
    and are_joined(point, fraction)
  (:address, if has_fraction { size + 2 } else { size })
}

// A line may be called Purok, and its poles KM1 to KM9.
fn address_word(token: Token, vocabulary: Vocabulary) -> Text? {
  word: Text = match token.kind {
    :line(_) => return none
    _ if is_number(token) => return none
    :pole(label) => (try PoleNumber.read(label)).prefix.lower_ascii()
    else => token.key.trim_suffix(" .")
  }

  if not address_words.has(word) { return none }
  if token.kind is :pole(_) and vocabulary.has_pole_prefix(word) { none } else { word }
}

fn size_with_number(tokens: [Token], word: Str) -> Int? {
  at = match tokens[1..].first_items(2).map(token => token.key) {
    ["no", "."] => 3
    ["no", _] => 2
    [".", _] if word == "km" => 2
    ["-", _] if are_joined(tokens[0], tokens[1]) => 2
    else => 1
  }

  if is_number(try tokens.get(at)) { at + 1 } else { none }
}

fn are_joined(first: Token, second: Token) -> Bool { first.extent.end == second.extent.start }

// The "5", "poste 5", "bato 5-7" or "pagitan ng 5 at 6" after "malapit sa", or the "to 5" after
// "near".
fn landmark_at(tokens: [Token], start: Int) -> (Kind, Int)? {
  if tokens[start].kind is not :pole(_) and not leads_to_pole(tokens[start].kind) { return none }
  if not ends_with_near(tokens[..start]) { return none }
  var last = try pole_from(tokens, start)
  lead = tokens[start..last].map(token => token.kind)
  var next = last + 1
  while kind_at(tokens, next).is_idle() { next += 1 }
  joint = kind_at(tokens, next)
  if joint is :dash | :word(:through) or (joint == :word(:also) and lead.has(:word(:between))) {
    last = pole_from(tokens, next + 1) else last
  }

  line = lead.filter_map(kind => if kind is :line(named) { some(named) } else { none }).max()
  (:landmark(line), last + 1 - start)
}

fn pole_from(tokens: [Token], start: Int) -> Int? {
  skipped =
    try tokens[start..].find_where(it => not it.kind.is_idle() and not leads_to_pole(it.kind))
  if tokens[start + skipped].kind is :pole(_) { start + skipped } else { none }
}

// Little words may follow the "near". But in "malapit sa simbahan", the church is the landmark.
fn ends_with_near(tokens: [Token]) -> Bool {
  var has_noun = false
  for token in reverse tokens {
    if means_near(token) { return true }
    if means_but(token) or (has_noun and token.key is "sa" | "ng" | "the") { return false }
    if token.kind is :word(:filler) | :unknown {
      has_noun = has_noun or not little_words.has(token.key.replace(" .", "."))
    } else if not token.kind.tells_when() {
      return false
    }
  }

  false
}

// "Tumba poste malapit sa 7" doesn't say which pole is down.
pub fn has_only_landmarks(sentence: Sentence) -> Bool {
  sentence.as_written.any(token => token.kind is :landmark(_))
    and not sentence.tokens.any(token => token.kind is :pole(_))
}

// A "near" is enough, since the landmark may be a house.
pub fn has_aside(tokens: [Token]) -> Bool {
  tokens.any(token => token.kind.is_aside() or means_near(token))
}

// Whether the place's numbers may be more of an address or a landmark.
pub fn may_belong_to_aside(tokens: [Token], place: Place, clause: Clause) -> Bool {
  at = tokens.partition_point(it => it.extent.start < place.extent.start)
  may_continue_aside(tokens, at, place, clause) or straddles_aside(tokens[at..], place)
}

// In "malapit sa 5 at 6", 6 may be a landmark too. `at` is the place's first token.
fn may_continue_aside(tokens: [Token], at: Int, place: Place, clause: Clause) -> Bool {
  before = tokens[..at].filter(
    it => means_near(it) or not (it.kind.is_idle() or it.kind is :unknown | :line(_))
  )

  // In "4 malapit sa bahay ng 5", there's no more than a word between "near" and 5.
  if before.last() is some(last) and means_near(last) { return place != clause.places[0] }

  is_alone = clause.places.size == 1
  has_own_state = is_alone and clause.extent.start == place.from.extent.start
  match before.map(token => token.kind) {
    [.., :landmark(_), :word(:also)] | [.., :landmark(_), :comma, :word(:also)] => true
    [.., :landmark(_), :comma] => not has_own_state
    [.., :landmark(_)] if tokens[at - 1].kind.is_aside() and is_number(tokens[at]) =>
      not has_own_state
    [.., :landmark(_)] => place != clause.places[0]
    [.., :address, :dash | :word(:also | :through)] =>
      is_number(tokens[at]) and tokens[at - 1].kind is not :line(_)
    else => false
  }
}

// "4 - brgy 5 poste 7" only looks like a range once its address is left out.
fn straddles_aside(onward: [Token], place: Place) -> Bool {
  aside = onward.first_where(token => token.kind.is_aside()) else return false
  aside.extent.end < place.extent.end and (place.from != place.to or aside.kind != :address)
}

// Whether one of the sentence's states may have been said of an address or a landmark.
pub fn may_report_on_aside(tokens: [Token]) -> Bool {
  phrases = tokens.split_where(token => token.kind == :comma)
  tokens.count(is_state) > 1 and phrases.any(may_describe_aside)
}

// With its landmark left out, "4 tumba malapit sa 5 na naitayo" would close 4. The sign of that is
// a state that has no poles of its own.
fn may_describe_aside(phrase: [Token]) -> Bool {
  last = phrase.find_last_where(token => token.kind.is_aside()) else return false
  runs = phrase.filter(it => is_state(it) or it.kind is :pole(_)).chunks_by(is_state)
  lists = runs.count(run => not is_state(run[0]))
  if phrase.count(is_state) <= lists { return false }

  // In "3 tumba at bali xarm sa brgy 7", it's all in that barangay.
  is_risky = phrase.any(
    it => it.kind is :landmark(_) or (it.kind is :word(meaning) and meaning.role == :repair)
  )
  lists == 0 or (is_risky and phrase[..last].any(is_state))
}
