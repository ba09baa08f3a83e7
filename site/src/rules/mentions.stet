// Checks a sentence's clauses for a pole or a part that may only have been mentioned, and for a
// state that may have been said of a landmark or an address.
import ./asides { is_number, means_but, means_near }
import ./clauses { Clause }
import ./clock { read_time }
import ./issues { Muddle }
import ./terms { Place, Sentence }
import ./tokens { Token }
import ./words { Extent }

pub fn doubt_about(sentence: Sentence, clauses: [Clause]) -> Muddle? {
  tokens = sentence.as_written
  if has_split_time(sentence) { return :split_time }
  has_aside = tokens.any(token => token.kind.is_aside() or means_near(token))
  for clause in clauses {
    if clause.is_continued { continue }
    for place in clause.places {
      if may_be_left(tokens, place.extent, clause, is_part: false) { return :left_over }
      if not has_aside { continue }
      at = tokens.partition_point(it => it.extent.start < place.extent.start)
      if may_continue_aside(tokens, at, place, clause) or straddles_aside(tokens[at..], place) {
        return :mixed_aside
      }
    }
  }

  for part in tokens.filter(may_be_part) {
    clause =
      clauses.first_where(it => part.extent.end <= it.extent.end) else clauses[clauses.size - 1]
    if may_be_left(tokens, part.extent, clause, is_part: true) { return :left_over }
  }

  phrases = tokens.split_where(token => token.kind == :comma)
  if tokens.count(is_state) > 1 and phrases.any(may_describe_aside) { :mixed_aside } else { none }
}

// In "malapit sa 5 at 6", 6 may be a landmark too. `at` is the place's first token.
fn may_continue_aside(tokens: [Token], at: Int, place: Place, clause: Clause) -> Bool {
  before = tokens[..at].filter(
    it => means_near(it) or not (it.kind.is_idle() or it.kind is :unknown | :line(_))
  )

  // In "4 malapit sa bahay ng 5", there's no more than a word between "near" and 5.
  if before.last() is some(last) and means_near(last) { return place != clause.places[0] }

  is_alone = clause.places.size == 1
  has_own_state = is_alone and clause.extent.start == place.from.extent.start
  match before.map(token => token.kind) {
    [.., :landmark(_), :word(:also)] | [.., :landmark(_), :comma, :word(:also)] => true
    [.., :landmark(_), :comma] => not has_own_state
    [.., :landmark(_)] if tokens[at - 1].kind.is_aside() and is_number(tokens[at]) =>
      not has_own_state
    [.., :landmark(_)] => place != clause.places[0]
    [.., :address, :dash | :word(:also | :through)] =>
      is_number(tokens[at]) and tokens[at - 1].kind is not :line(_)
    else => false
  }
}

// "4 - brgy 5 poste 7" only looks like a range once its address is left out.
fn straddles_aside(onward: [Token], place: Place) -> Bool {
  aside = onward.first_where(token => token.kind.is_aside()) else return false
  aside.extent.end < place.extent.end and (place.from != place.to or aside.kind != :address)
}

// With its landmark left out, "4 tumba malapit sa 5 na naitayo" would close 4. The sign of that is
// a state that has no poles of its own.
fn may_describe_aside(phrase: [Token]) -> Bool {
  last = phrase.find_last_where(token => token.kind.is_aside()) else return false
  runs = phrase.filter(it => is_state(it) or it.kind is :pole(_)).chunks_by(is_state)
  lists = runs.count(run => not is_state(run[0]))
  if phrase.count(is_state) <= lists { return false }

  // In "3 tumba at bali xarm sa brgy 7", it's all in that barangay.
  is_risky = phrase.any(
    it => it.kind is :landmark(_) or (it.kind is :word(meaning) and meaning.role == :repair)
  )
  lists == 0 or (is_risky and phrase[..last].any(is_state))
}

// The 1 in "1-2pm" or "1.05pm". A full stop ends the sentence, so this looks at the text itself.
pub fn has_split_time(sentence: Sentence) -> Bool {
  sentence.tokens.any(token => {
    if token.key.to_int() is not some(1..=12) { return false }
    if sentence.text.get(token.extent.end) is not some('-' | '.') { return false }
    rest = sentence.text[token.extent.end + 1..]
    digits = rest.bytes.find_where(c => not c.is_digit())
    digits is some(1 | 2) and read_time(rest, allows_bare: false) is not none
  })
}

// "Na lang" and "pa" say that something is left, and "naman" that it's next.
type Tail = left | next

// It goes by spelling, since a clerk may once have told the page to ignore "nalang".
fn tail_of(after: [Token]) -> Tail? {
  words = after.filter(it => it.kind is not :line(_) and it.key is not "po" | "ho" | "sa" | "ng")
  match words.first_items(2).map(token => token.key) {
    ["pa" | "parin" | "nalang" | "nalng" | "nlang" | "nlng", ..] => :left
    ["na" | "n", "lang" | "lng" | "lamang"] => :left
    ["naman" | "nman" | "nmn", ..] | ["na" | "n", "naman" | "nman" | "nmn"] => :next
    else => none
  }
}

// Whether the pole or the part that's `named` has a tail, and no state of its own. A repair that
// comes before it is never its own, as in "3-5 ok na kawad na lang".
fn may_be_left(tokens: [Token], named: Extent, clause: Clause, is_part: Bool) -> Bool {
  after = tokens[tokens.partition_point(it => it.extent.start < named.end)..]
  tail = tail_of(after) else return false

  // "Xarm naman sa 6 ok na" is about that crossarm, but "kawad na lang 3-5 ok na" is two reports.
  skips_poles = is_part and (tail == :next or not clause.is_repair())
  if comes_to_state(after, clause, is_part, skips_poles) { return false }

  // "Putol kawad pa" and "tumba 5 naman" have their damage first.
  if clause.is_repair() or (tail == :left and not is_part) { return true }
  before = tokens[..tokens.partition_point(it => it.extent.start < named.start)]
  not comes_to_state(before.reversed(), clause, is_part, skips_poles)
}

// Whether one of the clause's states is reached before anything else that it could be said of.
fn comes_to_state(onward: [Token], clause: Clause, is_part: Bool, skips_poles: Bool) -> Bool {
  last = clause.places[clause.places.size - 1]
  poles = Extent { start: clause.places[0].extent.start, end: last.extent.end }
  for token in onward {
    if skips_poles and poles.has(token.extent) { continue }
    if token.kind is :comma | :pole(_) | :word(:also) or means_but(token) { return false }
    if is_part and may_be_part(token) { return false }
    if is_state(token) { return clause.extent.has(token.extent) }
  }

  false
}

// "Line" is usually passed over, but it may be the wire.
fn may_be_part(token: Token) -> Bool {
  token.key == "line" or (token.kind is :word(meaning) and meaning.role == :part)
}

fn is_state(token: Token) -> Bool {
  token.kind is :word(meaning) and meaning.role is :damage | :repair
}
