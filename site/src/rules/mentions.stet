// Checks a sentence's clauses for a pole that may only have been mentioned, and for a state that
// may have been said of a landmark or an address.
import ./asides { is_number, means_but, means_near }
import ./clauses { Clause }
import ./clock { read_time }
import ./issues { Muddle }
import ./terms { Place, Sentence }
import ./tokens { Token }

pub fn doubt_about(sentence: Sentence, clauses: [Clause]) -> Muddle? {
  tokens = sentence.as_written
  if has_split_time(sentence) { return :split_time }
  has_aside = tokens.any(token => token.kind.is_aside() or means_near(token))
  for clause in clauses {
    if clause.is_continued { continue }
    for place in clause.places {
      after = tokens[tokens.partition_point(it => it.extent.start < place.extent.end)..]
      if says_it_is_left(after) and not says_more(after, clause) { return :left_over }
      if not has_aside { continue }
      at = tokens.partition_point(it => it.extent.start < place.extent.start)
      if may_continue_aside(tokens, at, place, clause) or straddles_aside(tokens[at..], place) {
        return :mixed_aside
      }
    }
  }

  phrases = tokens.split_where(token => token.kind == :comma)
  if tokens.count(is_state) > 1 and phrases.any(may_describe_aside) { :mixed_aside } else { none }
}

// In "malapit sa 5 at 6", 6 may be a landmark too. `at` is the place's first token.
fn may_continue_aside(tokens: [Token], at: Int, place: Place, clause: Clause) -> Bool {
  before = tokens[..at].filter(
    it => means_near(it) or not (it.kind.is_idle() or it.kind is :unknown | :line(_))
  )

  // In "4 malapit sa bahay ng 5", there's no more than a word between "near" and 5.
  if before.last() is some(last) and means_near(last) { return place != clause.places[0] }

  is_alone = clause.places.size == 1
  has_own_state = is_alone and clause.extent.start == place.from.extent.start
  match before.map(token => token.kind) {
    [.., :landmark(_), :word(:also)] | [.., :landmark(_), :comma, :word(:also)] => true
    [.., :landmark(_), :comma] => not has_own_state
    [.., :landmark(_)] if tokens[at - 1].kind.is_aside() and is_number(tokens[at]) =>
      not has_own_state
    [.., :landmark(_)] => place != clause.places[0]
    [.., :address, :dash | :word(:also | :through)] =>
      is_number(tokens[at]) and tokens[at - 1].kind is not :line(_)
    else => false
  }
}

// "4 - brgy 5 poste 7" only looks like a range once its address is left out.
fn straddles_aside(onward: [Token], place: Place) -> Bool {
  aside = onward.first_where(token => token.kind.is_aside()) else return false
  aside.extent.end < place.extent.end and (place.from != place.to or aside.kind != :address)
}

// With its landmark left out, "4 tumba malapit sa 5 na naitayo" would close 4. The sign of that is
// a state that has no poles of its own.
fn may_describe_aside(phrase: [Token]) -> Bool {
  last = phrase.find_last_where(token => token.kind.is_aside()) else return false
  runs = phrase.filter(it => is_state(it) or it.kind is :pole(_)).chunks_by(is_state)
  lists = runs.count(run => not is_state(run[0]))
  if phrase.count(is_state) <= lists { return false }

  // In "3 tumba at bali xarm sa brgy 7", it's all in that barangay.
  is_risky = phrase.any(
    it => it.kind is :landmark(_) or (it.kind is :word(meaning) and meaning.role == :repair)
  )
  lists == 0 or (is_risky and phrase[..last].any(is_state))
}

// The 1 in "1-2pm" or "1.05pm". A full stop ends the sentence, so this looks at the text itself.
pub fn has_split_time(sentence: Sentence) -> Bool {
  sentence.tokens.any(token => {
    if token.key.to_int() is not some(1..=12) { return false }
    if sentence.text.get(token.extent.end) is not some('-' | '.') { return false }
    rest = sentence.text[token.extent.end + 1..]
    digits = rest.bytes.find_where(c => not c.is_digit())
    digits is some(1 | 2) and read_time(rest, allows_bare: false) is not none
  })
}

fn says_it_is_left(after: [Token]) -> Bool {
  keys = after.first_items(3).map(token => token.key).filter(key => key is not "po" | "ho")
  keys is ["pa" | "parin" | "nalang" | "nalng" | "nlang" | "nlng", ..]
    or keys is ["na" | "n", "lang" | "lng" | "lamang", ..]
}

// "5 na lang ang tumba" goes on to say how 5 stands.
fn says_more(after: [Token], clause: Clause) -> Bool {
  for token in after {
    if token.kind is :comma | :pole(_) | :word(:also) or means_but(token) { return false }
    if is_state(token) { return token.extent.end <= clause.extent.end }
  }

  false
}

fn is_state(token: Token) -> Bool {
  token.kind is :word(meaning) and meaning.role is :damage | :repair
}
