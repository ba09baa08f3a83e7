// Tells the numbers that count something from those of poles. The clerk is asked about one that may
// be a count, and it's sure to be once it has "qty" before it.
import ../terms { Sentence }
import ../tokens { Token, kind_at, merge_runs }

// Makes one token of each "qty 3", whether the crew wrote that or the clerk's answer did.
pub fn tag_counts(tokens: [Token]) -> List<Token> {
  merge_runs(tokens, at => {
    [word, number, ..] = tokens[at..] else return none
    if word.key == "qty" { (:count(try number.key.to_int()), 2) } else { none }
  })
}

// "3 poste tumba" may be three poles, and not pole 3.
pub fn may_be_count(sentence: Sentence, at: Int) -> Bool {
  if not is_bare_number(sentence, at) { return false }
  match sentence.kind(at + 1) {
    _ if may_name_feeder(sentence, at) => true
    :word(:unit | :pole) => true
    :word(:crossarm | :wire) => sentence.kind(at - 1) is :word(:needed) | :pole(_)
      or sentence.spelling(at + 1).ends_with("s")
      or has_lettered_pole(sentence)
    else => false
  }
}

// The dash in "P12 - 2 xarms" may only be a pause.
pub fn may_end_in_count(sentence: Sentence, near: Int, far: Int) -> Bool {
  if not is_bare_number(sentence, far) { return false }
  is_pause = sentence.kind(near + 1) == :dash
    and sentence.tokens[near + 1].extent.end < sentence.tokens[far].extent.start
  is_labeled = sentence.kind(near - 1) == :word(:pole) or not sentence.spelling(near)[0].is_digit()
  match sentence.kind(far + 1) {
    :word(:unit) => true
    :word(:pole | :crossarm | :wire) => is_pause and is_labeled
    else => false
  }
}

// Unlike "P3" and "poste 3", which are surely poles.
fn is_bare_number(sentence: Sentence, at: Int) -> Bool {
  sentence.spelling(at).to_int() is not none and sentence.kind(at - 1) != :word(:pole)
}

// Someone who writes "P12" wouldn't write the next pole as plain "2".
fn has_lettered_pole(sentence: Sentence) -> Bool {
  sentence.tokens.any(it => it.kind is :pole(_) and not sentence.text[it.extent.start].is_digit())
}

// The 1 in "feeder 1, 5 down". This only decides whether the clerk is asked, so it errs toward yes.
fn may_name_feeder(sentence: Sentence, at: Int) -> Bool {
  before = sentence.as_written.last_where(it => it.extent.end <= sentence.tokens[at].extent.start)
  before?.key is some("feeder" | "line") and sentence.tokens.count(it => it.kind is :pole(_)) > 1
}

// The 1 in "line 1, 5-7 down" or "feeder 1 poles 5-7 down", but not in "bato line 1 pole erected".
// This decides whether the answer "It's a quantity" deletes the number. A count that was deleted
// would go unchecked, so it errs toward no.
pub fn surely_names_feeder(tokens: [Token], at: Int) -> Bool {
  match (tokens.get(at - 1)?.key, kind_at(tokens, at + 1)) {
    (some("feeder"), :word(:pole | :crossarm | :wire | :unit)) =>
      kind_at(tokens, at + 2) is :pole(_)
    (some("feeder"), _) | (some("line"), :pole(_) | :comma | :dash) => true
    else => false
  }
}
