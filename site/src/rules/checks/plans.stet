// Checks a sentence for a plan or a question, which tells of nothing that has happened yet.
import ../terms { Sentence }

// Whether it asks something, or may tell of a repair that's yet to be made, as "needs fixed" does.
pub fn may_be_plan(sentence: Sentence) -> Bool {
  var is_wanted = false
  for token in sentence.tokens {
    match token.kind {
      :word(:needed) => is_wanted = true
      :comma | :word(:negation) => is_wanted = false
      :word(meaning) if meaning.role == :repair and is_wanted => return true
      else => continue
    }
  }

  sentence.has(:question) or (sentence.has(:word(:hedge)) and sentence.has_role(:repair))
}

// Whether its time may be when the crew will be back, and not when the text was written.
pub fn may_time_a_plan(sentence: Sentence) -> Bool {
  sentence.as_written.any(token => token.kind.tells_when())
    and (sentence.has(:word(:hedge)) or sentence.has(:unknown) or may_be_plan(sentence))
}
