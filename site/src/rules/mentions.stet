// Checks a sentence's clauses for a pole that may only have been mentioned, and not reported.
import ./asides { means_but }
import ./clauses { Clause }
import ./issues { Muddle }
import ./terms { Sentence }
import ./tokens { Token }

pub fn doubt_about(sentence: Sentence, clauses: [Clause]) -> Muddle? {
  tokens = sentence.as_written
  for clause in clauses {
    if clause.is_continued { continue }
    for place in clause.places {
      after = tokens[tokens.partition_point(it => it.extent.start < place.extent.end)..]
      if says_it_is_left(after) and not says_more(after, clause) { return :left_over }
    }
  }

  none
}

fn says_it_is_left(after: [Token]) -> Bool {
  after.first_items(3).map(token => token.key).filter(key => key is not "po" | "ho") is [
    "pa" | "parin" | "nalang" | "nalng" | "nlang" | "nlng",
    ..,
  ] | ["na" | "n", "lang" | "lng" | "lamang", ..]
}

// "5 na lang ang tumba" goes on to say how 5 stands.
fn says_more(after: [Token], clause: Clause) -> Bool {
  for token in after {
    if token.kind is :comma | :pole(_) | :word(:also) or means_but(token) { return false }
    if is_state(token) { return token.extent.end <= clause.extent.end }
  }

  false
}

fn is_state(token: Token) -> Bool {
  token.kind is :word(meaning) and meaning.role is :damage | :repair
}
