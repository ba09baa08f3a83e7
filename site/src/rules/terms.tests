import ./pole_list { read_pole_list }
import ./tokens { Vocabulary }

// Writes a place as "line/from-to".
fn read(text: Str) -> Text {
  lines = read_pole_list("Bato: 1-9\nSM: 1-9").lines
  tokens = Vocabulary(lines, []).tokens_of(text)
  var current: Int? = none
  sentence = Sentence(tokens, text)
  put_on_lines(sentence.terms(), edit current)
    .map(term => match term.sense {
      :place(place) => "{place.line else -1}/{place.from.label}-{place.to.label}"
      :part(meaning) | :state(meaning) => "{meaning.name}"
      :line(_) => panic("names are dropped")
    })
    .join(" ")
}

test "a range can be written in either language" {
  range = each("3-5", "p3 to p5", "poste 3 hanggang poste 5", "sa pagitan ng poste 3 at 5")
  expect read("bato {range}") == "0/3-5"
  expect read("bato 3 at 5") == "0/3-3 0/5-5"
}

test "a range needs two ends on one line" {
  expect read(each("3-5-7", "3 hanggang", "bato 3 - sm 5")) fails Issue.unclear(_, :open_range)
  expect read("tumba hanggang 7") fails Issue.unclear(_, :open_range)
  expect read("xarm damage to pole 7") == "crossarm damaged -1/7-7"
}

test "a line's name goes before its poles or after them" {
  expect read("bato 3 tumba 4 ok sm 5 ok") == "0/3-3 fallen 0/4-4 ok 1/5-5 ok"
  expect read("3 tumba sa bato 5 ok sa sm") == "0/3-3 fallen 1/5-5 ok"
  expect read("3 tumba sm 5 ok") == "-1/3-3 fallen 1/5-5 ok"
  expect read("bato 3 tumba, 5, 6 ok, sm") == "0/3-3 fallen 1/5-5 1/6-6 ok"
}

test "the word for pole is a part only where it isn't a label" {
  expect read("pole 3 xarm bali") == "-1/3-3 crossarm broken"
  expect read("pole 3 and xarm bali") == "-1/3-3 pole crossarm broken"
}

test "a repair that isn't done yet is damage" {
  expect read("3 di pa naitayo") == "-1/3-3 fallen"
  expect read(each("3 hindi tumba", "1-5 except 3")) fails Issue.unclear(_, :negated)
}

test "a number that may be a count isn't taken for a pole" {
  text = each("3 poste tumba", "need 2 xarm", "p5 tumba, 2 xarm bali", "2 xarms", "50 m wire")
  expect read(text) fails Issue.maybe_quantity(_)
}

test "a range may start at a pole such as 4A, and have spaces around its dash" {
  expect read("bato 4A - 5 xarm bali") == "0/4A-5 crossarm broken"
}
