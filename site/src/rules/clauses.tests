import ./terms { Sentence }
import ./tokens { Vocabulary }

fn read(text: Str) -> List<Text> {
  tokens = Vocabulary([], []).tokens_of(text)
  sentence = Sentence(tokens, text)
  clauses_of(sentence.terms()).map(clause => {
    poles = clause.places.map(place => place.from.label).join(",")
    faults = clause.faults().map(fault => "{fault.name}").join(",")
    "{poles} {if clause.is_repair() { "-" } else { "+" }}{faults}"
  })
}

test "the verb can come first or last, with or without commas" {
  text = each(
    "12 tumba 14 xarm bali",
    "tumba 12 bali xarm 14",
    "p12 down, xarm broken at pole 14",
    "tumba ang poste 12 at sira ang xarm ng 14",
  )
  expect read(text) == ["12 +down", "14 +crossarm"]
}

test "a list of poles goes with the only verb that it can" {
  expect read("3, 4 tumba, 7, 8 tagilid") == ["3,4 +down", "7,8 +leaning"]
  expect read("tumba 3, 4, tagilid 7") == ["3,4 +down", "7 +leaning"]
  expect read("tumba 3, 4, 7 tagilid") fails Muddle.two_ways
}

test "a clause with no pole goes on from the one before" {
  expect read("12 down xarm broken") == ["12 +down", "12 +crossarm"]
  expect read("12 naitayo, need xarm") == ["12 -down,leaning", "12 +crossarm"]
  expect read("12 tumba, xarm ok") == ["12 +down", "12 -crossarm"]
  expect read("xarm 12 bali, laglag, di pa ayos") == ["12 +crossarm"]
}

test "damage and then a repair is a repair, and nothing less sure is" {
  expect read("yung bali na xarm sa 12 napalitan na") == ["12 -crossarm"]
  expect read(
    each("12 ayos na pero tumba ulit", "12 tumba, ok", "ok d2 na kami sa 12")
  ) fails Muddle.tangled
}

test "straightening a pole doesn't replace it" {
  expect read("poste 12 naituwid") == ["12 -leaning"]
  expect read("12 tagilid at bali") == ["12 +down,leaning"]
}

test "half a report isn't one" {
  expect read("tumba poste") fails Muddle.no_pole
  expect read("xarm 12") fails Muddle.no_state
  expect read("{"1, ".repeat(most_terms)} tumba") fails Muddle.too_long
}
