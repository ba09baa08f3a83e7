import ./pole_list { read_pole_list }

fn kinds(text: Str, taught: [Taught] = []) -> List<Kind> {
  lines = read_pole_list("Bato (BT): 1-9\nSto. Niño (Line 2): 1-9").lines
  Vocabulary(lines, taught).tokens_of(text).map(token => token.kind)
}

test "words, phrases and poles are told apart" {
  expect kinds("N2MBA p03-4a, x-arm ayos na?") == [
    :word(:fallen), :pole("3"), :dash, :pole("4A"), :comma, :word(:crossarm), :word(:fixed),
    :question,
  ]
}

test "a line is known by each of its names, however they're punctuated" {
  expect kinds(each("Sto. Niño", "sto nino", "STO.NINO", "line 2")) == [:line(1)]
}

test "a number is pulled off the word that it's stuck to" {
  expect kinds("bt12 3tumba") == [:line(0), :pole("12"), :pole("3"), :word(:fallen)]
}

test "a time isn't a pole" {
  expect kinds(each("1500H", "3pm", "9:30", "2 pm", "1500 hrs")) is [:time(_, _)]
  expect kinds("0930") == [:pole("930")]
}

test "a word is unknown until it's taught" {
  expect kinds("Hapay") == [:unknown]
  expect kinds("Hapay", [Taught { word: "hapay", meaning: :leaning }]) == [:word(:leaning)]
}

test "no spelling has two meanings" {
  for meaning in Meaning.all {
    for spelling in meaning.spellings() { expect kinds(spelling) == [:word(meaning)] }
  }
}
