fn problems_in(text: Str) -> List<Text> {
  read_pole_list(text).problems.map(problem => "{problem.row}: {problem.message}")
}

test "a row gives a line its names, its wire and its poles in order" {
  list = read_pole_list("San Miguel (SM, F2), 60 m, 3 wires: P01 - P03, 3a 9–7\n\nBato: K1-K2")
  expect list.problems.is_empty()
  expect list.lines.map(names_of) == [["San Miguel", "SM", "F2"], ["Bato"]]
  expect list.lines[0].poles == ["1", "2", "3", "3A", "9", "8", "7"]
  expect list.lines[1].poles == ["K1", "K2"]
  expect list.lines.map(line => Int(line.wire_per_span)) == [180, 50]
}

test "a line is listed with crossarms in any capitals, anywhere among its measures" {
  (heading, is_marked) = each(
    ("Bato, 60 m, with crossarms", true),
    ("Bato (BT), WITH CROSSARMS, 60 m", true),
    ("Bato (BT) 30 m, With  Crossarms , 2 wires", true),
    ("Bato, 60 m", false),
    ("Bato (with crossarms), 60 m", false),
  )
  lines = copy read_pole_list("{heading}: 1-20\nVirac: 1-3").lines
  expect lines.map(it => (it.name, Int(it.wire_per_span), it.has_crossarms))
    == [("Bato", 60, is_marked), ("Virac", 50, false)]
}

test "a mark that's miswritten is a mistake, which shows how to write it" {
  measure = each("with arms", "without crossarms", "60 m with crossarms")
  expect problems_in("Virac: 1\nBato, {measure}: 1-20")
    == ["2: “{measure}” should be like “60 m”, “2 wires” or “with crossarms”."]
}

test "poles can be pasted as a column" {
  expect read_pole_list("Bato:\nP1\nP2\n\n4-5\nSM: 7\n6").lines.map(line => line.poles)
    == [["1", "2", "4", "5"], ["7", "6"]]
}

test "a row with a mistake is left out, and the mistake is named" {
  expect read_pole_list("Bato: 1-3, 2").lines.is_empty()
  expect problems_in("Bato: 1-3, P02") == ["1: Pole 2 is listed twice."]
  expect problems_in("\nBato 1-3") == ["2: Put a colon between the line's name and its poles."]
  expect problems_in("Bato:") == ["1: Bato has no poles."]
  expect problems_in("2: 1-3") == ["1: A line's name needs a letter, as in “Line 2”."]
  expect problems_in("Bato: 1\nBaras (bato): 1") == ["2: Another line is already called “bato”."]
  expect problems_in("San Andres (SA): 1")
    == ["1: “SA” is a word that crews use, so it can't name a line."]
  expect problems_in("Bato, 0 m: 1")
    == ["1: “0 m” should be like “60 m”, “2 wires” or “with crossarms”."]
  expect problems_in("Bato: 1-99999") == ["1: “1-99999” is more than 2,000 poles."]
  expect problems_in("Bato: 1-4A")
    == ["1: “1-4A” should be a pole such as 12A, or a run such as 1-12."]
}

test "a range follows the list, and not the numbers" {
  line = copy read_pole_list("Bato: 1, 2, 2A, 40, 5, 3").lines[0]
  stretch = line.stretch("5", "2") else panic("both ends are listed")
  expect stretch.poles().map(at => line.poles[at]) == ["2", "2A", "40", "5"]
  expect stretch.spans() == [1, 2, 3]
  expect line.stretch("2", "4") is none
}
