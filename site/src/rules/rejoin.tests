import ./clock { minutes_a_day }
import ./offered_joins { joins_for }

fn sms(arrived: Int, text: Str, sender: Str = "Ben", paste: Int = 0) -> Sms {
  Sms { arrived, sender, text, paste }
}

fn joined(inbox: [Sms], links: [Link] = []) -> List<Text> {
  rejoin(inbox, Choices { links }).map(message => words_of(message.pieces))
}

fn words_of(pieces: [Piece]) -> Text { pieces.map(piece => piece.words).join("|") }

test "pieces are joined in their own order, wherever the mark is" {
  expect joined([sms(0, "c [3/3]"), sms(1, "whole"), sms(9, "(1/3)a"), sms(40, "2/3 b")])
    == ["whole", "a|b|c"]
}

test "a mark is taken off its piece, however it's written" {
  // In these, M stands for the mark, and W for the words.
  layout = each(
    "M W",
    "M: W",
    "M. W",
    "M, W",
    "(M) W",
    "(M)W",
    "(M): W",
    "[M]W",
    "( M ) W",
    "Part M W",
    "W M",
    "W M.",
    "W (M)",
    "W(M)",
    "W[M]",
    "W (M).",
    "W (part M)",
  )
  (mark, words) = (each("#/2", "# of 2"), each("bato 5", "5 tumba", "Niño"))
  texts = [1, 2].map(n => layout.replace("M", mark.replace("#", "{n}")).replace("W", words))
  expect joined([sms(0, texts[1]), sms(1, texts[0])]) == ["{words}|{words}"]
}

test "a mark in brackets may follow the time, and no mark takes a range's dash with it" {
  expect joined([sms(0, "0930H (1/2) bato 3"), sms(0, each("(2/2)-5", "2/2 -5"))])
    == ["0930H bato 3|-5"]
}

test "a mark at the end of a text goes before poles in brackets" {
  expect joined([sms(0, "bato (3/4) 1/2"), sms(0, "tumba 2/2")]) == ["bato (3/4)|tumba"]
}

test "figures that only look like a mark stay in the text" {
  text = each(
    "11/12 tumba",
    "1/2/27 1400H ok",
    "ok bato 21/2",
    "ok 3/1/2",
    "1/2A ok",
    "ok p1/2",
    "3/2 ok",
  )
  expect joined([sms(0, text)]) == [text]
}

test "pieces from different crews, or from different days, stay apart" {
  expect joined([sms(0, "1/2 a"), sms(0, "2/2 b", sender: "Lito")]) == ["a", "b"]
  expect joined([sms(0, "1/2 a"), sms(minutes_a_day + 1, "2/2 b")]) == ["a", "b"]
}

test "pieces are joined unasked for an hour from the first, and later only by the clerk" {
  expect joined([sms(0, "1/3 a"), sms(40, "3/3 c"), sms(60, "2/3 b")]) == ["a|b|c"]
  late = [sms(0, "1/2 a"), sms(61, "2/2 b")]
  expect joined(late) == ["a", "b"] and joined(late, [Link { one: 1, other: 0 }]) == ["a|b"]

  // Neither a chain of short waits, nor a repeat, nor a link of the clerk's stretches the hour.
  expect joined([sms(0, "1/3 a"), sms(40, "2/3 b"), sms(80, "3/3 c")]) == ["a|b", "c"]
  expect joined([sms(0, "1/2 a"), sms(50, "1/2 a"), sms(70, "2/2 b")]) == ["a", "a", "b"]
  expect joined([sms(0, "1/2 a"), sms(240, "1/2 a"), sms(270, "2/2 b")]) == ["a", "a", "b"]
  expect joined([sms(0, "1/3 a"), sms(90, "2/3 b"), sms(1, "3/3 c")], [Link { one: 0, other: 1 }])
    == ["a|b", "c"]
}

test "late parts don't hold up the crew's next text, whichever of them the clerk joins" {
  inbox = [
    sms(0, "1/2 a"), sms(180, "2/2 b"), sms(300, "1/2 x"), sms(330, "2/2 y"), sms(400, "2/2 c"),
  ]
  expect joined(inbox) == ["a", "b", "x|y", "c"]
  expect joined(inbox, [Link { one: 0, other: 1 }]) == ["a|b", "x|y", "c"]
  expect joined(inbox, [Link { one: 0, other: 4 }]) == ["a|c", "b", "x|y"]
}

test "parts of an unfinished text are put together only if they fit one way, within the hour" {
  expect joined([sms(0, "1/3 a"), sms(61, "2/3 b")]) == ["a", "b"]
  expect joined([sms(0, "1/3 a"), sms(20, "1/3 x"), sms(40, "2/3 b")]) == ["a", "x", "b"]
  expect joined([sms(0, "1/3 a"), sms(1, "2/3 b"), sms(20, "1/3 x"), sms(40, "2/3 y")])
    == ["a|b", "x|y"]
  expect joined([sms(0, "1/3 a"), sms(90, "2/3 b"), sms(91, "3/3 c")]) == ["a", "b|c"]
}

test "a piece that's delivered twice is used once" {
  expect joined([sms(0, "1/2 a"), sms(1, "1/2 a"), sms(2, "2/2 b")]) == ["a|b"]
}

test "the clerk can join a part that says what an earlier text's did" {
  inbox = [sms(0, "1/2 a"), sms(20, "2/2 ok"), sms(40, "1/2 b"), sms(60, "2/2 ok")]
  expect joined(inbox) == ["a|ok", "b", "ok"]
  expect joined(inbox, [Link { one: 2, other: 3 }]) == ["a|ok", "b|ok"]
  expect joined(inbox, [Link { one: 0, other: 1 }]) == ["a|ok", "b", "ok"]
}

test "a stray piece doesn't take the ending of a later message" {
  expect joined([sms(0, "1/2 lost"), sms(60, "2/2 b"), sms(61, "1/2 a")]) == ["lost", "a|b"]
}

test "pieces that could go two ways wait for the clerk, and one answer settles both" {
  inbox = [sms(0, "1/2 a"), sms(0, "1/2 x"), sms(1, "2/2 y"), sms(1, "2/2 b")]
  messages = rejoin(inbox, Choices {})
  expect messages.map(message => message.first_missing()) == [some(2), some(2), some(1), some(1)]
  expect joins_for(messages[0], messages).map(words_of) == ["a|y", "a|b"]
  expect joined(inbox, [Link { one: 0, other: 3 }]) == ["a|b", "x|y"]
}

test "a later paste never takes a message apart" (later: List<(u8, Bool)>) {
  var inbox: List<Sms> = [sms(100, "1/2 a"), sms(130, "2/2 b")]
  for (arrived, is_first) in later {
    inbox.push(sms(arrived, if is_first { "1/2 x" } else { "2/2 y" }, paste: 1))
  }

  expect joined(inbox)[0] == "a|b"
}

test "a mark with nothing after it is an empty piece" {
  expect joined([sms(0, each("(1/2", "(1/2)", "1/2"))]) == [""]
}

test "a link never puts two different second parts in one message, which would lose one" {
  inbox = [sms(0, "1/3 a"), sms(0, "2/3 x"), sms(0, "2/3 y")]
  first = Link { one: 0, other: 1 }
  expect joined(inbox, [first, Link { one: 2, other: 0 }]) == ["a|x", "y"]
  messages = rejoin(inbox, Choices { links: [first] })
  expect joins_for(messages[1], messages).is_empty()
}

test "long texts that fit in very many ways are joined a part at a time" {
  inbox = List.filled_by(45, at => sms(100 * at, "{at / 5 + 1}/9 {at}"))
  messages = rejoin(inbox, Choices {})
  expect joins_for(messages[0], messages).map(words_of) == ["0|5", "0|6", "0|7", "0|8", "0|9"]
}

type Part = Int where 0 <= it < 8
type Slot = Int where 0 <= it <= 8

fn arrival_of(part: Int) -> Int { 200 * (part / 2) + 55 * (part % 2) }

// Four texts come in order, a part at a time. Some parts come again later.
test "however parts are repeated, none is joined to another text's" (
  repeats: List<(Part, Slot)>,
  is_one_paste: Bool,
) {
  var arrivals = List.filled_by(8, part => (arrival_of(part), part))
  for index, (part, slot) in repeats.first_items(8) {
    arrivals.push((arrival_of(max(part, slot)) + 6 * (index + 1), part))
  }

  var inbox = List<Sms>()
  for paste, (arrived, part) in arrivals.sorted() {
    text = "{part % 2 + 1}/2 {part / 2}"
    inbox.push(sms(arrived, text, paste: if is_one_paste { 0 } else { paste }))
  }

  expect joined(inbox).filter(it => it.has('|')) == ["0|0", "1|1", "2|2", "3|3"]
}
