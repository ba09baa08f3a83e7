import ./helpers { answered, asked, desk_with, five_up, news_asked, offered, pasted, text_queries }
import ./history { history_of }
import ./pipeline { run }
import ./work { Load }

// Expects just one query, answers it, and returns the load once nothing is left to ask.
fn load_after(rows: Str, title: Str, label: Str) -> Load {
  desk = desk_with(rows)
  expect asked(desk) == [title]
  expect run(desk).work.total == Load {}
  settled = answered(desk, label)
  expect asked(settled).is_empty()
  run(settled).work.total
}

test "an unknown pole can be put right" {
  expect load_after("09:00 Ben: bato 10-21 tumba", "Bato has no pole 21", "It's 12")
    == Load { poles: 3 }
}

test "the clerk says which line" {
  expect load_after("09:00 Ben: 4-5 tumba", "Which line is 4-5 on?", "On Bato") == Load { poles: 3 }
  expect load_after("09:00 Ben: 4-5 tumba", "Which line is 4-5 on?", "On SM") == Load { poles: 2 }
}

test "naming the line doesn't change what the words before the number mean" {
  expect load_after("09:00 Ben: pole 4 xarm bali", "Which line is pole 4 on?", "On SM")
    == Load { crossarms: 1 }
  expect load_after("09:00 Ben: lagot btwn 1 & 3", "Which line is btwn 1 & 3 on?", "On SM")
    == Load { wire_meters: 100 }
}

test "the clerk says which part, and which span" {
  expect load_after("09:00 Ben: sm 1-3 putol", "What's damaged in “1-3 putol”?", "The wire")
    == Load { wire_meters: 100 }
  expect load_after("09:00 Ben: sm 1 not fixed", "What's damaged in “1 not fixed”?", "The crossarm")
    == Load { crossarms: 1 }
  title = "Which side of Bato 5 is the wire on?"
  expect load_after("09:00 Ben: bato 5 lagot", title, "Between 4A–5") == Load { wire_meters: 60 }
  expect load_after("09:00 Ben: bato 5 lagot", title, "Between 4A–6") == Load { wire_meters: 120 }
}

test "the clerk says whether a number is a pole" {
  expect load_after("09:00 Ben: sm 3 poste tumba", "Is 3 a pole or a quantity?", "It's pole 3")
    == Load { poles: 1 }
  expect load_after("09:00 Ben: sm p5 need 1 xarm", "Is 1 a pole or a quantity?", "It's a quantity")
    == Load { crossarms: 1 }
}

test "the clerk settles a split text" {
  expect load_after("09:00 Ben: 1/2 sm 1 tumba", "Where is part 2 of 2?", "Use what has arrived")
    == Load { poles: 1 }
  cut = "09:00 Ben: 1/2 bato 1\n09:00 Ben: 2/2 2 tumba"
  expect load_after(cut, "Was pole 12 cut in two?", "Yes, it's 12") == Load { poles: 1 }
  expect load_after(cut, "Was pole 12 cut in two?", "No, they're apart") == Load { poles: 2 }
}

test "whatever is taken for a lone part's mark can be put back" {
  figures = "{each(1..=3)}/{each(3..=9)}"
  text = each("# 1400H bato 5 tumba", "bato 5 tumba 1400H #", "tumba bato 2, #", "tumba bato (#)")
    .replace("#", figures)
  desk = desk_with("Jan 8 15:00 Ben: {text}")
  expect offered(desk).any(label => run(answered(desk, label)).readings[0].text() == text)
}

test "a text with no time reopens a repair only if the clerk says so" {
  rows = "09:00 Ben: 0850 sm 1 naitayo\n11:00 Lito: sm 1 tumba"
  expect load_after(rows, news_asked, "New damage") == Load { poles: 1 }
  expect load_after(rows, news_asked, "Old news") == Load {}
  expect text_queries(desk_with("{rows}\n12:00 Ben: 1200 sm 1 naitayo")).is_empty()
}

test "calling one pole old news doesn't let another leave the load unasked" {
  var desk = answered(desk_with("{five_up}\nJan 8 15:00 Ana: bato 5, 9 tumba"), "Old news")
  expect (run(desk).work.total.poles, asked(desk)) == (1, [])
  desk = pasted(desk, "Jan 8 16:00 Jun: 0600H bato 1-12 ok")
  expect asked(desk) == [news_asked]
}

type Pole = Int where 1 <= it <= 4

test "the clerk is asked once about each pole that a repair puts in doubt" (repaired: List<Pole>) {
  var desk = desk_with("Jan 8 15:00 Ana: bato 1-4 tumba"), seen = List<Int>()
  for minute, pole in repaired.first_items(6) {
    desk = pasted(desk, "Jan 8 16:0{minute} Ben: 0600H bato {pole} naitayo")
    expect text_queries(desk).flat_map(it => it.question.jobs).map(job => job.at + 1)
      == if seen.has(pole) { [] } else { [pole] }
    if not seen.has(pole) { desk = answered(desk, "Old news") }
    seen.push(pole)
  }
}

test "the history says what each report did" {
  desk = desk_with("""
    07:00 A: 0700 sm xarm 1 bali
    08:00 B: 0800 sm xarm 1 bali
    10:00 A: 1000 sm xarm 1 ok
    11:00 C: 0900 sm xarm 1 bali
    12:00 D: sm xarm 1 bali
    13:00 A: 1300 sm xarm 1 bali
    """)
  expect history_of(run(desk)).map(event => event.effect)
    == [:opened, :repeated, :outdated, :closed, :doubted, :reopened]
}

test "pairing up split texts never makes a part vanish" {
  rows = "09:00 Ben: 1/3 bato\n09:00 Ben: 2/3 1 tumba\n09:00 Ben: 2/3 2 tumba"
  desk = answered(desk_with(rows), "Join with Jan 8 09:00: “bato 1 tumba …”")
  expect text_queries(desk).map(it => it.question.answers.map(answer => answer.label)) == [
    ["Use what has arrived"],
    ["Use what has arrived", "It's whole, and “2/3” is a date or poles"],
  ]
}

// Saved desks have these very words. If this fails, put the title back, and don't change them here.
test "each kind of query stays closed by the words that a desk has saved for it" {
  (text, saved) = each(
    ("bato 3 ok?", "What does “bato 3 ok?” report?"),
    ("bato 3 hapay", "What's meant by “hapay”?"),
    ("bato 99 tumba", "Bato has no pole 99"),
    ("99 tumba", "No line has a pole 99"),
    ("bato 3 poste tumba", "Is 3 a pole or a quantity?"),
    ("bato 1-3 qty 2 tumba", "Which ones are meant in “bato 1-3 qty 2 tumba”?"),
    ("3 tumba", "Which line is 3 on?"),
    ("bato 3 sira", "What's damaged in “3 sira”?"),
    ("bato 3 lagot", "Which side of Bato 3 is the wire on?"),
    ("kagabi bato 3 tumba", "When was this written?"),
    ("1/2 bato 3", "Where is part 2 of 2?"),
    ("1/2 bato 1\n15:00 Ana: 2/2 2 tumba", "Was pole 12 cut in two?"),
    ("1/2 bato 3 na\n15:00 Ana: 2/2 palitan", "Was “napalitan” cut in two?"),
    ("bato 5 tumba", "Is this new damage, or old news?"),
    ("bato 5 tumba", "Old news: Bato 5 down"),
  )
  var desk = desk_with("{five_up}\nJan 8 15:00 Ana: {text}")
  expect asked(desk).size == 1
  key = text_queries(desk)[0].reading.message.key()
  desk.decide(key, :settle(saved))
  expect asked(desk) == []
}
