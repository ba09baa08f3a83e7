import random
import ./desk { Note }
import ./helpers { desk_with, pasted, text_queries, tonight }
import ./inbox { Row }
import ./pipeline { run }
import ./random_storms
import ./rejoin { Link }

fn is_own(sms: Sms) -> Bool { sms.sender.starts_with("Own ") }

// The parts of each of the clerk's own texts, and what the clerk has said about it.
fn own_texts(desk: Desk) -> List<(List<Sms>, Note)> {
  run(desk).readings
    .filter(it => is_own(it.message.pieces[0].sms))
    .map(it => (it.message.pieces.map(piece => piece.sms), it.note))
}

test "removing the made-up texts keeps the clerk's own, each with its answers" (
  seed: u32,
  size: random_storms.StormSize,
) {
  var rng = random.new(seed)
  var desk = Desk { ..sample_desk(tonight), pole_list: random_storms.pole_list }
  rows = random_storms.shuffled_rows(random_storms.random_storm(seed, size), seed)
  for paste in read_paste(rows, tonight).texts.chunks(5) {
    desk.receive(paste.map(it => Row { ..it, sender: "Own {it.sender}" }))
    desk = pasted(desk, "23:0{rng.below(9)} {Trial.all[rng.below(4)].row}")
  }

  for _ in 0..2 {
    reading = rng.choice(run(desk).readings.filter(it => it.message.pieces.size > 1)) else break
    desk.take_apart(reading.message.with_repeats().map(piece => piece.id))
  }

  for _ in 0..12 {
    query = rng.choice(text_queries(desk)) else break
    answer = rng.choice(query.question.answers) else continue
    for decision in answer.decisions { desk.decide(query.reading.message.key(), decision) }
  }

  before = copy desk
  remove_made_up(edit desk)
  expect desk.inbox == before.inbox.filter(is_own) and made_up_in(desk.inbox).is_empty()
  expect own_texts(desk) == own_texts(before)
  expect (desk.pole_list, desk.taught) == (before.pole_list, before.taught)
}

test "a text of the clerk's own outlasts the made-up part that it was joined to" {
  var desk = sample_desk(tonight)
  desk = pasted(desk, "09:00 Lito: 2/2 at 9 tumba")
  desk.take_apart([1, 3])
  desk.decide("3", :link(Link { one: 3, other: 13 }))
  desk.decide("3+13", :set_aside)
  remove_made_up(edit desk)
  expect text_queries(desk).map(it => (it.reading.text(), it.question.title))
    == [("at 9 tumba", "Where is part 1 of 2?")]
}

test "on a desk of the clerk's own, a trial's words aren't taken for made up" {
  expect made_up_in(desk_with("09:00 {Trial.unknown.row}").inbox).is_empty()
}
