import ./clock { minutes_a_day }
import ./desk { Desk }
import ./history { history_of }
import ./inbox { read_paste }
import ./pipeline { run }
import ./queries { Query, queries_for }
import ./replay { Status }
import ./reports { Fault, Job }
import ./tokens { Taught }

// This is 2027-01-08 at 23:59.
pub const tonight = 20_827 * minutes_a_day - 1

pub fn pasted(take desk: Desk, rows: Str) -> Desk {
  desk.receive(read_paste(rows, tonight).texts)
  desk
}

pub fn desk_with(rows: Str) -> Desk {
  pasted(Desk { pole_list: "Bato, 60 m: 1-4, 4A, 5-12\nSM: 9-1" }, rows)
}

pub const five_down = "Jan 8 11:35 Ben: 1130H bato 5 tumba"
pub const five_up = "Jan 8 12:05 Ben: 1200H bato 5 naitayo na"
pub const five_up_early = "Jan 7 07:05 Ana: 0700H bato 5 naitayo na"

pub const plain_list = "Bato, 60 m: 1-20"

// A desk with one plain line.
pub fn plain_desk(rows: Str) -> Desk { Desk { ..desk_with(rows), pole_list: plain_list } }

// The same, where `text` arrives at 15:00, after the `earlier` rows.
pub fn desk_after(earlier: Str, text: Str) -> Desk {
  plain_desk("{earlier}\nJan 8 15:00 Ana: {text}")
}

// The numbers of the poles on that line that are down, or that have been put up.
pub fn poles_down(desk: Desk) -> List<Int> { poles_where(desk, status => status == :open) }
pub fn poles_up(desk: Desk) -> List<Int> { poles_where(desk, status => status.is_repaired()) }

fn poles_where(desk: Desk, is_wanted: fn(Status) -> Bool) -> List<Int> {
  storm = run(desk)
  List
    .filled_by(20, at => at + 1)
    .filter(pole => is_wanted(storm.work.board.status(Job { line: 0, at: pole - 1, fault: :down })))
}

// A span is the one that starts at this pole.
pub fn is_open_at(desk: Desk, pole: Int, fault: Fault) -> Bool {
  run(desk).work.board.status(Job { line: 0, at: pole - 1, fault }) == :open
}

pub const when_asked = "When was this written?"
pub const news_asked = "Is this new damage, or old news?"

pub fn text_queries(desk: Desk) -> List<Query> {
  storm = run(desk)
  queries_for(storm, history_of(storm))
}

pub fn asked(desk: Desk) -> List<Text> { text_queries(desk).map(query => query.question.title) }

// The poles that are down, those that are up, and how many queries there are.
pub fn poles_and_queries(desk: Desk) -> (List<Int>, List<Int>, Int) {
  (poles_down(desk), poles_up(desk), asked(desk).size)
}

// The answers to the first query.
pub fn offered(desk: Desk) -> List<Text> {
  text_queries(desk)[0].question.answers.map(it => it.label)
}

// Presses the first answer that has this label.
pub fn answered(take desk: Desk, label: Str) -> Desk {
  for query in text_queries(desk) {
    answer = query.question.answers.first_where(it => it.label == label) else continue
    for decision in answer.decisions { desk.decide(query.reading.message.key(), decision) }
    return desk
  }

  panic("no such answer")
}

// The desk of a clerk who once said "Always ignore it" of each of these words.
pub fn ignoring(take desk: Desk, words: Str) -> Desk {
  for word in words.words() { desk.teach(Taught { word, meaning: :filler }) }
  desk
}
