// Runs random storms through every stage, and compares each pole, row and query with the model's.
import csv
import random
import ./clock { stamp_text }
import ./desk { Decision }
import ./helpers { asked, text_queries }
import ./history { history_of }
import ./orders { WorkOrders, work_orders }
import ./pipeline { run }
import ./plain_model {
  Spot, Task, all_spots, is_open, materials, queries_on, standing, time_of, to_do, was_repaired,
}
import ./random_storms { Feeder, StormSize, Told, desk_for, random_storm }
import ./reports { Fault, Job }
import ./spreadsheet { as_csv }

test "each pole, crossarm and span stands as the model says" (seed: u32, size: StormSize) {
  story = random_storm(seed, size)
  board = copy run(desk_for(story, seed)).work.board
  for spot in all_spots() {
    status =
      board.status(Job { line: Int(spot.feeder), at: spot.at, fault: Fault.all[Int(spot.task)] })
    open = is_open(story, spot)
    expect (spot, status == :open, status.is_repaired())
      == (spot, open, was_repaired(story, spot) and not open)
  }
}

test "each text has just the queries that the model gives it" (seed: u32, size: StormSize) {
  story = random_storm(seed, size)
  titles = text_queries(desk_for(story, seed))
    .map(query => (stamp_text(query.reading.message.arrived()), query.question.title))
  expected = story.flat_map(told => queries_on(told, story).map(it => (stamp_text(it.0), it.1)))
  expect titles.sorted() == expected.sorted()
}

fn orders_for(story: [Told], seed: Int) -> WorkOrders {
  storm = run(desk_for(story, seed))
  work_orders(storm, history_of(storm))
}

fn amounts(spots: [Spot]) -> Text { materials(spots).map(amount => "{amount}").join("|") }

test "the CSV has the model's rows, each with its time and its crews" (seed: u32, size: StormSize) {
  story = random_storm(seed, size)
  var expected = List<Text>()
  for feeder in Feeder.all {
    for spot in to_do(story, feeder) {
      texts = standing(story, spot)
      since = stamp_text(texts.map(time_of).min() else panic("an open job has a report"))
      senders = Set.of(texts.map(told => told.sender)).keys().sorted().join("; ")
      expected.push(
        "{feeder.title}|{spot.place()}|{spot.task.title}|{amounts([spot])}|{since}|{senders}"
      )
    }

    expected.push("{feeder.title}||Subtotal|{amounts(to_do(story, feeder))}||")
  }

  expected.push("All lines||Total|{amounts(Feeder.all.flat_map(it => to_do(story, it)))}||")
  rows = csv.rows(as_csv(orders_for(story, seed), 0), ',')
  expect rows[1..].map(row => "{row[..7].join("|")}|{in_order(row[7])}") == expected
}

// Crews who wrote in the same minute may be named in either order. One name has a comma of its own.
fn in_order(senders: Str) -> Text {
  names = senders.replace(", ", ";").replace(";Sr.", ", Sr.").split(';').list().map(it => "{it}")
  names.sorted().join("; ")
}

// Reads "Replace pole: 3-5, 9" as a crew would, with the line's list in hand.
fn spots_in(row: Str, feeder: Feeder) -> List<Spot> {
  (title, places) = row.cut(':')
  task = Task.all.first_where(it => it.title == title) else return []
  var spots = List<Spot>()
  for run in (places else "").split(',') {
    (first, last) = run.trim().cut('-')
    ends = [first, last else first].map(pole => feeder.poles().find("{pole}") else panic("no pole"))
    for at in ends[0]..=ends[1] - Int(task == :span) { spots.push(Spot { feeder, at, task }) }
  }

  spots
}

test "a copied text sends a crew to the model's jobs, and no others" (seed: u32, size: StormSize) {
  story = random_storm(seed, size)
  orders = orders_for(story, seed)
  for feeder in Feeder.all {
    rows = orders.sheets[Int(feeder)].summary.lines()
    expect rows[0] == feeder.title
    expect rows.flat_map(row => spots_in(row, feeder))
      == to_do(story, feeder).sorted_by(spot => Int(spot.task))
  }
}

test "whichever answers the clerk presses, the queries run out" (seed: u32, size: StormSize) {
  var desk = desk_for(random_storm(seed, size), seed), rng = random.new(seed)
  for _ in 0..8 * size {
    query = rng.choice(text_queries(desk)) else break
    dismissal: List<Decision> = [:settle(query.question.title)]
    for decision in rng.choice(query.question.answers)?.decisions else dismissal {
      desk.decide(query.reading.message.key(), decision)
    }
  }

  expect asked(desk) == []

  // The history that dates each row still agrees with the replay, or this would panic.
  storm = run(desk)
  _ = work_orders(storm, history_of(storm))
}
