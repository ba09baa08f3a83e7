// The cases that came with the request for trucks. Those about the page are in sending.tests.
import ./cover { Fate }
import ./desk { Desk }
import ./dispatch { delete_truck }
import ./helpers { pasted, plain_desk }
import ./pipeline { run }
import ./truck_helpers {
  first_text, job_at, load_and_queries, on_jan_7, sent, taken_off, with_first_truck,
}
import ./trucks { Whereabouts }

fn fates_of(desk: Desk, pole: Int) -> List<Fate> {
  run(desk).work.cover.tracked.filter(it => it.cargo.item.job == job_at(pole)).map(it => it.fate)
}

const second_fall = "Jan 7 15:05 Jun: 1500H bato 5 tumba"

fn repair_at(time: Str) -> Text { "Jan 7 18:00 Ben: {time} bato 5 naitayo na" }

test "what's on a truck isn't to load" {
  expect load_and_queries(plain_desk(first_text)) == "3 / 1 / 120"
  expect load_and_queries(with_first_truck()) == "0 / 1 / 60"
}

test "only new damage is to load, and straightening a pole doesn't cover replacing it" {
  var desk = pasted(with_first_truck(), "Jan 7 09:05 Jun: 0900H bato 4-6 tumba")
  expect load_and_queries(desk) == "1 / 1 / 60"
  rest = [
    job_at(6),
    job_at(9, fault: :crossarm),
    job_at(3, fault: :wire),
    job_at(12, fault: :leaning),
  ]
  desk = sent(desk, rest, 10)
  expect load_and_queries(desk) == "0 / 0 / 0"
  expect load_and_queries(pasted(desk, "Jan 7 10:05 Jun: 1000H bato 12 tumba")) == "1 / 0 / 0"
}

test "a late repair shows that a fall was a second one, whichever is pasted first" {
  expect load_and_queries(pasted(with_first_truck(), second_fall)) == "0 / 1 / 60"
  (time, fate, load) = each(
    ("1100H", Fate.used(on_jan_7(11)), "1 / 1 / 60"),
    ("0800H", Fate.used(on_jan_7(8)), "1 / 1 / 60"),
    ("0759H", Fate.out, "0 / 1 / 60"),
  )
  for desk in [
    pasted(pasted(with_first_truck(), second_fall), repair_at(time)),
    pasted(pasted(with_first_truck(), repair_at(time)), second_fall),
  ] {
    expect load_and_queries(desk) == load and fates_of(desk, 5) == [fate]
  }
}

test "setting a repair aside gives the job back to the first truck" {
  var desk = pasted(pasted(with_first_truck(), second_fall), repair_at("1100H"))
  desk = sent(desk, [job_at(5)], 19)
  expect load_and_queries(desk) == "0 / 1 / 60"
  key = run(desk).readings[2].message.key()
  desk.decide(key, :set_aside)
  expect load_and_queries(desk) == "0 / 1 / 60; Truck 2 (Ben) has 1 pole spare at 5"
    and fates_of(desk, 5) == [:out, :spare]
  desk.decide(key, :restore([2]))
  expect load_and_queries(desk) == "0 / 1 / 60"
}

test "a pole for a job that was already done is spare, until it falls again or is taken off" {
  var desk = pasted(with_first_truck(), "Jan 7 12:00 Lito: 0700H bato 3 naitayo na")
  expect load_and_queries(desk) == "0 / 1 / 60; Truck 1 (Ben) has 1 pole spare at 3"
  desk = pasted(desk, "Jan 7 13:05 Lito: 1300H bato 3 ok")
  expect load_and_queries(desk) == "0 / 1 / 60; Truck 1 (Ben) has 1 pole spare at 3"
  fall = "Jan 7 15:05 Jun: 1500H bato 3 tumba"
  expect load_and_queries(pasted(desk, fall)) == "0 / 1 / 60"
  for whereabouts in Whereabouts.all {
    expect load_and_queries(pasted(taken_off(desk, job_at(3), whereabouts), fall)) == "1 / 1 / 60"
  }
}

test "a job is to load again once it's taken off, or its truck is deleted" {
  var desk = taken_off(with_first_truck(), job_at(4), :depot)
  expect load_and_queries(desk) == "1 / 1 / 60" and fates_of(desk, 4) == [:taken_off(:depot)]
  delete_truck(edit desk, copy desk.trucks[0].trip)
  expect load_and_queries(desk) == "3 / 1 / 120"
}

test "a truck's jobs stay with their poles when the lists change" {
  for (pole_list, expected) in [
    ("Virac, 50 m: 101-110\nBato Norte (Bato), 60 m: 20-1", "0 / 1 / 60"),
    ("Bato, 60 m: 1-4, 4A, 5-20", "1 / 1 / 180; Truck 1 (Ben) has 60 m of wire spare at 4–5"),
    ("Bato, 60 m, 2 wires: 1-20", "0 / 1 / 240; Truck 1 (Ben) has 60 m of wire spare at 4–5"),
    ("Bato, 50 m: 1-20", "0 / 1 / 50"),
  ] {
    expect load_and_queries(Desk { ..with_first_truck(), pole_list }) == expected
  }
}
