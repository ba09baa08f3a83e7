import ./helpers { pasted, plain_desk }
import ./named_jobs { NamedJob }
import ./pipeline { run }
import ./pole_list { read_pole_list }
import ./replay { replay }
import ./reports { Report }
import ./truck_helpers {
  fates_of, first_text, job_at, load_and_queries, on_jan_7, sent, taken_off, with_first_truck,
}
import ./trucks { Whereabouts }

const pole = Job { line: 0, at: 4, fault: :down }
const for_pole = Item { job: NamedJob { line: "Bato", pole: "5", fault: :down } }

fn fell(written: Int) -> Report { Report { job: pole, is_repair: false, written } }

fn put_up(written: Int) -> Report { Report { job: pole, is_repair: true, written } }

fn truck(number: Int, left: Int, item: Item = for_pole) -> Truck {
  Truck { trip: Trip { number, crew: "Ben", left }, items: [item] }
}

// These are by the trucks' numbers.
fn fates(trucks: [Truck], reports: [Report], pole_list: Str = "Bato, 60 m: 1-20") -> List<Fate> {
  cover = cover_for(in_order_left(trucks, read_pole_list(pole_list).lines), replay(reports))
  cover.tracked.sorted_by(it => it.cargo.trip.number).map(it => it.fate)
}

test "of two trucks, the one that left first covers the job, or else the lower number" {
  expect fates([truck(1, 30), truck(2, 20)], [fell(10)]) == [:spare, :out]
  expect fates([truck(2, 20), truck(1, 20)], [fell(10)]) == [:out, :spare]
}

test "a repair uses one truck's pole, if that had left by then" {
  trucks = [truck(1, 20), truck(2, 25)]
  expect fates(trucks, [fell(10), put_up(19)]) == [:spare, :spare]
  expect fates(trucks, [fell(10), put_up(20)]) == [:used(20), :spare]
  expect fates(trucks, [fell(10), put_up(30), put_up(30), put_up(40)]) == [:used(30), :spare]
  expect fates(trucks, [fell(10), put_up(30), fell(40)]) == [:used(30), :out]
  expect fates(trucks, [fell(10), put_up(30), fell(40), put_up(50)]) == [:used(30), :used(50)]
}

test "a spare pole covers its own job again, and can then be used" {
  reports = [fell(10), put_up(15), put_up(30), fell(40), put_up(50)]
  expect fates([truck(1, 20)], reports[..3]) == [:spare]
  expect fates([truck(1, 20)], reports[..4]) == [:out]
  expect fates([truck(1, 20)], reports) == [:used(50)]
  expect fates([truck(1, 20)], [Report { ..fell(10), job: Job { ..pole, at: 5 } }]) == [:spare]
}

test "what's taken off leaves its job to the next truck" {
  trucks = [truck(1, 20, item: Item { ..for_pole, taken_off: :depot }), truck(2, 25)]
  expect fates(trucks, [fell(10)]) == [:taken_off(:depot), :out]
  expect fates(trucks, [fell(10), put_up(30)]) == [:taken_off(:depot), :used(30)]
}

test "wire that's too short leaves its span to the next truck" {
  span = NamedJob { line: "Bato", pole: "5", other_pole: "6", fault: :wire }
  trucks = [
    truck(1, 20, item: Item { job: span, wire_meters: 60 }),
    truck(2, 25, item: Item { job: span, wire_meters: 120 }),
  ]
  cut = [Report { ..fell(10), job: Job { ..pole, fault: :wire } }]
  expect fates(trucks, cut) == [:out, :spare]
  expect fates(trucks, cut, pole_list: "Bato, 61 m: 1-20") == [:spare, :out]
}

test "when two lines become one, one of a truck's two poles is spare" {
  for_virac = Item { job: NamedJob { ..for_pole.job, line: "Virac" } }
  both = Truck { ..truck(1, 20), items: [for_pole, for_virac] }
  expect fates([both], [fell(10)], pole_list: "Bato (Virac): 1-20") == [:out, :spare]
}

const second_fall = "Jan 7 15:05 Jun: 1500H bato 5 tumba"

fn repair_at(time: Str) -> Text { "Jan 7 18:00 Ben: {time} bato 5 naitayo na" }

test "what's on a truck isn't to load" {
  expect load_and_queries(plain_desk(first_text)) == "3 / 1 / 120"
  expect load_and_queries(with_first_truck()) == "0 / 1 / 60"
}

test "only new damage is to load, and straightening a pole doesn't cover replacing it" {
  var desk = pasted(with_first_truck(), "Jan 7 09:05 Jun: 0900H bato 4-6 tumba")
  expect load_and_queries(desk) == "1 / 1 / 60"
  rest = [
    job_at(6),
    job_at(9, fault: :crossarm),
    job_at(3, fault: :wire),
    job_at(12, fault: :leaning),
  ]
  desk = sent(desk, rest, 10)
  expect load_and_queries(desk) == "0 / 0 / 0"
  expect load_and_queries(pasted(desk, "Jan 7 10:05 Jun: 1000H bato 12 tumba")) == "1 / 0 / 0"
}

test "a late repair shows that a fall was a second one, whichever is pasted first" {
  expect load_and_queries(pasted(with_first_truck(), second_fall)) == "0 / 1 / 60"
  (time, fate, load) = each(
    ("1100H", Fate.used(on_jan_7(11)), "1 / 1 / 60"),
    ("0800H", Fate.used(on_jan_7(8)), "1 / 1 / 60"),
    ("0759H", Fate.out, "0 / 1 / 60"),
  )
  for desk in [
    pasted(pasted(with_first_truck(), second_fall), repair_at(time)),
    pasted(pasted(with_first_truck(), repair_at(time)), second_fall),
  ] {
    expect load_and_queries(desk) == load and fates_of(desk, 5) == [fate]
  }
}

test "setting a repair aside gives the job back to the first truck" {
  var desk = pasted(pasted(with_first_truck(), second_fall), repair_at("1100H"))
  desk = sent(desk, [job_at(5)], 19)
  expect load_and_queries(desk) == "0 / 1 / 60"
  key = run(desk).readings[2].message.key()
  desk.decide(key, :set_aside)
  expect load_and_queries(desk) == "0 / 1 / 60; Truck 2 (Ben) has 1 pole spare at 5"
    and fates_of(desk, 5) == [:out, :spare]
  desk.decide(key, :restore([2]))
  expect load_and_queries(desk) == "0 / 1 / 60"
}

test "a pole for a job that was already done is spare, until it falls again or is taken off" {
  var desk = pasted(with_first_truck(), "Jan 7 12:00 Lito: 0700H bato 3 naitayo na")
  expect load_and_queries(desk) == "0 / 1 / 60; Truck 1 (Ben) has 1 pole spare at 3"
  desk = pasted(desk, "Jan 7 13:05 Lito: 1300H bato 3 ok")
  expect load_and_queries(desk) == "0 / 1 / 60; Truck 1 (Ben) has 1 pole spare at 3"
  fall = "Jan 7 15:05 Jun: 1500H bato 3 tumba"
  expect load_and_queries(pasted(desk, fall)) == "0 / 1 / 60"
  for whereabouts in Whereabouts.all {
    expect load_and_queries(pasted(taken_off(desk, job_at(3), whereabouts), fall)) == "1 / 1 / 60"
  }
}
