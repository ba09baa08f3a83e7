import ./named_jobs { NamedJob }
import ./pole_list { read_pole_list }
import ./replay { replay }
import ./reports { Report }

const pole = Job { line: 0, at: 4, fault: :down }
const for_pole = Item { job: NamedJob { line: "Bato", pole: "5", fault: :down } }

fn fell(written: Int) -> Report { Report { job: pole, is_repair: false, written } }

fn put_up(written: Int) -> Report { Report { job: pole, is_repair: true, written } }

fn truck(number: Int, left: Int, item: Item = for_pole) -> Truck {
  Truck { trip: Trip { number, crew: "Ben", left }, items: [item] }
}

// These are by the trucks' numbers.
fn fates(trucks: [Truck], reports: [Report], pole_list: Str = "Bato, 60 m: 1-20") -> List<Fate> {
  cover = cover_for(in_order_left(trucks, read_pole_list(pole_list).lines), replay(reports))
  cover.tracked.sorted_by(it => it.cargo.trip.number).map(it => it.fate)
}

test "of two trucks, the one that left first covers the job, or else the lower number" {
  expect fates([truck(1, 30), truck(2, 20)], [fell(10)]) == [:spare, :out]
  expect fates([truck(2, 20), truck(1, 20)], [fell(10)]) == [:out, :spare]
}

test "a repair uses one truck's pole, if that had left by then" {
  trucks = [truck(1, 20), truck(2, 25)]
  expect fates(trucks, [fell(10), put_up(19)]) == [:spare, :spare]
  expect fates(trucks, [fell(10), put_up(20)]) == [:used(20), :spare]
  expect fates(trucks, [fell(10), put_up(30), put_up(30), put_up(40)]) == [:used(30), :spare]
  expect fates(trucks, [fell(10), put_up(30), fell(40)]) == [:used(30), :out]
  expect fates(trucks, [fell(10), put_up(30), fell(40), put_up(50)]) == [:used(30), :used(50)]
}

test "a spare pole covers its own job again, and can then be used" {
  reports = [fell(10), put_up(15), put_up(30), fell(40), put_up(50)]
  expect fates([truck(1, 20)], reports[..3]) == [:spare]
  expect fates([truck(1, 20)], reports[..4]) == [:out]
  expect fates([truck(1, 20)], reports) == [:used(50)]
  expect fates([truck(1, 20)], [Report { ..fell(10), job: Job { ..pole, at: 5 } }]) == [:spare]
}

test "what's taken off leaves its job to the next truck" {
  trucks = [truck(1, 20, item: Item { ..for_pole, taken_off: :depot }), truck(2, 25)]
  expect fates(trucks, [fell(10)]) == [:taken_off(:depot), :out]
  expect fates(trucks, [fell(10), put_up(30)]) == [:taken_off(:depot), :used(30)]
}

test "wire that's too short leaves its span to the next truck" {
  span = NamedJob { line: "Bato", pole: "5", other_pole: "6", fault: :wire }
  trucks = [
    truck(1, 20, item: Item { job: span, wire_meters: 60 }),
    truck(2, 25, item: Item { job: span, wire_meters: 120 }),
  ]
  cut = [Report { ..fell(10), job: Job { ..pole, fault: :wire } }]
  expect fates(trucks, cut) == [:out, :spare]
  expect fates(trucks, cut, pole_list: "Bato, 61 m: 1-20") == [:spare, :out]
}

test "when two lines become one, one of a truck's two poles is spare" {
  for_virac = Item { job: NamedJob { ..for_pole.job, line: "Virac" } }
  both = Truck { ..truck(1, 20), items: [for_pole, for_virac] }
  expect fates([both], [fell(10)], pole_list: "Bato (Virac): 1-20") == [:out, :spare]
}
