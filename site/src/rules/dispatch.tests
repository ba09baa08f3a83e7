import json
import ./helpers { pasted, plain_desk, tonight }
import ./pipeline { run }
import ./truck_helpers {
  fates_of, first_text, job_at, load_and_queries, sent, taken_off, to_load, with_first_truck,
}

test "a truck with no job, no crew or a time after now is refused" {
  var desk = with_first_truck()
  storm = run(desk)
  arm = [job_at(9, fault: :crossarm)]
  expect send(edit desk, storm, [], "Ben", tonight, tonight) fails Refusal.no_job
  expect send(
    edit desk,
    storm,
    [job_at(3), job_at(9)],
    "Ben",
    tonight,
    tonight,
  ) fails Refusal.no_job
  expect send(edit desk, storm, arm, " \u{a0}", tonight, tonight) fails Refusal.no_crew
  expect send(edit desk, storm, arm, "Ben", tonight + 1, tonight) fails Refusal.not_left_yet
  expect desk == with_first_truck()
  send(edit desk, storm, arm, " Jun ", tonight, tonight)
  expect desk.trucks[1].trip == Trip { number: 2, crew: "Jun", left: tonight }
}

test "a truck takes each ticked job once, and only if it's still to load" {
  var desk = sent(plain_desk(first_text), [job_at(4)], 7)
  desk = pasted(desk, "Jan 7 07:35 Lito: 0730H bato 3 naitayo na. bato 12 tumba")
  desk = sent(desk, [job_at(5), job_at(3), job_at(4), job_at(5), job_at(12, fault: :leaning)], 8)
  expect desk.trucks[1].items == [Item { job: job_at(5) }]
}

test "a truck takes what a span needs when it's sent, and keeps that amount" {
  listed = Desk { ..plain_desk(first_text), pole_list: "Bato Norte (Bato), 60 m, 2 wires: 20-1" }
  desk = sent(listed, [job_at(4, fault: :wire)], 8)
  span = NamedJob { line: "Bato Norte", pole: "5", other_pole: "4", fault: :wire }
  expect desk.trucks[0].items == [Item { job: span, wire_meters: 120 }]
  expect to_load(desk) == (3, 1, 120)
}

test "a job that's been used or taken off can't be taken off" {
  used = pasted(with_first_truck(), "Jan 7 12:00 Ben: 1100H bato 4 naitayo na")
  expect taken_off(used, job_at(4), :depot) == used
  back = taken_off(with_first_truck(), job_at(4), :depot)
  expect back.trucks[0].items.map(it => it.taken_off) == [none, some(:depot), none, none]
  expect taken_off(back, job_at(4), :elsewhere) == back
}

test "a job is to load again once it's taken off, or its truck is deleted" {
  var desk = taken_off(with_first_truck(), job_at(4), :depot)
  expect load_and_queries(desk) == "1 / 1 / 60" and fates_of(desk, 4) == [:taken_off(:depot)]
  delete_truck(edit desk, copy desk.trucks[0].trip)
  expect load_and_queries(desk) == "3 / 1 / 120"
}

test "when a truck is deleted, the others keep their numbers, and its own isn't used again" {
  var desk =
    sent(sent(with_first_truck(), [job_at(3, fault: :wire)], 9), [job_at(9, fault: :crossarm)], 9)
  for at in [2, 0] { delete_truck(edit desk, copy desk.trucks[at].trip) }
  expect sent(desk, [job_at(3)], 10).trucks.map(truck => truck.trip.number) == [2, 4]
}

test "a desk's trucks are saved whole" {
  desk = taken_off(with_first_truck(), job_at(4), :elsewhere)
  expect json.decode<Desk>(json.encode(desk)) == desk
}
