// How a new pole's crossarm is sent, used, spare and taken off, on a line with crossarms.
import ./cover { Fate }
import ./crossarm_helpers { crossarm_desk, nine_down, rows_at, with_crossarms, without_crossarms }
import ./desk { Desk }
import ./helpers { pasted }
import ./manifests { manifests_of }
import ./pipeline { run }
import ./truck_helpers { job_at, load_and_queries, on_jan_7, sent, taken_off }
import ./wording { load_text }

fn with_truck() -> Desk { sent(crossarm_desk(), [job_at(3), job_at(4)], 8) }

fn truck_loads(desk: Desk) -> List<Text> {
  manifests_of(run(desk).work.cover).map(it => load_text(it.load_as_sent()))
}

fn fates(desk: Desk) -> List<Fate> { run(desk).work.cover.tracked.map(it => it.fate) }

test "a crossarm is sent and used with its pole" {
  expect load_and_queries(with_truck()) == "2 / 2 / 120"
  expect manifests_of(run(with_truck()).work.cover)[0].text().lines()[2..]
    == ["Replace pole: 3, 4", "Load as sent: 2 poles, 2 crossarms"]
  desk = pasted(with_truck(), "Jan 7 12:00 Ben: 1100H bato 4 naitayo na")
  expect load_and_queries(desk) == "2 / 2 / 120" and fates(desk) == [:out, :used(on_jan_7(11))]
}

test "a crossarm is spare and taken off with its pole" {
  desk = pasted(with_truck(), "Jan 7 12:00 Lito: 0700H bato 3 naitayo na")
  query = "Truck 1 (Ben) has 1 pole, 1 crossarm spare at 3"
  expect load_and_queries(desk) == "2 / 2 / 120; {query}"
  expect load_and_queries(taken_off(desk, job_at(4), :depot)) == "3 / 3 / 120; {query}"
}

test "listing a line with crossarms, or without them, changes no truck's load" {
  bare = sent(without_crossarms(crossarm_desk()), [job_at(3), job_at(4)], 8)
  expect load_and_queries(bare) == "2 / 1 / 120"
  expect load_and_queries(with_crossarms(bare)) == "2 / 2 / 120"
    and truck_loads(with_crossarms(bare)) == ["2 poles"]
  expect load_and_queries(without_crossarms(with_truck())) == "2 / 1 / 120"
  expect truck_loads(without_crossarms(with_truck())) == ["2 poles, 2 crossarms"]
}

test "a fallen pole whose crossarm is also reported broken gets one crossarm" {
  var desk = pasted(crossarm_desk(), nine_down)
  expect load_and_queries(desk) == "5 / 4 / 120"
    and rows_at(desk, 9) == ["Replace pole: 1 pole, 1 crossarm"]
  expect rows_at(without_crossarms(desk), 9)
    == ["Replace pole: 1 pole", "Replace crossarm: 1 crossarm"]
  desk = sent(desk, [job_at(9), job_at(9, fault: :crossarm)], 8)
  expect load_and_queries(desk) == "4 / 3 / 120" and truck_loads(desk) == ["1 pole, 1 crossarm"]
  expect rows_at(desk, 9) == ["Replace pole: Truck 1 (Ben)"]
  expect load_and_queries(pasted(with_truck(), "Jan 7 09:05 Jun: 0900H bato xarm 3 bali"))
    == "2 / 2 / 120"
}

test "a crossarm that's already on a truck isn't loaded again, unless it's taken off" {
  arm = job_at(9, fault: :crossarm)
  var desk = pasted(sent(crossarm_desk(), [arm], 8), nine_down)
  expect load_and_queries(desk) == "5 / 3 / 120"
  expect rows_at(desk, 9) == ["Replace pole: 1 pole", "Replace crossarm: Truck 1 (Ben)"]
  expect rows_at(taken_off(desk, arm, :depot), 9) == ["Replace pole: 1 pole, 1 crossarm"]
  desk = sent(desk, [job_at(9)], 9)
  expect load_and_queries(desk) == "4 / 3 / 120" and truck_loads(desk) == ["1 pole", "1 crossarm"]
  expect rows_at(taken_off(desk, arm, :depot), 9)
    == ["Replace pole: Truck 2 (Ben)", "Replace crossarm: 1 crossarm"]
}

test "a broken crossarm stays a job of its own if its pole left bare" {
  desk = with_crossarms(sent(without_crossarms(pasted(crossarm_desk(), nine_down)), [job_at(9)], 8))
  expect rows_at(desk, 9) == ["Replace pole: Truck 1 (Ben)", "Replace crossarm: 1 crossarm"]
}

test "the repair that puts a pole up uses the crossarm that was sent ahead" {
  var desk = pasted(sent(crossarm_desk(), [job_at(9, fault: :crossarm)], 8), nine_down)
  desk = pasted(sent(desk, [job_at(9)], 9), "Jan 7 11:05 Ben: 1100H bato 9 naitayo na")
  expect load_and_queries(desk) == "4 / 3 / 120"
    and fates(desk) == [:used(on_jan_7(11)), :used(on_jan_7(11))]
}

test "a pole is queried if the crossarm that it counted on had gone on the old pole" {
  fallen = pasted(
    sent(crossarm_desk(), [job_at(9, fault: :crossarm)], 7),
    "Jan 7 09:05 Jun: 0900H bato 9 tumba",
  )
  late = "Jan 7 12:00 Ben: 0800H bato xarm 9 npalitan na"
  expect load_and_queries(pasted(fallen, late)) == "5 / 4 / 120"
  desk = pasted(sent(fallen, [job_at(9)], 10), late)
  expect load_and_queries(desk) == "4 / 3 / 120; Truck 2 (Ben) may have no crossarm for Bato 9"
  expect load_and_queries(without_crossarms(desk)) == "4 / 0 / 120"
  expect load_and_queries(taken_off(desk, job_at(9), :depot)) == "5 / 4 / 120"
  expect load_and_queries(pasted(desk, "Jan 7 13:05 Ben: 1300H bato 9 naitayo na")) == "4 / 3 / 120"
}
