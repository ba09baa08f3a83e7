import ./crossarm_helpers { crossarm_desk, rows_at, without_crossarms }
import ./desk { Desk }
import ./helpers { pasted }
import ./pole_list { read_pole_list }
import ./truck_helpers { load_and_queries }

fn two_lines() -> List<Line> { read_pole_list("Bato, 60 m, 2 wires: 1-5\nBaras: 1-5").lines }

fn damage(line: Int, at: Int, fault: Fault) -> Report {
  Report { job: Job { line, at, fault }, is_repair: false, written: 10 }
}

test "each damaged thing is loaded once, with its own line's wire" {
  reports = [
    damage(0, 1, :down),
    damage(0, 1, :down),
    damage(1, 1, :down),
    damage(0, 4, :crossarm),
    damage(0, 2, :wire),
    damage(0, 3, :wire),
    damage(0, 3, :wire),
    damage(1, 0, :wire),
    damage(1, 3, :leaning),
    damage(1, 4, :down),
    Report { ..damage(1, 4, :down), is_repair: true },
  ]
  work = work_for(two_lines(), reports, [])
  expect work.by_line
    == [Load { poles: 1, crossarms: 1, wire_meters: 240 }, Load { poles: 1, wire_meters: 50 }]
  expect work.total == Load { poles: 2, crossarms: 1, wire_meters: 290 }
}

test "jobs go along the line, and a fallen pole isn't also straightened" {
  reports = [damage(0, 4, :leaning), damage(0, 1, :leaning), damage(0, 1, :down)]
  expect jobs_on(work_for(two_lines(), reports, []), 0, two_lines()[0])
    == [reports[2].job, reports[0].job]
}

test "a new pole needs a crossarm only on a line with crossarms" {
  expect load_and_queries(crossarm_desk()) == "4 / 4 / 120"
    and load_and_queries(without_crossarms(crossarm_desk())) == "4 / 1 / 120"
  pole_list = "Bato (BT), WITH CROSSARMS, 60 m: 1-20\nVirac, 50 m: 101-110"
  expect load_and_queries(Desk { ..crossarm_desk(), pole_list }) == "4 / 4 / 120"
  expect rows_at(crossarm_desk(), 5) == ["Replace pole: 1 pole, 1 crossarm"]
  expect rows_at(crossarm_desk(), 12) == ["Straighten pole: nothing to load"]
}

test "a crossarm comes and goes with its pole's job" {
  var desk = pasted(crossarm_desk(), "Jan 7 10:05 Jun: 1000H bato 12 tumba")
  expect load_and_queries(desk) == "5 / 5 / 120"
  desk = pasted(desk, "Jan 7 11:05 Ben: 1100H bato 3 naitayo na")
  expect load_and_queries(desk) == "4 / 4 / 120"
    and rows_at(desk, 3) == ["Restring wire: 60 m of wire"]
}

test "an OK for the crossarm doesn't leave a fallen pole bare" {
  expect load_and_queries(pasted(crossarm_desk(), "Jan 7 09:05 Jun: 0900H bato xarm 3 ok"))
    == "4 / 4 / 120"
}
