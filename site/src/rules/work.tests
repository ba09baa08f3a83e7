import ./pole_list { read_pole_list }

fn two_lines() -> List<Line> { read_pole_list("Bato, 60 m, 2 wires: 1-5\nBaras: 1-5").lines }

fn damage(line: Int, at: Int, fault: Fault) -> Report {
  Report { job: Job { line, at, fault }, is_repair: false, written: 10 }
}

test "each damaged thing is loaded once, with its own line's wire" {
  reports = [
    damage(0, 1, :down),
    damage(0, 1, :down),
    damage(1, 1, :down),
    damage(0, 4, :crossarm),
    damage(0, 2, :wire),
    damage(0, 3, :wire),
    damage(0, 3, :wire),
    damage(1, 0, :wire),
    damage(1, 3, :leaning),
    damage(1, 4, :down),
    Report { ..damage(1, 4, :down), is_repair: true },
  ]
  work = work_for(two_lines(), reports, [])
  expect work.by_line
    == [Load { poles: 1, crossarms: 1, wire_meters: 240 }, Load { poles: 1, wire_meters: 50 }]
  expect work.total == Load { poles: 2, crossarms: 1, wire_meters: 290 }
}

test "jobs go along the line, and a fallen pole isn't also straightened" {
  reports = [damage(0, 4, :leaning), damage(0, 1, :leaning), damage(0, 1, :down)]
  expect jobs_on(work_for(two_lines(), reports, []), 0, two_lines()[0])
    == [reports[2].job, reports[0].job]
}
