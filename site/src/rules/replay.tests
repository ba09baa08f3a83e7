const pole = Job { line: 0, at: 4, fault: :down }

fn damage(written: Int, is_trusted: Bool = true) -> Report {
  Report { job: pole, is_repair: false, written, is_trusted }
}

fn repair(written: Int) -> Report { Report { job: pole, is_repair: true, written } }

fn status_after(reports: [Report]) -> Status { replay(reports).status(pole) }

test "a repair closes a job, whichever text arrives first" {
  expect status_after([]) == :unreported
  expect status_after([damage(10)]) == :open
  expect status_after([damage(10), repair(20)]) == :repaired
  expect status_after([repair(20), damage(10)]) == :repaired
  expect status_after([repair(20), damage(20)]) == :repaired
}

test "only damage that's known to be newer reopens a repair" {
  expect status_after([damage(21), repair(20), damage(10)]) == :open
  expect status_after([repair(20), damage(30, is_trusted: false)]) == :doubted
  expect status_after([repair(20), damage(30, is_trusted: false), damage(25)]) == :open
  expect status_after([repair(20), damage(30, is_trusted: false), repair(40)]) == :repaired
}

test "a repair leaves the pole's other jobs alone" {
  crossarm = Job { ..pole, fault: :crossarm }
  expect replay([Report { ..damage(10), job: crossarm }, repair(20)]).status(crossarm) == :open
}

test "only a repair that finds the job open closes it" {
  reports = [repair(5), damage(10), repair(20), repair(20), repair(30), damage(40), repair(40)]
  expect replay(reports).closed_at(pole) == [20, 40]
  expect replay(reports.reversed()).closed_at(pole) == [20, 40]
  expect replay([repair(20), damage(30, is_trusted: false), repair(40)]).closed_at(pole).is_empty()
}
