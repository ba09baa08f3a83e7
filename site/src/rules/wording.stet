// How jobs are put into words, on the screen and in what's exported.
import ./lines { Line }
import ./reports { Job, Report }
import ./work { Load }

// Gives "12" for a pole, and "12–13" for a span.
pub fn place_of(line: Line, job: Job) -> Text {
  claim result == ends_of(line, job, job)

  run_of(line, job, job)
}

// The poles at the ends of a run of jobs, or just one if they're the same.
spec fn ends_of(line: Line, first: Job, last: Job) -> [u8] {
  (from, to) = (line.poles.get(first.at) else "", line.poles.get(last.last_pole()) else "")
  if first.at == last.last_pole() { from } else { "{from}–{to}" }
}

fn run_of(line: Line, first: Job, last: Job) -> Text {
  claim result == ends_of(line, first, last)

  end = if last.fault == :wire { last.at + 1 } else { last.at }
  if end == first.at { line.poles[end] } else { "{line.poles[first.at]}–{line.poles[end]}" }
}

// Gives "3–5, 9" for jobs that are all of one fault and on one line.
pub fn places_of(line: Line, jobs: [Job]) -> Text {
  claim result == runs_of(jobs).map(run => ends_of(line, run.0, run.1)).join(", ")

  runs_of(jobs).map(((first, last)) => run_of(line, first, last)).join(", ")
}

spec fn is_in_a_run(runs: [(Job, Job)], at: Int) -> Bool {
  any run in runs { run.0.at <= at <= run.1.at }
}

// The first and last of each run of neighboring jobs.
fn runs_of(jobs: [Job]) -> List<(Job, Job)> {
  // A crew that reads "3–5" is sent to every job, and to no pole that has none.
  claim every at: Int {
    is_in_a_run(result, at) == any job in jobs { job.at == at }
  }

  claim every run in result { jobs.has(run.0) and jobs.has(run.1) and run.0.at <= run.1.at }

  var runs = List<(Job, Job)>()
  ordered = jobs.sorted_by(it => it.at)
  for done, job in ordered {
    invariant every run in runs { jobs.has(run.0) and jobs.has(run.1) and run.0.at <= run.1.at }
    invariant every at: Int {
      is_in_a_run(runs, at) == any seen in ordered[..done] { seen.at == at }
    }

    if edit runs.last() is some(run) and run.1.at + 1 == job.at {
      run.1 = job
    } else {
      runs.push((job, job))
    }
  }

  runs
}

pub data Statement { text: Text, is_repair: Bool }

// Sums up reports as "Bato 3–5: pole down" and the like.
pub fn statements_of(reports: [Report], lines: [Line]) -> List<Statement> {
  telling = reports.filter(report => not goes_without_saying(report, reports))
  groups = telling.group_by(report => (report.job.line, report.job.fault, report.is_repair))
  groups.map(((line, _, is_repair), group) => {
    places = places_of(lines[line], group.map(report => report.job))
    Statement { text: "{lines[line].name} {places}: {group[0].state()}", is_repair }
  })
}

// A pole that's been put up is straight too.
pub fn goes_without_saying(report: Report, others: [Report]) -> Bool {
  report.is_repair
    and report.job.fault == :leaning
    and others.has(Report { ..report, job: Job { ..report.job, fault: :down } })
}

// How much of a material there is, unless there's none.
spec fn amount(count: Int, one: [u8], many: [u8]) -> List<List<u8>> {
  if count <= 0 {
    []
  } else {
    [decimal_with_commas(count) + " " + if count == 1 { one } else { many }]
  }
}

pub fn load_text(load: Load) -> Text {
  spec amounts = amount(load.poles, "pole", "poles")
    + amount(load.crossarms, "crossarm", "crossarms")
    + amount(load.wire_meters, "m of wire", "m of wire")
  claim result == if amounts.is_empty() { "nothing to load" } else { amounts.join(", ") }

  var items = List<Text>()
  if load.poles > 0 { items.push(load.poles.with_noun("pole", "poles")) }
  if load.crossarms > 0 {
    items.push(load.crossarms.with_noun("crossarm", "crossarms"))
  }

  if load.wire_meters > 0 { items.push("{load.wire_meters.with_commas()} m of wire") }
  if items.is_empty() { "nothing to load" } else { items.join(", ") }
}

// Gives "Poles 5 → 2.", or says that nothing changed.
pub fn change_text(before: Load, after: Load) -> Text {
  changes = [
    ("Poles", before.poles, after.poles),
    ("Crossarms", before.crossarms, after.crossarms),
    ("Meters of wire", before.wire_meters, after.wire_meters),
  ].filter(((_, from, to)) => from != to)
  if changes.is_empty() { return "The load is unchanged." }
  changes.map(((name, from, to)) => "{name} {from.with_commas()} → {to.with_commas()}.").join(" ")
}
