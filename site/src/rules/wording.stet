// How jobs are put into words, on the screen and in what's exported.
import ./lines { Line }
import ./reports { Job, Report }
import ./work { Load }

// Gives "12" for a pole, and "12–13" for a span.
pub fn place_of(line: Line, job: Job) -> Text {
  claim if 0 <= job.at and job.last_pole() < line.poles.size {
    pole = line.poles[job.at]
    result == if job.fault == :wire { "{pole}–{line.poles[job.at + 1]}" } else { pole }
  }

  run_of(line, job, job)
}

fn run_of(line: Line, first: Job, last: Job) -> Text {
  end = if last.fault == :wire { last.at + 1 } else { last.at }
  if end == first.at { line.poles[end] } else { "{line.poles[first.at]}–{line.poles[end]}" }
}

// Gives "3–5, 9" for jobs that are all of one fault and on one line.
pub fn places_of(line: Line, jobs: [Job]) -> Text {
  var runs = List<(Job, Job)>()
  for job in jobs.sorted_by(it => it.at) {
    if edit runs.last() is some(run) and run.1.at + 1 == job.at {
      run.1 = job
    } else {
      runs.push((job, job))
    }
  }

  runs.map(((first, last)) => run_of(line, first, last)).join(", ")
}

pub data Statement { text: Text, is_repair: Bool }

// Sums up reports as "Bato 3–5: pole down" and the like.
pub fn statements_of(reports: [Report], lines: [Line]) -> List<Statement> {
  telling = reports.filter(report => not goes_without_saying(report, reports))
  groups = telling.group_by(report => (report.job.line, report.job.fault, report.is_repair))
  groups.map(((line, _, is_repair), group) => {
    places = places_of(lines[line], group.map(report => report.job))
    Statement { text: "{lines[line].name} {places}: {group[0].state()}", is_repair }
  })
}

// A pole that's been put up is straight too.
pub fn goes_without_saying(report: Report, others: [Report]) -> Bool {
  report.is_repair
    and report.job.fault == :leaning
    and others.has(Report { ..report, job: Job { ..report.job, fault: :down } })
}

pub fn load_text(load: Load) -> Text {
  var items = List<Text>()
  if load.poles > 0 { items.push(load.poles.with_noun("pole", "poles")) }
  if load.crossarms > 0 {
    items.push(load.crossarms.with_noun("crossarm", "crossarms"))
  }

  if load.wire_meters > 0 { items.push("{load.wire_meters.with_commas()} m of wire") }
  if items.is_empty() { "nothing to load" } else { items.join(", ") }
}

// Gives "Poles 5 → 2.", or says that nothing changed.
pub fn change_text(before: Load, after: Load) -> Text {
  changes = [
    ("Poles", before.poles, after.poles),
    ("Crossarms", before.crossarms, after.crossarms),
    ("Meters of wire", before.wire_meters, after.wire_meters),
  ].filter(((_, from, to)) => from != to)
  if changes.is_empty() { return "The load is unchanged." }
  changes.map(((name, from, to)) => "{name} {from.with_commas()} → {to.with_commas()}.").join(" ")
}
