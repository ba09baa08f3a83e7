// On a line with crossarms, the repair that puts a pole up puts its crossarm up.
import ./lines { Line }
import ./replay { replay }
import ./reports { Job, Report }

pub fn is_on_line_with_crossarms(job: Job, lines: [Line]) -> Bool {
  lines.get(job.line) is some(line) and line.has_crossarms
}

// Whether this repair of a crossarm follows from its pole's. A pole that never fell keeps its old
// crossarm, and a text that speaks of the crossarm has the last word. It isn't only the repair that
// closed the pole's job, or a late, older one could reopen the crossarm.
pub spec fn goes_up_with_pole(repair: Report, told: [Report], lines: [Line]) -> Bool {
  repair.is_repair
    and repair.job.fault == :crossarm
    and 0 <= repair.job.line < lines.size
    and lines[repair.job.line].has_crossarms
    and told.has(Report { ..repair, job: repair.job.pole() })
    and (any fall in told {
      fall.job == repair.job.pole() and not fall.is_repair and fall.written <= repair.written
    })
    and every other in told {
      other.job != repair.job or other.message_id != repair.message_id
    }
}

pub spec fn adds_crossarms_to(all: [Report], told: [Report], lines: [Line]) -> Bool {
  every report: Report {
    all.has(report) == (told.has(report) or goes_up_with_pole(report, told, lines))
  }
}

pub fn with_crossarms_up(told: [Report], lines: [Line]) -> List<Report> {
  claim adds_crossarms_to(result, told, lines)

  by_job = told.filter(it => is_on_line_with_crossarms(it.job, lines)).group_by(it => it.job)
  var all = told.list()
  for at, report in told {
    invariant every it: Report {
      all.has(it)
        == (told.has(it)
          or (goes_up_with_pole(it, told, lines)
            and told[..at].has(Report { ..it, job: it.job.pole() })))
    }

    if not report.is_repair or report.job.fault != :down { continue }
    repair = Report { ..report, job: report.job.crossarm() }
    had_fallen = by_job.get(report.job) is some(of_pole)
      and of_pole.any(it => not it.is_repair and it.written <= report.written)
    is_mentioned = by_job.get(repair.job) is some(of_crossarm)
      and of_crossarm.any(it => it.message_id == report.message_id)
    prove (had_fallen and not is_mentioned) == goes_up_with_pole(repair, told, lines)
    if had_fallen and not is_mentioned { all.push(repair) }
  }

  all
}

// Whatever a new text says, it takes away no repair. So only damage that's newer reopens the job.
pub proof fn a_late_text_never_reopens_a_crossarm(
  told: [Report],
  late: [Report],
  all: [Report],
  lines: [Line],
  repair: Report,
) {
  require all == told + late
  require every one in told {
    every other in late { one.message_id != other.message_id }
  }

  require repair.is_repair and with_crossarms_up(told, lines).has(repair)
  require replay(with_crossarms_up(told, lines)).status(repair.job) != :open
  require every report in late { report.written <= repair.written or not report.is_trusted }
  claim replay(with_crossarms_up(all, lines)).status(repair.job) != :open

  (before, after) = (with_crossarms_up(told, lines), with_crossarms_up(all, lines))
  prove every it in before { after.has(it) }
  prove every it in after { it.is_repair or before.has(it) or late.has(it) }
}

pub proof fn the_order_of_texts_puts_no_other_crossarm_up(
  these: [Report],
  those: [Report],
  lines: [Line],
) {
  require every report: Report { these.has(report) == those.has(report) }
  claim every report: Report {
    with_crossarms_up(these, lines).has(report) == with_crossarms_up(those, lines).has(report)
  }
}
