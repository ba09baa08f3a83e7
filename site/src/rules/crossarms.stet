// On a line with crossarms, the repair that puts a pole up puts its crossarm up.
import ./lines { Line }
import ./reports { Job, Report }

fn is_on_marked_line(job: Job, lines: [Line]) -> Bool {
  lines.get(job.line) is some(line) and line.has_crossarms
}

// A pole that never fell keeps its old crossarm, and so does one whose text says how that stands.
// This isn't just the repair that closed the job, or a late, older one could reopen the crossarm.
pub spec fn puts_crossarm_up(repair: Report, reports: [Report], lines: [Line]) -> Bool {
  repair.is_repair
    and repair.job.fault == :down
    and 0 <= repair.job.line < lines.size
    and lines[repair.job.line].has_crossarms
    and (any fall in reports {
      fall.job == repair.job and not fall.is_repair and fall.written <= repair.written
    })
    and every other in reports {
      other.job != repair.job.crossarm() or other.message_id != repair.message_id
    }
}

pub spec fn adds_crossarms_to(all: [Report], told: [Report], lines: [Line]) -> Bool {
  every report: Report {
    all.has(report)
      == (told.has(report) or any repair in told {
        puts_crossarm_up(repair, told, lines)
          and report == Report { ..repair, job: repair.job.crossarm() }
      })
  }
}

pub fn with_crossarms_up(reports: [Report], lines: [Line]) -> List<Report> {
  claim adds_crossarms_to(result, reports, lines)
  claim if (every line in lines { not line.has_crossarms }) { result == reports }

  marked = reports.filter(it => is_on_marked_line(it.job, lines))
  falls = marked.filter(it => it.job.fault == :down and not it.is_repair).group_by(it => it.job)
  mentions = Set.of(marked.map(it => (it.job, it.message_id)))
  repairs = marked.filter(
    it => it.is_repair
      and falls.get(it.job) is some(alike)
      and alike.any(fall => fall.written <= it.written)
      and not mentions.has((it.job.crossarm(), it.message_id))
  )
  reports.list() + repairs.map(it => Report { ..it, job: it.job.crossarm() })
}
