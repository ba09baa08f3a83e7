// Replays reports in the order in which they were written, to find how each job stands now.
import ./reports { Job, Report, is_closed_at, is_outstanding }

// A job is `doubted` if it was repaired, and then reported damaged by a text that isn't trusted.
// That text may be old news, so the repair stands until the clerk says otherwise.
pub type Status = unreported | open | repaired | doubted

pub fn Status.after(self, report: Report) -> Status {
  if report.is_repair { return :repaired }
  if @is_repaired() and not report.is_trusted { :doubted } else { :open }
}

pub fn Status.is_repaired(self) -> Bool { self is :repaired | :doubted }

pub type Board { statuses: Map<Job, Status>, closings: Map<Job, List<Int>> }

pub fn Board.status(self, job: Job) -> Status { @statuses.get(job) else :unreported }

// The minutes at which a repair found the job open, and closed it.
pub fn Board.closed_at(self, job: Job) -> List<Int> { @closings.get(job) else [] }

// Within a minute, damage goes first, since nothing is repaired before it breaks.
pub fn in_written_order(reports: [Report]) -> List<Report> {
  reports.sorted_by(report => (report.written, report.is_repair))
}

pub spec fn has_closings_of(board: Board, reports: [Report]) -> Bool {
  every job: Job {
    every minute: Int {
      board.closed_at(job).has(minute) == is_closed_at(reports, job, minute)
    }
  }
}

pub fn replay(reports: [Report]) -> Board {
  claim every job: Job {
    (result.status(job) == :open) == is_outstanding(reports, job)
  }

  claim every job: Job {
    (result.status(job) == :unreported) == every report in reports { report.job != job }
  }

  claim has_closings_of(result, reports)

  var board = Board { statuses: Map(), closings: Map() }
  ordered = in_written_order(reports)
  for at, report in ordered {
    invariant every job: Job {
      (board.status(job) == :open) == is_outstanding(ordered[..at], job)
    }

    invariant every job: Job {
      (board.status(job) == :unreported) == every seen in ordered[..at] { seen.job != job }
    }

    invariant has_closings_of(board, ordered[..at])

    // In the order written, no report changes what was closed before it.
    prove every job: Job {
      every minute: Int {
        is_closed_at(ordered[..at + 1], job, minute)
          == (is_closed_at(ordered[..at], job, minute)
            or (report.is_repair
              and report.job == job
              and report.written == minute
              and is_outstanding(ordered[..at], job)))
      }
    }

    if report.is_repair and board.status(report.job) == :open {
      board.closings.get_or_insert(report.job, []).push(report.written)
    }

    board.statuses[report.job] = board.status(report.job).after(report)
  }

  board
}

pub proof fn a_late_text_never_reopens_a_repair(reports: [Report], late: Report, all: [Report]) {
  require all == reports + [late]
  require replay(reports).status(late.job).is_repaired()
  require any repair in reports {
    repair.job == late.job
      and repair.is_repair
      and (late.written <= repair.written or not late.is_trusted)
  }

  claim replay(all).status(late.job).is_repaired()
}

pub proof fn neither_order_nor_repeats_matter(these: [Report], those: [Report], job: Job) {
  require every report in these { those.has(report) }
  require every report in those { these.has(report) }
  claim (replay(these).status(job) == :open) == (replay(those).status(job) == :open)
}
