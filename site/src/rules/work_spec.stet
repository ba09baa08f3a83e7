// What the load and the list of jobs have to be. work.stet's claims are written in these terms.
import ./cover { Cover }
import ./lines { Line }
import ./replay { Board }
import ./reports { Fault, Job, Report, is_outstanding }
import ./work { Load, Work, comes_with_new_pole, crossarm_for }

pub spec fn is_work_for(work: Work, lines: [Line], reports: [Report]) -> Bool {
  is_board_for(work.board, reports)
    and work.by_line.size == lines.size
    and (every i, line in lines { is_load_for(work.by_line[i], reports, work.cover, i, line) })
    and is_sum_of(work.total, work.by_line)
}

pub spec fn is_board_for(board: Board, reports: [Report]) -> Bool {
  every job: Job { (board.status(job) == :open) == is_outstanding(reports, job) }
}

pub spec fn is_load_for(
  load: Load,
  reports: [Report],
  cover: Cover,
  index: Int,
  line: Line,
) -> Bool {
  load.poles == unmet(reports, cover, index, line.poles.size, :down)
    and load.crossarms == crossarms_lacking(reports, cover, index, line)
    and load.wire_meters
      == unmet(reports, cover, index, line.poles.size - 1, :wire) * line.wire_per_span
}

// How many of a line's first `positions` poles have a fault that no truck covers, however often
// each was reported.
pub spec fn unmet(reports: [Report], cover: Cover, line: Int, positions: Int, fault: Fault) -> Int {
  range_list(0, positions).count(
    at => is_outstanding(reports, Job { line, at, fault })
      and not cover.covers(Job { line, at, fault })
  )
}

pub spec fn crossarms_lacking(reports: [Report], cover: Cover, index: Int, line: Line) -> Int {
  range_list(0, line.poles.size)
    .count(at => lacks_crossarm(reports, cover, line, Job { line: index, at, fault: :crossarm }))
}

// Whether a crossarm is to load for the pole at this place. That's one at most, whether the pole
// has fallen, its crossarm is broken, or both.
pub spec fn lacks_crossarm(reports: [Report], cover: Cover, line: Line, place: Job) -> Bool {
  is_broken = is_outstanding(reports, place.crossarm())
  if cover.covers(place.crossarm()) { return false }
  if not (line.has_crossarms and is_outstanding(reports, place.pole())) { return is_broken }
  not cover.covers(place.pole()) or (is_broken and cover.crossarm_with(place.pole()) != :included)
}

pub spec fn is_sum_of(total: Load, loads: [Load]) -> Bool {
  total.poles == loads.sum(load => load.poles)
    and total.crossarms == loads.sum(load => load.crossarms)
    and total.wire_meters == loads.sum(load => load.wire_meters)
}

// A pole that's to be replaced needn't be straightened, nor be given a second crossarm.
pub spec fn needs_doing(work: Work, line: Line, job: Job) -> Bool {
  work.board.status(job) == :open
    and not (job.fault == :leaning and work.board.status(job.pole()) == :open)
    and not (job.fault == :crossarm and comes_with_new_pole(work.board, work.cover, line, job))
}

// Each job on the line that needs doing is listed once, and nothing else is.
pub spec fn lists_jobs(jobs: [Job], work: Work, index: Int, line: Line) -> Bool {
  every job: Job {
    jobs.count_of(job)
      == Int(job.line == index and 0 <= job.at < line.poles.size and needs_doing(work, line, job))
  }
}

// The materials to load for these jobs.
pub spec fn is_load_of_jobs(load: Load, jobs: [Job], line: Line, cover: Cover) -> Bool {
  load.poles == count_with(jobs, line, cover, :down)
    and load.crossarms == count_with(jobs, line, cover, :crossarm)
    and load.wire_meters == count_with(jobs, line, cover, :wire) * line.wire_per_span
}

pub spec fn count_with(jobs: [Job], line: Line, cover: Cover, fault: Fault) -> Int {
  jobs.count(job => takes(job, line, cover, fault))
}

// Whether the job is to load, and takes the material for this fault.
pub spec fn takes(job: Job, line: Line, cover: Cover, fault: Fault) -> Bool {
  not cover.covers(job)
    and (job.fault == fault or (fault == :crossarm and crossarm_for(job, line, cover) == :included))
}
