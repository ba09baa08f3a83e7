// The outstanding work on each line, and the materials that it takes.
import ./lines { Line }
import ./replay { Board, replay }
import ./reports { Fault, Job, Report, is_outstanding }

pub data Load { poles: Int = 0, crossarms: Int = 0, wire_meters: Int = 0 }

pub data Work { board: Board, by_line: List<Load>, total: Load }

// How many of a line's first `positions` poles have a fault, however often each was reported.
spec fn damaged(reports: [Report], line: Int, positions: Int, fault: Fault) -> Int {
  range_list(0, positions).count(at => is_outstanding(reports, Job { line, at, fault }))
}

spec fn is_load_for(load: Load, reports: [Report], index: Int, line: Line) -> Bool {
  load.poles == damaged(reports, index, line.poles.size, :down)
    and load.crossarms == damaged(reports, index, line.poles.size, :crossarm)
    and load.wire_meters == damaged(reports, index, line.poles.size - 1, :wire) * line.wire_per_span
}

spec fn is_board_for(board: Board, reports: [Report]) -> Bool {
  every job: Job { (board.status(job) == :open) == is_outstanding(reports, job) }
}

pub spec fn is_work_for(work: Work, lines: [Line], reports: [Report]) -> Bool {
  is_board_for(work.board, reports)
    and work.by_line.size == lines.size
    and (every i, line in lines { is_load_for(work.by_line[i], reports, i, line) })
    and is_sum_of(work.total, work.by_line)
}

pub spec fn is_sum_of(total: Load, loads: [Load]) -> Bool {
  total.poles == loads.sum(load => load.poles)
    and total.crossarms == loads.sum(load => load.crossarms)
    and total.wire_meters == loads.sum(load => load.wire_meters)
}

pub fn work_for(lines: [Line], reports: [Report]) -> Work {
  claim is_board_for(result.board, reports)
  claim result.by_line.size == lines.size
  claim every i, line in lines { is_load_for(result.by_line[i], reports, i, line) }
  claim result.total.poles == result.by_line.sum(load => load.poles)
  claim result.total.crossarms == result.by_line.sum(load => load.crossarms)
  claim result.total.wire_meters == result.by_line.sum(load => load.wire_meters)

  // That's all of the above, in the form that a Storm keeps.
  claim is_work_for(result, lines, reports)

  board = replay(reports)
  var by_line = List<Load>()
  for index, line in lines {
    invariant every i in 0..index { is_load_for(by_line[i], reports, i, lines[i]) }

    // For each material, to count on the board is to count what the reports leave outstanding.
    proof counts_agree(board, reports, index, line.poles.size, :down)
    proof counts_agree(board, reports, index, line.poles.size, :crossarm)
    proof counts_agree(board, reports, index, line.poles.size - 1, :wire)
    by_line.push(load_for(board, index, line))
  }

  total = Load {
    poles: by_line.sum(load => load.poles),
    crossarms: by_line.sum(load => load.crossarms),
    wire_meters: by_line.sum(load => load.wire_meters),
  }

  Work { board, by_line, total }
}

fn load_for(board: Board, index: Int, line: Line) -> Load {
  Load {
    poles: count_open(board, index, line.poles.size, :down),
    crossarms: count_open(board, index, line.poles.size, :crossarm),
    wire_meters: count_open(board, index, line.poles.size - 1, :wire) * Int(line.wire_per_span),
  }
}

fn count_open(board: Board, line: Int, positions: Int, fault: Fault) -> Int {
  claim result == open_among(board, line, positions, fault)

  var count = 0
  for at in 0..positions {
    if board.status(Job { line, at, fault }) == :open { count += 1 }
  }

  count
}

proof fn counts_agree(board: Board, reports: [Report], line: Int, positions: Int, fault: Fault) {
  require is_board_for(board, reports)
  claim open_among(board, line, positions, fault) == damaged(reports, line, positions, fault)
}

pub proof fn a_second_report_orders_nothing(
  lines: [Line],
  reports: [Report],
  again: Report,
  all: [Report],
) {
  require all == reports + [again]
  require not again.is_repair and replay(reports).status(again.job) == :open
  claim work_for(lines, all).total == work_for(lines, reports).total

  prove every job: Job { is_outstanding(all, job) == is_outstanding(reports, job) }
  prove work_for(lines, all).by_line == work_for(lines, reports).by_line
}

// A pole that's to be replaced needn't be straightened.
pub spec fn needs_doing(board: Board, job: Job) -> Bool {
  board.status(job) == :open
    and not (job.fault == :leaning and board.status(Job { ..job, fault: :down }) == :open)
}

// What a crew has to do at one pole.
pub fn faults_at(board: Board, line: Int, at: Int) -> List<Fault> {
  claim every fault: Fault {
    result.count_of(fault) == Int(needs_doing(board, Job { line, at, fault }))
  }

  open = Fault.all.filter(fault => board.status(Job { line, at, fault }) == :open)
  open.filter(fault => fault != :leaning or not open.has(:down))
}

// Each job on the line that needs doing is listed once, and nothing else is.
pub spec fn lists_jobs(jobs: [Job], board: Board, index: Int, positions: Int) -> Bool {
  every job: Job {
    jobs.count_of(job)
      == Int(job.line == index and 0 <= job.at < positions and needs_doing(board, job))
  }
}

pub spec fn count_with(jobs: [Job], fault: Fault) -> Int { jobs.count(job => job.fault == fault) }

// A line's outstanding jobs, in the order in which a crew would come to them.
pub fn jobs_on(board: Board, index: Int, line: Line) -> List<Job> {
  claim lists_jobs(result, board, index, line.poles.size)
  claim every i in 1..result.size { result[i - 1].at <= result[i].at }
  claim every fault: Fault {
    fault == :leaning
      or count_with(result, fault) == open_among(board, index, line.poles.size, fault)
  }

  var jobs = List<Job>()
  for at in 0..line.poles.size {
    invariant every job in jobs { job.at < at }
    invariant every fault: Fault {
      fault == :leaning or count_with(jobs, fault) == open_among(board, index, at, fault)
    }

    jobs.append(jobs_at(board, index, at))
  }

  jobs
}

fn jobs_at(board: Board, line: Int, at: Int) -> List<Job> {
  claim every job in result { job.at == at }
  claim every job: Job {
    result.count_of(job) == Int(job.line == line and job.at == at and needs_doing(board, job))
  }

  claim every fault: Fault {
    count_with(result, fault) == Int(needs_doing(board, Job { line, at, fault }))
  }

  faults_at(board, line, at).map(fault => Job { line, at, fault })
}

pub spec fn open_among(board: Board, line: Int, positions: Int, fault: Fault) -> Int {
  range_list(0, positions).count(at => board.status(Job { line, at, fault }) == :open)
}

// The materials that these jobs take, on a line where a span takes `wire_per_span`.
pub spec fn is_load_of_jobs(load: Load, jobs: [Job], wire_per_span: Int) -> Bool {
  load.poles == count_with(jobs, :down)
    and load.crossarms == count_with(jobs, :crossarm)
    and load.wire_meters == count_with(jobs, :wire) * wire_per_span
}

// No wire runs on from the last pole, so none may be reported there.
pub proof fn a_lines_jobs_take_its_load(work: Work, lines: [Line], reports: [Report], index: Size) {
  require is_work_for(work, lines, reports) and index < lines.size
  require work.board.status(Job { line: index, at: lines[index].poles.size - 1, fault: :wire })
    != :open
  claim is_load_of_jobs(
    work.by_line[index],
    jobs_on(work.board, index, lines[index]),
    lines[index].wire_per_span,
  )

  // For each material, the board has open what the reports leave outstanding.
  positions = lines[index].poles.size
  counts_agree(work.board, reports, index, positions, :down)
  counts_agree(work.board, reports, index, positions, :crossarm)
  counts_agree(work.board, reports, index, positions - 1, :wire)
}
