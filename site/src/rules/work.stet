// The outstanding work on each line, and the materials that it takes.
import ./lines { Line }
import ./replay { Board, replay }
import ./reports { Fault, Job, Report, is_outstanding }

pub data Load { poles: Int = 0, crossarms: Int = 0, wire_meters: Int = 0 }

pub data Work { board: Board, by_line: List<Load>, total: Load }

// How many of a line's first `positions` poles have a fault, however often each was reported.
spec fn damaged(reports: [Report], line: Int, positions: Int, fault: Fault) -> Int {
  range_list(0, positions).count(at => is_outstanding(reports, Job { line, at, fault }))
}

spec fn is_load_for(load: Load, reports: [Report], index: Int, line: Line) -> Bool {
  load.poles == damaged(reports, index, line.poles.size, :down)
    and load.crossarms == damaged(reports, index, line.poles.size, :crossarm)
    and load.wire_meters == damaged(reports, index, line.poles.size - 1, :wire) * line.wire_per_span
}

spec fn is_board_for(board: Board, reports: [Report]) -> Bool {
  every job: Job { (board.status(job) == :open) == is_outstanding(reports, job) }
}

pub spec fn is_work_for(work: Work, lines: [Line], reports: [Report]) -> Bool {
  is_board_for(work.board, reports)
    and work.by_line.size == lines.size
    and (every i, line in lines { is_load_for(work.by_line[i], reports, i, line) })
    and is_sum_of(work.total, work.by_line)
}

pub spec fn is_sum_of(total: Load, loads: [Load]) -> Bool {
  total.poles == loads.sum(load => load.poles)
    and total.crossarms == loads.sum(load => load.crossarms)
    and total.wire_meters == loads.sum(load => load.wire_meters)
}

pub fn work_for(lines: [Line], reports: [Report]) -> Work {
  claim is_work_for(result, lines, reports)

  board = replay(reports)
  var by_line = List<Load>()
  for index, line in lines {
    invariant every i in 0..index { is_load_for(by_line[i], reports, i, lines[i]) }

    // For each material, to count on the board is to count what the reports leave outstanding.
    proof counts_agree(board, reports, index, line.poles.size, :down)
    proof counts_agree(board, reports, index, line.poles.size, :crossarm)
    proof counts_agree(board, reports, index, line.poles.size - 1, :wire)
    by_line.push(load_for(board, index, line))
  }

  total = Load {
    poles: by_line.sum(load => load.poles),
    crossarms: by_line.sum(load => load.crossarms),
    wire_meters: by_line.sum(load => load.wire_meters),
  }

  Work { board, by_line, total }
}

fn load_for(board: Board, index: Int, line: Line) -> Load {
  Load {
    poles: count_open(board, index, line.poles.size, :down),
    crossarms: count_open(board, index, line.poles.size, :crossarm),
    wire_meters: count_open(board, index, line.poles.size - 1, :wire) * Int(line.wire_per_span),
  }
}

fn count_open(board: Board, line: Int, positions: Int, fault: Fault) -> Int {
  claim result
    == range_list(0, positions).count(at => board.status(Job { line, at, fault }) == :open)

  var count = 0
  for at in 0..positions {
    if board.status(Job { line, at, fault }) == :open { count += 1 }
  }

  count
}

proof fn counts_agree(board: Board, reports: [Report], line: Int, positions: Int, fault: Fault) {
  require is_board_for(board, reports)
  claim count_open(board, line, positions, fault) == damaged(reports, line, positions, fault)
}

pub proof fn a_second_report_orders_nothing(
  lines: [Line],
  reports: [Report],
  again: Report,
  all: [Report],
) {
  require all == reports + [again]
  require not again.is_repair and replay(reports).status(again.job) == :open
  claim work_for(lines, all).total == work_for(lines, reports).total

  prove every job: Job { is_outstanding(all, job) == is_outstanding(reports, job) }
  prove work_for(lines, all).by_line == work_for(lines, reports).by_line
}

// What a crew has to do at one pole. One that's to be replaced needn't be straightened.
pub fn faults_at(board: Board, line: Int, at: Int) -> List<Fault> {
  open = Fault.all.filter(fault => board.status(Job { line, at, fault }) == :open)
  open.filter(fault => fault != :leaning or not open.has(:down))
}

// A line's outstanding jobs, in the order in which a crew would come to them.
pub fn jobs_on(board: Board, index: Int, line: Line) -> List<Job> {
  var jobs = List<Job>()
  for at in 0..line.poles.size {
    for fault in faults_at(board, index, at) { jobs.push(Job { line: index, at, fault }) }
  }

  jobs
}
