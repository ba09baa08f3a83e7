// The outstanding work on each line, and the materials that are still to load for it.
import ./cover { Cover, alike_boards_give_the_same_fates, cover_for, in_order_left, is_cover_for }
import ./lines { Line }
import ./replay { Board, has_closings_of, replay }
import ./reports { Fault, Job, Report, is_closed_at, is_outstanding }
import ./trucks { Truck }

pub data Load { poles: Int = 0, crossarms: Int = 0, wire_meters: Int = 0 }

pub data Work { board: Board, cover: Cover, by_line: List<Load>, total: Load }

// How many of a line's first `positions` poles have a fault that no truck covers, however often
// each was reported.
spec fn unmet(reports: [Report], cover: Cover, line: Int, positions: Int, fault: Fault) -> Int {
  range_list(0, positions).count(
    at => is_outstanding(reports, Job { line, at, fault })
      and not cover.covers(Job { line, at, fault })
  )
}

spec fn is_load_for(load: Load, reports: [Report], cover: Cover, index: Int, line: Line) -> Bool {
  load.poles == unmet(reports, cover, index, line.poles.size, :down)
    and load.crossarms == unmet(reports, cover, index, line.poles.size, :crossarm)
    and load.wire_meters
      == unmet(reports, cover, index, line.poles.size - 1, :wire) * line.wire_per_span
}

spec fn is_board_for(board: Board, reports: [Report]) -> Bool {
  every job: Job { (board.status(job) == :open) == is_outstanding(reports, job) }
}

pub spec fn is_work_for(work: Work, lines: [Line], reports: [Report]) -> Bool {
  is_board_for(work.board, reports)
    and work.by_line.size == lines.size
    and (every i, line in lines { is_load_for(work.by_line[i], reports, work.cover, i, line) })
    and is_sum_of(work.total, work.by_line)
}

pub spec fn is_sum_of(total: Load, loads: [Load]) -> Bool {
  total.poles == loads.sum(load => load.poles)
    and total.crossarms == loads.sum(load => load.crossarms)
    and total.wire_meters == loads.sum(load => load.wire_meters)
}

pub fn work_for(lines: [Line], reports: [Report], trucks: [Truck]) -> Work {
  claim is_board_for(result.board, reports)
  claim result.by_line.size == lines.size
  claim every i, line in lines {
    is_load_for(result.by_line[i], reports, result.cover, i, line)
  }

  claim result.total.poles == result.by_line.sum(load => load.poles)
  claim result.total.crossarms == result.by_line.sum(load => load.crossarms)
  claim result.total.wire_meters == result.by_line.sum(load => load.wire_meters)

  // That's all of the above, in the form that a Storm keeps.
  claim is_work_for(result, lines, reports)

  // No truck opens or closes a job.
  claim result.board == replay(reports) and has_closings_of(result.board, reports)
  claim is_cover_for(result.cover, in_order_left(trucks, lines), result.board)

  board = replay(reports)
  cover = cover_for(in_order_left(trucks, lines), board)
  var by_line = List<Load>()
  for index, line in lines {
    // Each line that's done has its load.
    invariant every i in 0..index { is_load_for(by_line[i], reports, cover, i, lines[i]) }

    // For each material, to count on the board is to count what the reports leave outstanding.
    proof counts_agree(board, cover, reports, index, line.poles.size, :down)
    proof counts_agree(board, cover, reports, index, line.poles.size, :crossarm)
    proof counts_agree(board, cover, reports, index, line.poles.size - 1, :wire)
    by_line.push(load_for(board, cover, index, line))
  }

  total = Load {
    poles: by_line.sum(load => load.poles),
    crossarms: by_line.sum(load => load.crossarms),
    wire_meters: by_line.sum(load => load.wire_meters),
  }

  Work { board, cover, by_line, total }
}

fn load_for(board: Board, cover: Cover, index: Int, line: Line) -> Load {
  Load {
    poles: count_to_load(board, cover, index, line.poles.size, :down),
    crossarms: count_to_load(board, cover, index, line.poles.size, :crossarm),
    wire_meters: count_to_load(board, cover, index, line.poles.size - 1, :wire)
      * Int(line.wire_per_span),
  }
}

fn count_to_load(board: Board, cover: Cover, line: Int, positions: Int, fault: Fault) -> Int {
  claim result == to_load_among(board, cover, line, positions, fault)

  var count = 0
  for at in 0..positions {
    job = Job { line, at, fault }
    if board.status(job) == :open and not cover.covers(job) { count += 1 }
  }

  count
}

proof fn counts_agree(
  board: Board,
  cover: Cover,
  reports: [Report],
  line: Int,
  positions: Int,
  fault: Fault,
) {
  require is_board_for(board, reports)
  claim to_load_among(board, cover, line, positions, fault)
    == unmet(reports, cover, line, positions, fault)
}

pub proof fn a_second_report_orders_nothing(
  lines: [Line],
  reports: [Report],
  trucks: [Truck],
  again: Report,
  all: [Report],
) {
  require all == reports + [again]
  require not again.is_repair and replay(reports).status(again.job) == :open

  // A report from before a repair may be of an earlier fall, on which a truck's pole was used.
  require trucks.is_empty() or every repair in reports {
    if repair.job == again.job and repair.is_repair { repair.written < again.written }
  }

  claim work_for(lines, all, trucks).total == work_for(lines, reports, trucks).total

  (one, other) = (work_for(lines, all, trucks), work_for(lines, reports, trucks))
  cargo = in_order_left(trucks, lines)
  prove every job: Job { is_outstanding(all, job) == is_outstanding(reports, job) }
  prove one.cover.tracked == other.cover.tracked by {
    if not trucks.is_empty() {
      prove every job: Job {
        every minute: Int {
          is_closed_at(all, job, minute) == is_closed_at(reports, job, minute)
        }
      }

      alike_boards_give_the_same_fates(
        cargo, one.cover, one.board, other.cover, other.board, cargo.size,
      )
    }
  }

  prove every job: Job { one.cover.covers(job) == other.cover.covers(job) }
  prove one.by_line == other.by_line
}

// It's enough that the same things were said, with the same times. Which text said them, how often
// and in what order makes no difference.
pub proof fn the_order_of_texts_changes_no_fate(
  lines: [Line],
  these: [Report],
  those: [Report],
  trucks: [Truck],
) {
  require says_all_of(these, those) and says_all_of(those, these)
  claim work_for(lines, these, trucks).cover.tracked == work_for(lines, those, trucks).cover.tracked

  (one, other) = (work_for(lines, these, trucks), work_for(lines, those, trucks))
  cargo = in_order_left(trucks, lines)
  prove every job: Job {
    every minute: Int {
      is_closed_at(these, job, minute) == is_closed_at(those, job, minute)
    }
  }

  alike_boards_give_the_same_fates(
    cargo, one.cover, one.board, other.cover, other.board, cargo.size,
  )
}

spec fn says_all_of(these: [Report], those: [Report]) -> Bool {
  every report in those {
    any same in these { same == Report { ..report, message_id: same.message_id } }
  }
}

// A pole that's to be replaced needn't be straightened.
pub spec fn needs_doing(board: Board, job: Job) -> Bool {
  board.status(job) == :open
    and not (job.fault == :leaning and board.status(Job { ..job, fault: :down }) == :open)
}

// What a crew has to do at one pole.
pub fn faults_at(board: Board, line: Int, at: Int) -> List<Fault> {
  claim every fault: Fault {
    result.count_of(fault) == Int(needs_doing(board, Job { line, at, fault }))
  }

  open = Fault.all.filter(fault => board.status(Job { line, at, fault }) == :open)
  open.filter(fault => fault != :leaning or not open.has(:down))
}

// Each job on the line that needs doing is listed once, and nothing else is.
pub spec fn lists_jobs(jobs: [Job], board: Board, index: Int, positions: Int) -> Bool {
  every job: Job {
    jobs.count_of(job)
      == Int(job.line == index and 0 <= job.at < positions and needs_doing(board, job))
  }
}

// How many of these jobs have the fault, and are to load.
pub spec fn count_with(jobs: [Job], cover: Cover, fault: Fault) -> Int {
  jobs.count(job => job.fault == fault and not cover.covers(job))
}

// A line's outstanding jobs, in the order in which a crew would come to them.
pub fn jobs_on(board: Board, index: Int, line: Line) -> List<Job> {
  claim lists_jobs(result, board, index, line.poles.size)
  claim every i in 1..result.size { result[i - 1].at <= result[i].at }

  var jobs = List<Job>()
  for at in 0..line.poles.size {
    // So appending keeps them in order.
    invariant every job in jobs { job.at < at }

    jobs.append(jobs_at(board, index, at))
  }

  jobs
}

fn jobs_at(board: Board, line: Int, at: Int) -> List<Job> {
  claim every job in result { job.at == at }
  claim every job: Job {
    result.count_of(job) == Int(job.line == line and job.at == at and needs_doing(board, job))
  }

  faults_at(board, line, at).map(fault => Job { line, at, fault })
}

spec fn to_load_among(board: Board, cover: Cover, line: Int, positions: Int, fault: Fault) -> Int {
  range_list(0, positions).count(
    at => board.status(Job { line, at, fault }) == :open
      and not cover.covers(Job { line, at, fault })
  )
}

// The materials to load for these jobs, on a line where a span takes `wire_per_span`.
pub spec fn is_load_of_jobs(load: Load, jobs: [Job], cover: Cover, wire_per_span: Int) -> Bool {
  load.poles == count_with(jobs, cover, :down)
    and load.crossarms == count_with(jobs, cover, :crossarm)
    and load.wire_meters == count_with(jobs, cover, :wire) * wire_per_span
}

// No wire runs on from the last pole, so none may be reported there.
pub proof fn a_lines_jobs_take_its_load(work: Work, lines: [Line], reports: [Report], index: Size) {
  require is_work_for(work, lines, reports) and index < lines.size
  require work.board.status(Job { line: index, at: lines[index].poles.size - 1, fault: :wire })
    != :open
  claim is_load_of_jobs(
    work.by_line[index],
    jobs_on(work.board, index, lines[index]),
    work.cover,
    lines[index].wire_per_span,
  )

  // For each material, the board has open what the reports leave outstanding.
  positions = lines[index].poles.size
  counts_agree(work.board, work.cover, reports, index, positions, :down)
  counts_agree(work.board, work.cover, reports, index, positions, :crossarm)
  counts_agree(work.board, work.cover, reports, index, positions - 1, :wire)

  jobs = jobs_on(work.board, index, lines[index])
  prove every job in jobs { job.at < positions }
  jobs_count_as_the_board_does(jobs, work, index, positions, :down, positions)
  jobs_count_as_the_board_does(jobs, work, index, positions, :crossarm, positions)
  jobs_count_as_the_board_does(jobs, work, index, positions, :wire, positions)
}

proof fn jobs_count_as_the_board_does(
  jobs: [Job],
  work: Work,
  line: Int,
  positions: Int,
  fault: Fault,
  count: Size,
) {
  require lists_jobs(jobs, work.board, line, positions) and fault != :leaning and count <= positions
  claim jobs.count(job => job.at < count and job.fault == fault and not work.cover.covers(job))
    == to_load_among(work.board, work.cover, line, count, fault)

  prove every job in jobs { job.line == line and 0 <= job.at }

  if count > 0 {
    jobs_count_as_the_board_does(jobs, work, line, positions, fault, count - 1)
    last = Job { line, at: count - 1, fault }
    prove jobs.count(job => job.at < count and job.fault == fault and not work.cover.covers(job))
      == jobs.count(job => job.at < count - 1 and job.fault == fault and not work.cover.covers(job))
        + if work.cover.covers(last) { 0 } else { jobs.count_of(last) }
  }
}
