// The outstanding work on each line, and the materials that are still to load for it.
import ./cover { Cover, cover_for, in_order_left, is_cover_for }
import ./lines { Line }
import ./replay { Board, has_closings_of, replay }
import ./reports { Fault, Job, Report }
import ./trucks { Crossarm, Truck }
import ./work_proofs { counts_agree, to_load_among }
import ./work_spec { is_load_for, is_work_for, lists_jobs, needs_doing }

pub data Load { poles: Int = 0, crossarms: Int = 0, wire_meters: Int = 0 }

pub data Work { board: Board, cover: Cover, by_line: List<Load>, total: Load }

pub fn work_for(lines: [Line], reports: [Report], trucks: [Truck]) -> Work {
  claim is_work_for(result, lines, reports)

  // No truck opens or closes a job.
  claim result.board == replay(reports) and has_closings_of(result.board, reports)
  claim is_cover_for(result.cover, in_order_left(trucks, lines), result.board)

  board = replay(reports)
  cover = cover_for(in_order_left(trucks, lines), board)
  var by_line = List<Load>()
  for index, line in lines {
    // Each line that's done has its load.
    invariant every i in 0..index { is_load_for(by_line[i], reports, cover, i, lines[i]) }

    // For each material, to count on the board is to count what the reports leave outstanding.
    proof counts_agree(board, cover, reports, index, line)
    by_line.push(load_for(board, cover, index, line))
  }

  total = Load {
    poles: by_line.sum(load => load.poles),
    crossarms: by_line.sum(load => load.crossarms),
    wire_meters: by_line.sum(load => load.wire_meters),
  }

  Work { board, cover, by_line, total }
}

fn load_for(board: Board, cover: Cover, index: Int, line: Line) -> Load {
  Load {
    poles: count_to_load(board, cover, index, line, line.poles.size, :down),
    crossarms: count_to_load(board, cover, index, line, line.poles.size, :crossarm),
    wire_meters: count_to_load(board, cover, index, line, line.poles.size - 1, :wire)
      * Int(line.wire_per_span),
  }
}

fn count_to_load(
  board: Board,
  cover: Cover,
  index: Int,
  line: Line,
  positions: Int,
  fault: Fault,
) -> Int {
  claim result == to_load_among(board, cover, index, line, positions, fault)

  var count = 0
  for at in 0..positions {
    if wants_materials(board, cover, line, Job { line: index, at, fault }) { count += 1 }
  }

  count
}

// Whether this job's kind of material is to load at its place, for it or as part of a new pole.
pub fn wants_materials(board: Board, cover: Cover, line: Line, job: Job) -> Bool {
  if job.fault == :crossarm and comes_with_new_pole(board, cover, line, job) {
    return not cover.covers(job.pole())
  }

  board.status(job) == :open and not cover.covers(job)
}

// What a truck would take for this job's crossarm, if it were sent now.
pub fn crossarm_for(job: Job, line: Line, cover: Cover) -> Crossarm {
  if job.fault != :down or not line.has_crossarms { return :not_needed }
  if cover.covers(job.crossarm()) { :sent_ahead } else { :included }
}

// Whether the crossarm is left to a new pole, which is still to load or has left with one.
pub fn comes_with_new_pole(board: Board, cover: Cover, line: Line, crossarm: Job) -> Bool {
  line.has_crossarms
    and board.status(crossarm.pole()) == :open
    and not cover.covers(crossarm)
    and cover.crossarm_with(crossarm.pole()) is none | some(:included)
}

// What a crew has to do at one pole.
pub fn faults_at(work: Work, index: Int, line: Line, at: Int) -> List<Fault> {
  claim every fault: Fault {
    result.count_of(fault) == Int(needs_doing(work, line, Job { line: index, at, fault }))
  }

  open = Fault.all.filter(fault => work.board.status(Job { line: index, at, fault }) == :open)
  open.filter(fault => match fault {
    :leaning => not open.has(:down)
    :crossarm =>
      not comes_with_new_pole(work.board, work.cover, line, Job { line: index, at, fault })
    else => true
  })
}

// A line's outstanding jobs, in the order in which a crew would come to them.
pub fn jobs_on(work: Work, index: Int, line: Line) -> List<Job> {
  claim lists_jobs(result, work, index, line)
  claim every i in 1..result.size { result[i - 1].at <= result[i].at }

  var jobs = List<Job>()
  for at in 0..line.poles.size {
    // So appending keeps them in order.
    invariant every job in jobs { job.at < at }

    jobs.append(jobs_at(work, index, line, at))
  }

  jobs
}

fn jobs_at(work: Work, index: Int, line: Line, at: Int) -> List<Job> {
  claim every job in result { job.at == at }
  claim every job: Job {
    result.count_of(job) == Int(job.line == index and job.at == at and needs_doing(work, line, job))
  }

  faults_at(work, index, line, at).map(fault => Job { line: index, at, fault })
}
