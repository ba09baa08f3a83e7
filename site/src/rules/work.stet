// The outstanding work on each line, and the materials that are still to load for it.
import ./cover {
  Cover, alike_boards_give_the_same_fates, cover_for, in_order_left, is_cover_for,
  same_items_have_the_same_crossarms,
}
import ./crossarms { is_on_marked_line, with_crossarms_up }
import ./lines { Line }
import ./replay { Board, has_closings_of, replay }
import ./reports { Fault, Job, Report, is_closed_at, is_outstanding }
import ./trucks { Crossarm, Truck }

pub data Load { poles: Int = 0, crossarms: Int = 0, wire_meters: Int = 0 }

pub data Work { board: Board, cover: Cover, by_line: List<Load>, total: Load }

// How many of a line's first `positions` poles have a fault that no truck covers, however often
// each was reported.
spec fn unmet(reports: [Report], cover: Cover, line: Int, positions: Int, fault: Fault) -> Int {
  range_list(0, positions).count(
    at => is_outstanding(reports, Job { line, at, fault })
      and not cover.covers(Job { line, at, fault })
  )
}

// Whether a crossarm is to load for the pole at this place. That's one at most, whether the pole
// has fallen, its crossarm is broken, or both.
spec fn lacks_crossarm(reports: [Report], cover: Cover, line: Line, place: Job) -> Bool {
  is_broken = is_outstanding(reports, place.crossarm())
  if cover.covers(place.crossarm()) { return false }
  if not (line.has_crossarms and is_outstanding(reports, place.pole())) { return is_broken }
  not cover.covers(place.pole()) or (is_broken and cover.crossarm_with(place.pole()) != :included)
}

spec fn crossarms_lacking(reports: [Report], cover: Cover, index: Int, line: Line) -> Int {
  range_list(0, line.poles.size)
    .count(at => lacks_crossarm(reports, cover, line, Job { line: index, at, fault: :crossarm }))
}

spec fn is_load_for(load: Load, reports: [Report], cover: Cover, index: Int, line: Line) -> Bool {
  load.poles == unmet(reports, cover, index, line.poles.size, :down)
    and load.crossarms == crossarms_lacking(reports, cover, index, line)
    and load.wire_meters
      == unmet(reports, cover, index, line.poles.size - 1, :wire) * line.wire_per_span
}

spec fn is_board_for(board: Board, reports: [Report]) -> Bool {
  every job: Job { (board.status(job) == :open) == is_outstanding(reports, job) }
}

pub spec fn is_work_for(work: Work, lines: [Line], reports: [Report]) -> Bool {
  is_board_for(work.board, reports)
    and work.by_line.size == lines.size
    and (every i, line in lines { is_load_for(work.by_line[i], reports, work.cover, i, line) })
    and is_sum_of(work.total, work.by_line)
}

pub spec fn is_sum_of(total: Load, loads: [Load]) -> Bool {
  total.poles == loads.sum(load => load.poles)
    and total.crossarms == loads.sum(load => load.crossarms)
    and total.wire_meters == loads.sum(load => load.wire_meters)
}

pub fn work_for(lines: [Line], reports: [Report], trucks: [Truck]) -> Work {
  claim is_board_for(result.board, reports)
  claim result.by_line.size == lines.size
  claim every i, line in lines {
    is_load_for(result.by_line[i], reports, result.cover, i, line)
  }

  claim result.total.poles == result.by_line.sum(load => load.poles)
  claim result.total.crossarms == result.by_line.sum(load => load.crossarms)
  claim result.total.wire_meters == result.by_line.sum(load => load.wire_meters)

  // That's all of the above, in the form that a Storm keeps.
  claim is_work_for(result, lines, reports)

  // No truck opens or closes a job.
  claim result.board == replay(reports) and has_closings_of(result.board, reports)
  claim is_cover_for(result.cover, in_order_left(trucks, lines), result.board)

  board = replay(reports)
  cover = cover_for(in_order_left(trucks, lines), board)
  var by_line = List<Load>()
  for index, line in lines {
    // Each line that's done has its load.
    invariant every i in 0..index { is_load_for(by_line[i], reports, cover, i, lines[i]) }

    // For each material, to count on the board is to count what the reports leave outstanding.
    proof counts_agree(board, cover, reports, index, line)
    by_line.push(load_for(board, cover, index, line))
  }

  total = Load {
    poles: by_line.sum(load => load.poles),
    crossarms: by_line.sum(load => load.crossarms),
    wire_meters: by_line.sum(load => load.wire_meters),
  }

  Work { board, cover, by_line, total }
}

fn load_for(board: Board, cover: Cover, index: Int, line: Line) -> Load {
  Load {
    poles: count_to_load(board, cover, index, line, line.poles.size, :down),
    crossarms: count_to_load(board, cover, index, line, line.poles.size, :crossarm),
    wire_meters: count_to_load(board, cover, index, line, line.poles.size - 1, :wire)
      * Int(line.wire_per_span),
  }
}

fn count_to_load(
  board: Board,
  cover: Cover,
  index: Int,
  line: Line,
  positions: Int,
  fault: Fault,
) -> Int {
  claim result == to_load_among(board, cover, index, line, positions, fault)

  var count = 0
  for at in 0..positions {
    if wants_materials(board, cover, line, Job { line: index, at, fault }) { count += 1 }
  }

  count
}

// Whether this job's kind of material is to load at its place, for it or as part of a new pole.
fn wants_materials(board: Board, cover: Cover, line: Line, job: Job) -> Bool {
  if job.fault == :crossarm and comes_with_new_pole(board, cover, line, job) {
    return not cover.covers(job.pole())
  }

  board.status(job) == :open and not cover.covers(job)
}

// What a truck would take for this job's crossarm, if it were sent now.
pub fn crossarm_for(job: Job, line: Line, cover: Cover) -> Crossarm {
  if job.fault != :down or not line.has_crossarms { return :not_needed }
  if cover.covers(job.crossarm()) { :sent_ahead } else { :included }
}

// Whether the crossarm is left to a new pole, which is still to load or has left with one.
fn comes_with_new_pole(board: Board, cover: Cover, line: Line, crossarm: Job) -> Bool {
  line.has_crossarms
    and board.status(crossarm.pole()) == :open
    and not cover.covers(crossarm)
    and cover.crossarm_with(crossarm.pole()) is none | some(:included)
}

proof fn counts_agree(board: Board, cover: Cover, reports: [Report], index: Int, line: Line) {
  require is_board_for(board, reports)
  claim to_load_among(board, cover, index, line, line.poles.size, :down)
    == unmet(reports, cover, index, line.poles.size, :down)
  claim to_load_among(board, cover, index, line, line.poles.size, :crossarm)
    == crossarms_lacking(reports, cover, index, line)
  claim to_load_among(board, cover, index, line, line.poles.size - 1, :wire)
    == unmet(reports, cover, index, line.poles.size - 1, :wire)
}

pub proof fn a_second_report_orders_nothing(
  lines: [Line],
  reports: [Report],
  trucks: [Truck],
  again: Report,
  all: [Report],
) {
  require all == reports + [again]
  require not again.is_repair
    and replay(with_crossarms_up(reports, lines)).status(again.job) == :open

  // It's from a text of its own, so it doesn't take back what another said of a crossarm.
  require not is_on_marked_line(again.job, lines)
    or every it in reports { it.message_id != again.message_id }

  // A report from before a repair may be of an earlier fall, on which a truck's pole was used.
  require trucks.is_empty() or every repair in with_crossarms_up(reports, lines) {
    if repair.job == again.job and repair.is_repair { repair.written < again.written }
  }

  claim work_for(lines, with_crossarms_up(all, lines), trucks).total
    == work_for(lines, with_crossarms_up(reports, lines), trucks).total

  (more, fewer) = (with_crossarms_up(all, lines), with_crossarms_up(reports, lines))
  (one, other) = (work_for(lines, more, trucks), work_for(lines, fewer, trucks))
  cargo = in_order_left(trucks, lines)

  // An earlier fall may show that a crossarm went up. The pole is down again, so it needs one
  // anyway.
  may_add_repair =
    trucks.is_empty() and again.job.fault == :down and is_on_marked_line(again.job, lines)
  prove every report: Report {
    more.has(report) == (fewer.has(report) or report == again)
      or (may_add_repair and report.job == again.job.crossarm())
  }

  prove every job: Job {
    is_outstanding(more, job) == is_outstanding(fewer, job)
      or (may_add_repair and job == again.job.crossarm())
  }

  prove one.cover.tracked == other.cover.tracked by {
    if not trucks.is_empty() {
      later_damage_closes_nothing(fewer, again, more)
      alike_boards_give_the_same_fates(
        cargo, one.cover, one.board, other.cover, other.board, cargo.size,
      )
    }
  }

  prove every job: Job { one.cover.covers(job) == other.cover.covers(job) }
  proof same_items_have_the_same_crossarms(one.cover, other.cover)
  prove every index, line in lines {
    every at: Int {
      place = Job { line: index, at, fault: :crossarm }
      lacks_crossarm(more, one.cover, line, place)
        == lacks_crossarm(fewer, other.cover, line, place)
    }
  }

  prove one.by_line == other.by_line
}

proof fn later_damage_closes_nothing(reports: [Report], again: Report, all: [Report]) {
  require every report: Report { all.has(report) == (reports.has(report) or report == again) }
  require not again.is_repair and every repair in reports {
    if repair.job == again.job and repair.is_repair { repair.written < again.written }
  }

  claim every job: Job {
    every minute: Int {
      is_closed_at(all, job, minute) == is_closed_at(reports, job, minute)
    }
  }
}

// It's enough that the same things were said, with the same times. Which text said them, how often
// and in what order makes no difference.
pub proof fn the_order_of_texts_changes_no_fate(
  lines: [Line],
  these: [Report],
  those: [Report],
  trucks: [Truck],
) {
  require says_all_of(these, those) and says_all_of(those, these)
  claim work_for(lines, these, trucks).cover.tracked == work_for(lines, those, trucks).cover.tracked

  (one, other) = (work_for(lines, these, trucks), work_for(lines, those, trucks))
  cargo = in_order_left(trucks, lines)
  prove every job: Job {
    every minute: Int {
      is_closed_at(these, job, minute) == is_closed_at(those, job, minute)
    }
  }

  alike_boards_give_the_same_fates(
    cargo, one.cover, one.board, other.cover, other.board, cargo.size,
  )
}

spec fn says_all_of(these: [Report], those: [Report]) -> Bool {
  every report in those {
    any same in these { same == Report { ..report, message_id: same.message_id } }
  }
}

// A pole that's to be replaced needn't be straightened, nor be given a second crossarm.
pub spec fn needs_doing(work: Work, line: Line, job: Job) -> Bool {
  work.board.status(job) == :open
    and not (job.fault == :leaning and work.board.status(job.pole()) == :open)
    and not (job.fault == :crossarm and comes_with_new_pole(work.board, work.cover, line, job))
}

// What a crew has to do at one pole.
pub fn faults_at(work: Work, index: Int, line: Line, at: Int) -> List<Fault> {
  claim every fault: Fault {
    result.count_of(fault) == Int(needs_doing(work, line, Job { line: index, at, fault }))
  }

  open = Fault.all.filter(fault => work.board.status(Job { line: index, at, fault }) == :open)
  open.filter(fault => match fault {
    :leaning => not open.has(:down)
    :crossarm =>
      not comes_with_new_pole(work.board, work.cover, line, Job { line: index, at, fault })
    else => true
  })
}

// Each job on the line that needs doing is listed once, and nothing else is.
pub spec fn lists_jobs(jobs: [Job], work: Work, index: Int, line: Line) -> Bool {
  every job: Job {
    jobs.count_of(job)
      == Int(job.line == index and 0 <= job.at < line.poles.size and needs_doing(work, line, job))
  }
}

// Whether the job is to load, and takes the material for this fault.
pub spec fn takes(job: Job, line: Line, cover: Cover, fault: Fault) -> Bool {
  not cover.covers(job)
    and (job.fault == fault or (fault == :crossarm and crossarm_for(job, line, cover) == :included))
}

pub spec fn count_with(jobs: [Job], line: Line, cover: Cover, fault: Fault) -> Int {
  jobs.count(job => takes(job, line, cover, fault))
}

// A line's outstanding jobs, in the order in which a crew would come to them.
pub fn jobs_on(work: Work, index: Int, line: Line) -> List<Job> {
  claim lists_jobs(result, work, index, line)
  claim every i in 1..result.size { result[i - 1].at <= result[i].at }

  var jobs = List<Job>()
  for at in 0..line.poles.size {
    // So appending keeps them in order.
    invariant every job in jobs { job.at < at }

    jobs.append(jobs_at(work, index, line, at))
  }

  jobs
}

fn jobs_at(work: Work, index: Int, line: Line, at: Int) -> List<Job> {
  claim every job in result { job.at == at }
  claim every job: Job {
    result.count_of(job) == Int(job.line == index and job.at == at and needs_doing(work, line, job))
  }

  faults_at(work, index, line, at).map(fault => Job { line: index, at, fault })
}

spec fn to_load_among(
  board: Board,
  cover: Cover,
  index: Int,
  line: Line,
  positions: Int,
  fault: Fault,
) -> Int {
  range_list(0, positions)
    .count(at => wants_materials(board, cover, line, Job { line: index, at, fault }))
}

// The materials to load for these jobs.
pub spec fn is_load_of_jobs(load: Load, jobs: [Job], line: Line, cover: Cover) -> Bool {
  load.poles == count_with(jobs, line, cover, :down)
    and load.crossarms == count_with(jobs, line, cover, :crossarm)
    and load.wire_meters == count_with(jobs, line, cover, :wire) * line.wire_per_span
}

// No wire runs on from the last pole, so none may be reported there.
pub proof fn a_lines_jobs_take_its_load(work: Work, lines: [Line], reports: [Report], index: Size) {
  require is_work_for(work, lines, reports) and index < lines.size
  require work.board.status(Job { line: index, at: lines[index].poles.size - 1, fault: :wire })
    != :open
  claim is_load_of_jobs(
    work.by_line[index],
    jobs_on(work, index, lines[index]),
    lines[index],
    work.cover,
  )

  // For each material, the board has open what the reports leave outstanding.
  line = lines[index]
  counts_agree(work.board, work.cover, reports, index, line)

  jobs = jobs_on(work, index, line)
  prove every job in jobs { job.at < line.poles.size }
  jobs_count_as_the_board_does(jobs, work, index, line, :down, line.poles.size)
  jobs_count_as_the_board_does(jobs, work, index, line, :crossarm, line.poles.size)
  jobs_count_as_the_board_does(jobs, work, index, line, :wire, line.poles.size)
}

proof fn jobs_count_as_the_board_does(
  jobs: [Job],
  work: Work,
  index: Int,
  line: Line,
  fault: Fault,
  count: Size,
) {
  require lists_jobs(jobs, work, index, line) and fault != :leaning and count <= line.poles.size
  claim jobs.count(job => job.at < count and takes(job, line, work.cover, fault))
    == to_load_among(work.board, work.cover, index, line, count, fault)

  prove every job in jobs { job.line == index and 0 <= job.at }

  if count > 0 {
    jobs_count_as_the_board_does(jobs, work, index, line, fault, count - 1)
    last = Job { line: index, at: count - 1, fault }
    one_more_pole(jobs, line, work.cover, last)
  }
}

// Only a place's own job, or its pole's, can take the material for it.
proof fn one_more_pole(jobs: [Job], line: Line, cover: Cover, last: Job) {
  require every job in jobs { job.line == last.line }

  spec is_with_pole = last.fault == :crossarm and takes(last.pole(), line, cover, :crossarm)
  claim jobs.count(job => job.at < last.at + 1 and takes(job, line, cover, last.fault))
    == jobs.count(job => job.at < last.at and takes(job, line, cover, last.fault))
      + (if cover.covers(last) { 0 } else { jobs.count_of(last) })
      + if is_with_pole { jobs.count_of(last.pole()) } else { 0 }

  if jobs.size > 0 { one_more_pole(jobs[..jobs.size - 1], line, cover, last) }
}
