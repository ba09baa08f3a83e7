// Three rules that follow from work.stet's claims, each with its lemmas after it.
import ./cover {
  Cover, alike_boards_give_the_same_fates, in_order_left, same_items_have_the_same_crossarms,
}
import ./crossarms { is_on_line_with_crossarms, with_crossarms_up }
import ./lines { Line }
import ./replay { Board, replay }
import ./reports { Fault, Job, Report, is_closed_at, is_outstanding }
import ./trucks { Truck }
import ./work { Work, jobs_on, wants_materials, work_for }
import ./work_spec {
  crossarms_lacking, is_board_for, is_load_of_jobs, is_work_for, lacks_crossarm, lists_jobs, takes,
  unmet,
}

pub proof fn a_second_report_orders_nothing(
  lines: [Line],
  reports: [Report],
  trucks: [Truck],
  again: Report,
  all: [Report],
) {
  require all == reports + [again]
  require not again.is_repair
    and replay(with_crossarms_up(reports, lines)).status(again.job) == :open

  // It's from a text of its own, so it doesn't take back what another said of a crossarm.
  require not is_on_line_with_crossarms(again.job, lines)
    or every it in reports { it.message_id != again.message_id }

  // A report from before a repair may be of an earlier fall, on which a truck's pole was used.
  require trucks.is_empty() or every repair in with_crossarms_up(reports, lines) {
    if repair.job == again.job and repair.is_repair { repair.written < again.written }
  }

  claim work_for(lines, with_crossarms_up(all, lines), trucks).total
    == work_for(lines, with_crossarms_up(reports, lines), trucks).total

  (more, fewer) = (with_crossarms_up(all, lines), with_crossarms_up(reports, lines))
  (one, other) = (work_for(lines, more, trucks), work_for(lines, fewer, trucks))
  cargo = in_order_left(trucks, lines)

  // An earlier fall may show that a crossarm went up. The pole is down again, so it needs one
  // anyway.
  may_add_repair =
    trucks.is_empty() and again.job.fault == :down and is_on_line_with_crossarms(again.job, lines)
  prove every report: Report {
    more.has(report) == (fewer.has(report) or report == again)
      or (may_add_repair and report.job == again.job.crossarm())
  }

  prove every job: Job {
    is_outstanding(more, job) == is_outstanding(fewer, job)
      or (may_add_repair and job == again.job.crossarm())
  }

  prove one.cover.tracked == other.cover.tracked by {
    if not trucks.is_empty() {
      later_damage_closes_nothing(fewer, again, more)
      alike_boards_give_the_same_fates(
        cargo, one.cover, one.board, other.cover, other.board, cargo.size,
      )
    }
  }

  prove every job: Job { one.cover.covers(job) == other.cover.covers(job) }
  proof same_items_have_the_same_crossarms(one.cover, other.cover)
  prove every index, line in lines {
    every at: Int {
      place = Job { line: index, at, fault: :crossarm }
      lacks_crossarm(more, one.cover, line, place)
        == lacks_crossarm(fewer, other.cover, line, place)
    }
  }

  prove every index, line in lines {
    crossarms_lacking(more, one.cover, index, line)
      == crossarms_lacking(fewer, other.cover, index, line)
  }

  prove every index in 0..lines.size { one.by_line[index] == other.by_line[index] }
  prove one.by_line == other.by_line
}

proof fn later_damage_closes_nothing(reports: [Report], again: Report, all: [Report]) {
  require every report: Report { all.has(report) == (reports.has(report) or report == again) }
  require not again.is_repair and every repair in reports {
    if repair.job == again.job and repair.is_repair { repair.written < again.written }
  }

  claim every job: Job {
    every minute: Int {
      is_closed_at(all, job, minute) == is_closed_at(reports, job, minute)
    }
  }
}

// It's enough that the same things were said, with the same times. Which text said them, how often
// and in what order makes no difference.
pub proof fn the_order_of_texts_changes_no_fate(
  lines: [Line],
  these: [Report],
  those: [Report],
  trucks: [Truck],
) {
  require says_all_of(these, those) and says_all_of(those, these)
  claim work_for(lines, these, trucks).cover.tracked == work_for(lines, those, trucks).cover.tracked

  (one, other) = (work_for(lines, these, trucks), work_for(lines, those, trucks))
  cargo = in_order_left(trucks, lines)
  prove every job: Job {
    every minute: Int {
      is_closed_at(these, job, minute) == is_closed_at(those, job, minute)
    }
  }

  alike_boards_give_the_same_fates(
    cargo, one.cover, one.board, other.cover, other.board, cargo.size,
  )
}

spec fn says_all_of(these: [Report], those: [Report]) -> Bool {
  every report in those {
    any same in these { same == Report { ..report, message_id: same.message_id } }
  }
}

// No wire runs on from the last pole, so none may be reported there.
pub proof fn a_lines_jobs_take_its_load(work: Work, lines: [Line], reports: [Report], index: Size) {
  require is_work_for(work, lines, reports) and index < lines.size
  require work.board.status(Job { line: index, at: lines[index].poles.size - 1, fault: :wire })
    != :open
  claim is_load_of_jobs(
    work.by_line[index],
    jobs_on(work, index, lines[index]),
    lines[index],
    work.cover,
  )

  // For each material, the board has open what the reports leave outstanding.
  line = lines[index]
  counts_agree(work.board, work.cover, reports, index, line)

  jobs = jobs_on(work, index, line)
  prove every job in jobs { job.at < line.poles.size }
  jobs_count_as_the_board_does(jobs, work, index, line, :down, line.poles.size)
  jobs_count_as_the_board_does(jobs, work, index, line, :crossarm, line.poles.size)
  jobs_count_as_the_board_does(jobs, work, index, line, :wire, line.poles.size)
}

// What `count_to_load` counts on the board.
pub spec fn to_load_among(
  board: Board,
  cover: Cover,
  index: Int,
  line: Line,
  positions: Int,
  fault: Fault,
) -> Int {
  range_list(0, positions)
    .count(at => wants_materials(board, cover, line, Job { line: index, at, fault }))
}

pub proof fn counts_agree(board: Board, cover: Cover, reports: [Report], index: Int, line: Line) {
  require is_board_for(board, reports)
  claim to_load_among(board, cover, index, line, line.poles.size, :down)
    == unmet(reports, cover, index, line.poles.size, :down)
  claim to_load_among(board, cover, index, line, line.poles.size, :crossarm)
    == crossarms_lacking(reports, cover, index, line)
  claim to_load_among(board, cover, index, line, line.poles.size - 1, :wire)
    == unmet(reports, cover, index, line.poles.size - 1, :wire)
}

proof fn jobs_count_as_the_board_does(
  jobs: [Job],
  work: Work,
  index: Int,
  line: Line,
  fault: Fault,
  count: Size,
) {
  require lists_jobs(jobs, work, index, line) and fault != :leaning and count <= line.poles.size
  claim jobs.count(job => job.at < count and takes(job, line, work.cover, fault))
    == to_load_among(work.board, work.cover, index, line, count, fault)

  prove every job in jobs { job.line == index and 0 <= job.at }

  if count > 0 {
    jobs_count_as_the_board_does(jobs, work, index, line, fault, count - 1)
    last = Job { line: index, at: count - 1, fault }
    one_more_pole(jobs, line, work.cover, last)
  }
}

// Only a place's own job, or its pole's, can take the material for it.
proof fn one_more_pole(jobs: [Job], line: Line, cover: Cover, last: Job) {
  require every job in jobs { job.line == last.line }

  spec is_with_pole = last.fault == :crossarm and takes(last.pole(), line, cover, :crossarm)
  claim jobs.count(job => job.at < last.at + 1 and takes(job, line, cover, last.fault))
    == jobs.count(job => job.at < last.at and takes(job, line, cover, last.fault))
      + (if cover.covers(last) { 0 } else { jobs.count_of(last) })
      + if is_with_pole { jobs.count_of(last.pole()) } else { 0 }

  if jobs.size > 0 { one_more_pole(jobs[..jobs.size - 1], line, cover, last) }
}
