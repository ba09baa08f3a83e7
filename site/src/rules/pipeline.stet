// The stages in order, from what the clerk has pasted to the work that's outstanding.
import ./cover { in_order_left, is_cover_for }
import ./crossarms { adds_crossarms_to, goes_up_with_pole, with_crossarms_up }
import ./desk { Desk, Note }
import ./expand { Finding }
import ./lines { Line }
import ./messages { Piece, key_if_joined, times_among }
import ./pole_list { read_pole_list }
import ./reading { Reading, joined_text, read_message }
import ./rejoin { is_pasted, may_be_one_text, rejoin }
import ./replay { has_closings_of }
import ./reports { Job, Report }
import ./tokens { Vocabulary }
import ./work { Work, work_for }
import ./work_spec { is_work_for }

pub type Storm {
  pub readonly lines: List<Line>,
  vocabulary: Vocabulary,
  notes: Map<Text, Note>,
  pub readonly readings: List<Reading>,
  // What the texts say. `reports` also has the crossarms that went up with their poles.
  told: List<Report>,
  pub readonly reports: List<Report>,
  pub readonly work: Work,
}
  // The work comes from every report of every text that counts, and from nothing else.
  claim are_reports_of(@told, @readings) and adds_crossarms_to(@reports, @told, @lines)
  claim is_work_for(@work, @lines, @reports)
  claim every reading in @readings { reading.expansion.misses_no_unknown_pole(@lines) }
  claim every reading in @readings { reading.expansion.keeps_to_its_ranges(@lines) }
  claim every i in 1..@readings.size { @readings[i - 1].id <= @readings[i].id }

spec fn are_reports_of(reports: [Report], readings: [Reading]) -> Bool {
  every report: Report {
    reports.has(report) == any reading in readings { reading.makes(report) }
  }
}

pub fn run(desk: Desk) -> Storm {
  claim result.lines == read_pole_list(desk.pole_list).lines
  claim has_closings_of(result.work.board, result.reports)
  claim is_cover_for(result.work.cover, in_order_left(desk.trucks, result.lines), result.work.board)

  // Each pasted piece is in exactly one text, which is read with the clerk's note on that text.
  claim every piece: Piece {
    times_among(result.readings.map(it => it.message), piece) == Int(is_pasted(piece, desk.inbox))
  }

  claim every reading in result.readings {
    may_be_one_text(reading.message.pieces + reading.message.repeats, desk.choices())
  }

  claim every reading in result.readings {
    note = desk.notes.get(reading.message.key()) else Note {}
    reading
      == read_message(reading.message, note, result.lines, Vocabulary(result.lines, desk.taught))
  }

  lines = copy read_pole_list(desk.pole_list).lines
  vocabulary = Vocabulary(lines, desk.taught)
  messages = rejoin(desk.inbox, desk.choices())
  readings = messages.map(
    message => read_message(message, desk.notes.get(message.key()) else Note {}, lines, vocabulary)
  )
  told = reports_of(readings)
  reports = with_crossarms_up(told, lines)
  work = work_for(lines, reports, desk.trucks)
  Storm { lines, vocabulary, notes: desk.notes, readings, told, reports, work }
}

fn reports_of(readings: [Reading]) -> List<Report> {
  claim are_reports_of(result, readings)

  var reports = List<Report>()
  for reading in readings { reports.append(reading.reports()) }

  reports
}

pub fn Storm.reading_of(self, report: Report) -> read Reading {
  claim if @reports.has(report) { result.id == report.message_id }

  @readings[@readings.partition_point(reading => reading.id < report.message_id)]
}

// A saved desk may have a correction from when these pieces were joined unasked.
pub fn Storm.text_if_joined(self, pieces: [Piece]) -> Text {
  @notes.get(key_if_joined(pieces))?.wording else joined_text(pieces, @vocabulary)
}

// The text tells of the job's repair, or of one that put this crossarm up with its pole.
spec fn Storm.is_repaired_by(self, job: Job, reading: Reading) -> Bool {
  reading.tells_of(job, true) or goes_up_with_pole(reading.report_of(job, true), @told, @lines)
}

// A job is open exactly if a text tells of the damage, and is known to be newer than each text that
// tells of its repair. It doesn't matter when they arrived, or what a held text says.
pub proof fn the_texts_decide_what_is_open(storm: Storm, job: Job) {
  claim (storm.work.board.status(job) == :open) == any damage in storm.readings {
    damage.tells_of(job, false) and every repair in storm.readings {
      if storm.is_repaired_by(job, repair) {
        damage.is_trusted() and repair.written < damage.written
      }
    }
  }

  prove every reading in storm.readings {
    storm.reports.has(reading.report_of(job, false)) or not reading.tells_of(job, false)
  }

  prove every reading in storm.readings {
    storm.reports.has(reading.report_of(job, true)) or not storm.is_repaired_by(job, reading)
  }

  prove every report in storm.reports {
    report.job != job or any reading in storm.readings {
      report == reading.report_of(job, report.is_repair)
        and if report.is_repair {
          storm.is_repaired_by(job, reading)
        } else {
          reading.tells_of(job, false)
        }
    }
  }
}

// A word that the page doesn't know may be a misspelled day, so it can't be what undoes a repair.
pub proof fn a_text_with_a_strange_word_reopens_no_repair_unasked(storm: Storm, job: Job) {
  require storm.work.board.status(job) == :open
  require any repair in storm.readings { storm.is_repaired_by(job, repair) }
  claim any damage in storm.readings {
    damage.tells_of(job, false)
      and (every repair in storm.readings {
        if storm.is_repaired_by(job, repair) { repair.written < damage.written }
      })
      and every token in damage.expansion.tokens {
        token.kind != :unknown or (damage.note.dating is some(answer) and answer.is_new_damage())
      }
  }

  the_texts_decide_what_is_open(storm, job)
}

// So no job falls outside the lists that the load and the orders are worked out from.
pub proof fn an_open_job_is_on_a_listed_line(storm: Storm, job: Job) {
  require storm.work.board.status(job) == :open
  claim 0 <= job.line < storm.lines.size
    and 0 <= job.at
    and job.last_pole() < storm.lines[job.line].poles.size
}

pub proof fn nothing_is_ordered_for_a_text_that_is_set_aside(desk: Desk, job: Job) {
  require run(desk).work.board.status(job) == :open
  claim any reading in run(desk).readings {
    reading.expansion.findings.has(Finding { job, is_repair: false })
      and desk.notes.get(reading.message.key())?.is_set_aside != true
  }

  the_texts_decide_what_is_open(run(desk), job)
}
