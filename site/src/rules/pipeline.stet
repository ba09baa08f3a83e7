// The stages in order, from what the clerk has pasted to the work that's outstanding.
import ./desk { Desk, Note }
import ./lines { Line }
import ./pole_list { read_pole_list }
import ./reading { Reading, read_message }
import ./rejoin { rejoin }
import ./reports { Report }
import ./tokens { Vocabulary }
import ./work { Work, work_for }

pub data Storm { lines: List<Line>, readings: List<Reading>, reports: List<Report>, work: Work }

pub fn run(desk: Desk) -> Storm {
  lines = copy read_pole_list(desk.pole_list).lines
  vocabulary = Vocabulary(lines, desk.taught)
  messages = rejoin(desk.inbox, desk.links)
  readings = messages.map(
    message => read_message(message, desk.notes.get(message.key()) else Note {}, lines, vocabulary)
  )
  reports = readings.flat_map(reading => reading.reports())
  work = work_for(lines, reports)
  Storm { lines, readings, reports, work }
}

// The readings are in the order of their ids.
pub fn Storm.reading_of(self, report: Report) -> read Reading {
  @readings[@readings.partition_point(reading => reading.id < report.message_id)]
}
