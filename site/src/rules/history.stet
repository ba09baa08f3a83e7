// Tells the replay one report at a time, so that the clerk can see why a job stands as it does.
import ./pipeline { Storm }
import ./replay { Status, in_written_order }
import ./reports { Report }

pub table Effect | label: Str {
  opened         | "new damage"
  repeated       | "already reported"
  outdated       | "old news, already repaired"
  reopened       | "damaged again"
  doubted        | "no sure time, so the repair stands"
  closed         | "repaired"
  confirmed      | "nothing was open"
}

pub data Event { report: Report, effect: Effect }

pub fn history_of(storm: Storm) -> List<Event> {
  // Texts that arrive in the same minute go by their order in the inbox.
  arrivals = Map.of(storm.readings, it => (it.id, (it.message.arrived(), it.id)))
  repairs = storm.reports.filter(report => report.is_repair).group_by(report => report.job)
  var statuses = Map.of(storm.reports, report => (report.job, Status.unreported))
  var events = List<Event>()
  for report in in_written_order(storm.reports) {
    was_overtaken = repairs.get(report.job) is some(fixes)
      and fixes.any(
        fix => report.written <= fix.written
          and arrivals[fix.message_id] < arrivals[report.message_id]
      )
    events.push(Event { report, effect: effect_of(report, statuses[report.job], was_overtaken) })
    statuses[report.job] = statuses[report.job].after(report)
  }

  events
}

fn effect_of(report: Report, before: Status, was_overtaken: Bool) -> Effect {
  match (before, before.after(report)) {
    (:open, :repaired) => :closed
    (_, :repaired) => :confirmed
    _ if was_overtaken => :outdated
    (_, :doubted) => :doubted
    (:open, _) => :repeated
    (:unreported, _) => :opened
    else => :reopened
  }
}

// The untrusted reports of damage after a repair, unless a later report has made them moot.
pub fn open_doubts(storm: Storm, history: [Event]) -> List<Report> {
  var doubts = List<Report>()
  for event in history {
    if storm.work.board.status(event.report.job) != :doubted { continue }
    if event.report.is_repair { doubts.retain(doubt => doubt.job != event.report.job) }
    if event.effect == :doubted { doubts.push(event.report) }
  }

  doubts
}
