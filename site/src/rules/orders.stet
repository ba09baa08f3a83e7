// The last stage. It writes up the outstanding work by line, for the screen and for export.
import csv
import fields
import ./clock { stamp_text }
import ./history { Event }
import ./lines { Line }
import ./pipeline { Storm }
import ./reports { Fault, Job, Report }
import ./wording { load_text, place_of, places_of }
import ./work { Load, jobs_on }

pub data Order { at: Int, place: Text, job: Text, load: Load, since: Int, senders: Text }
pub Order is fields.Fields

pub data Sheet { key name: Text, orders: List<Order>, load: Load, summary: Text }

pub fn sheets_for(storm: Storm, history: [Event]) -> List<Sheet> {
  standing = standing_reports(history)
  List.filled_by(storm.lines.size, index => {
    line = storm.lines[index]
    jobs = jobs_on(storm.work.board, index, line)
    load = storm.work.by_line[index]
    orders = jobs.map(job => order_for(job, standing[job], storm))
    Sheet { name: line.name, orders, load, summary: summary_of(line, jobs, load) }
  })
}

// Each job's reports of damage, since it was last repaired.
fn standing_reports(history: [Event]) -> Map<Job, List<Report>> {
  var standing = Map<Job, List<Report>>()
  for event in history {
    edit reports = standing.get_or_insert(event.report.job, [])
    if event.report.is_repair { reports.clear() } else { reports.push(event.report) }
  }

  standing
}

fn order_for(job: Job, reports: [Report], storm: Storm) -> Order {
  line = storm.lines[job.line]
  load = match job.fault {
    :down => Load { poles: 1 }
    :leaning => Load {}
    :crossarm => Load { crossarms: 1 }
    :wire => Load { wire_meters: line.wire_per_span }
  }

  senders = reports.group_by(report => storm.reading_of(report).message.sender()).keys().join(", ")
  Order {
    at: job.at,
    place: place_of(line, job),
    job: job.fault.job,
    load,
    since: reports[0].written,
    senders,
  }
}

// This is short enough to text to a crew. It has plain hyphens, since a dash would make a phone
// send it in more parts.
fn summary_of(line: Line, jobs: [Job], load: Load) -> Text {
  if jobs.is_empty() { return "{line.name}\nNo work outstanding" }
  var text = line.name
  for fault in Fault.all {
    alike = jobs.filter(job => job.fault == fault)
    if not alike.is_empty() {
      text.add("\n{fault.job}: {places_of(line, alike).replace("–", "-")}")
    }
  }

  "{text}\nLoad: {load_text(load)}"
}

pub fn caveat(open_queries: Int) -> Text? {
  if open_queries == 0 { return none }
  "{open_queries.with_noun("open query", "open queries")} may change this."
}

pub fn as_text(sheets: [Sheet], total: Load, open_queries: Int) -> Text {
  var parts = sheets.map(sheet => sheet.summary)
  parts.push("All lines: {load_text(total)}")
  if caveat(open_queries) is some(warning) { parts.push(warning) }
  parts.join("\n\n")
}

pub fn as_csv(sheets: [Sheet], total: Load, open_queries: Int) -> Text {
  var out = csv.Writer.for_people(',')
  out.write_row(["Line", "Pole", "Job", "Poles", "Crossarms", "Wire (m)", "Since", "Reported by"])
  for sheet in sheets {
    for order in sheet.orders {
      out.write_row(
        cells(
          sheet.name,
          order.place,
          order.job,
          order.load,
          stamp_text(order.since),
          order.senders,
        )
      )
    }

    out.write_row(cells(sheet.name, "", "Subtotal", sheet.load, "", ""))
  }

  out.write_row(cells("All lines", "", "Total", total, "", ""))
  if caveat(open_queries) is some(warning) { out.write_row([warning, "", "", "", "", "", "", ""]) }

  // Excel needs this mark to read the file as UTF-8.
  "\u{feff}{out.take_text()}"
}

fn cells(line: Str, place: Str, job: Str, load: Load, since: Str, senders: Str) -> List<Text> {
  [line, place, job, "{load.poles}", "{load.crossarms}", "{load.wire_meters}", since, senders]
}
