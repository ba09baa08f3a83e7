// The last stage. It writes up the outstanding work by line, for the screen and for export.
import fields
import ./cover { Cover }
import ./history { Event }
import ./lines { Line }
import ./named_jobs { NamedJob, name_job }
import ./pipeline { Storm, an_open_job_is_on_a_listed_line }
import ./reports { Fault, Job, Report }
import ./trucks { Trip }
import ./wording { load_text, place_of, places_of }
import ./work { Load, crossarm_for, jobs_on }
import ./work_proofs { a_lines_jobs_take_its_load }
import ./work_spec { count_with, is_sum_of }

// `truck` is empty if the job is to load.
pub data Order {
  named: NamedJob,
  at: Int,
  place: Text,
  job: Text,
  load: Load,
  since: Int,
  senders: Text,
  truck: Text,
}

pub Order is fields.Fields

pub spec fn is_job_name(name: Text) -> Bool {
  any fault: Fault { name == fault.job }
}

pub type Sheet {
  pub readonly key name: Text,
  pub readonly orders: List<Order>,
  pub readonly load: Load,
  pub readonly summary: Text,
}
  claim is_sum_of(@load, @orders.map(order => order.load))
  claim every order in @orders { is_job_name(order.job) }

// All that's shown, downloaded or copied comes from one of these.
pub type WorkOrders { pub readonly sheets: List<Sheet>, pub readonly total: Load }
  claim is_sum_of(@total, @sheets.map(sheet => sheet.load))

spec fn is_order_for(order: Order, job: Job, line: Line, cover: Cover) -> Bool {
  order.at == job.at
    and order.named.line == line.name
    and order.named.is_at(line, job)
    and order.place == place_of(line, job)
    and order.job == job.fault.job
    and match cover.trip_for(job) {
      some(trip) => order.truck == trip.name() and order.load == Load {}
      none => order.truck.is_empty()
        and order.load.poles == Int(job.fault == :down)
        and order.load.crossarms == Int(
          job.fault == :crossarm
            or (job.fault == :down and line.has_crossarms and not cover.covers(job.crossarm()))
        )
        and order.load.wire_meters == if job.fault == :wire { Int(line.wire_per_span) } else { 0 }
    }
}

// A row for each of the line's jobs, and the load that was proved for that line.
spec fn is_sheet_for(sheet: Sheet, storm: Storm, index: Int) -> Bool {
  if not 0 <= index < storm.lines.size { return false }
  line = storm.lines[index]
  jobs = jobs_on(storm.work, index, line)
  sheet.name == line.name
    and sheet.load == storm.work.by_line[index]
    and sheet.summary == summary_of(line, jobs, storm.work.cover, sheet.load)
    and sheet.orders.size == jobs.size
    and every i, job in jobs { is_order_for(sheet.orders[i], job, line, storm.work.cover) }
}

pub fn work_orders(storm: Storm, history: [Event]) -> WorkOrders {
  claim result.total == storm.work.total
  claim result.sheets.size == storm.lines.size
  claim every index, sheet in result.sheets { is_sheet_for(sheet, storm, index) }

  standing = standing_reports(history)
  sheets = List.filled_by(storm.lines.size, index => sheet_for(storm, index, standing))
  prove sheets.map(sheet => sheet.load) == storm.work.by_line
  WorkOrders { sheets, total: storm.work.total }
}

fn sheet_for(storm: Storm, index: Size, standing: Map<Job, List<Report>>) -> Sheet {
  require index < storm.lines.size
  claim is_sheet_for(result, storm, index) and result.load == storm.work.by_line[index]

  line = storm.lines[index]
  jobs = jobs_on(storm.work, index, line)
  load = storm.work.by_line[index]
  orders = jobs.map(job => order_for(job, standing[job], storm))

  spec past_the_end = Job { line: index, at: line.poles.size - 1, fault: :wire }
  prove if storm.work.board.status(past_the_end) == :open { false } by {
    an_open_job_is_on_a_listed_line(storm, past_the_end)
  }

  proof a_lines_jobs_take_its_load(storm.work, storm.lines, storm.reports, index)
  prove every job in jobs { job.line == index }
  proof orders_add_up(orders, jobs, line, storm.work.cover)
  Sheet { name: line.name, orders, load, summary: summary_of(line, jobs, storm.work.cover, load) }
}

proof fn orders_add_up(orders: [Order], jobs: [Job], line: Line, cover: Cover) {
  require orders.size == jobs.size
    and every i, job in jobs { is_order_for(orders[i], job, line, cover) }
  claim orders.sum(order => order.load.poles) == count_with(jobs, line, cover, :down)
  claim orders.sum(order => order.load.crossarms) == count_with(jobs, line, cover, :crossarm)
  claim orders.sum(order => order.load.wire_meters)
    == count_with(jobs, line, cover, :wire) * line.wire_per_span

  if jobs.size > 0 {
    orders_add_up(orders[..jobs.size - 1], jobs[..jobs.size - 1], line, cover)
  }
}

// Each job's reports of damage, since it was last repaired.
fn standing_reports(history: [Event]) -> Map<Job, List<Report>> {
  var standing = Map<Job, List<Report>>()
  for event in history {
    edit reports = standing.get_or_insert(event.report.job, [])
    if event.report.is_repair { reports.clear() } else { reports.push(event.report) }
  }

  standing
}

fn order_for(job: Job, reports: [Report], storm: Storm) -> Order {
  require 0 <= job.line < storm.lines.size
  claim is_order_for(result, job, storm.lines[job.line], storm.work.cover)

  line = storm.lines[job.line]
  trip = storm.work.cover.trip_for(job)
  load = match job.fault {
    _ if trip is not none => Load {}
    :down => Load {
      poles: 1,
      crossarms: Int(crossarm_for(job, line, storm.work.cover) == :included),
    }
    :leaning => Load {}
    :crossarm => Load { crossarms: 1 }
    :wire => Load { wire_meters: line.wire_per_span }
  }

  senders = reports.group_by(report => storm.reading_of(report).message.sender()).keys().join(", ")
  Order {
    named: name_job(line, job),
    at: job.at,
    place: place_of(line, job),
    job: job.fault.job,
    load,
    since: reports[0].written,
    senders,
    truck: trip?.name() else "",
  }
}

spec fn row_on(fault: Fault, line: Line, jobs: [Job]) -> [u8] {
  alike = jobs.filter(job => job.fault == fault)
  if alike.is_empty() { "" } else { "\n{fault.job}: {places_of(line, alike).replace("–", "-")}" }
}

// A row for each kind of job. It has plain hyphens, since a dash would make a phone send it in more
// parts.
fn rows_on(line: Line, jobs: [Job]) -> Text {
  claim result == Fault.all.flat_map(fault => row_on(fault, line, jobs))

  var text = ""
  for fault in Fault.all {
    alike = jobs.filter(job => job.fault == fault)
    if not alike.is_empty() {
      text.add("\n{fault.job}: {places_of(line, alike).replace("–", "-")}")
    }
  }

  text
}

// The trucks that cover any of these jobs.
fn trips_for(jobs: [Job], cover: Cover) -> List<Trip> {
  claim every trip: Trip {
    result.count_of(trip) == Int(any job in jobs { cover.trip_for(job) == trip })
  }

  trips = Set.of(jobs.filter_map(job => cover.trip_for(job))).keys()
  prove every trip: Trip {
    trips.has(trip) == any job in jobs { cover.trip_for(job) == trip }
  }

  prove every trip: Trip { trips.count_of(trip) == Int(trips.has(trip)) }
  trips.sorted_by(trip => trip.number)
}

fn rows_on_truck(trip: Trip, line: Line, jobs: [Job], cover: Cover) -> Text {
  "\nOn {trip.name()}:{rows_on(line, jobs.filter(job => cover.trip_for(job) == trip))}"
}

// This is short enough to text to a crew.
fn summary_of(line: Line, jobs: [Job], cover: Cover, load: Load) -> Text {
  claim if jobs.is_empty() { result == "{line.name}\nNo work outstanding" }
  claim if not jobs.is_empty() {
    result
      == line.name
        + rows_on(line, jobs.filter(job => not cover.covers(job)))
        + "\nLoad: "
        + load_text(load)
        + trips_for(jobs, cover).flat_map(trip => rows_on_truck(trip, line, jobs, cover).bytes)
  }

  if jobs.is_empty() { return "{line.name}\nNo work outstanding" }
  to_load = jobs.filter(job => not cover.covers(job))
  var text = "{line.name}{rows_on(line, to_load)}\nLoad: {load_text(load)}"
  for trip in trips_for(jobs, cover) { text.add(rows_on_truck(trip, line, jobs, cover)) }
  text
}

pub fn caveat(query_count: Int) -> Text? {
  if query_count == 0 { return none }
  "{query_count.with_noun("open query", "open queries")} may change this."
}

pub fn as_text(orders: WorkOrders, query_count: Int) -> Text {
  spec warning = if caveat(query_count) is some(words) { "\n\n{words}" } else { "" }
  claim result
    == orders.sheets.flat_map(sheet => sheet.summary + "\n\n")
      + "All lines: {load_text(orders.total)}{warning}"

  var text = ""
  for sheet in orders.sheets { text.add("{sheet.summary}\n\n") }
  text.add("All lines: {load_text(orders.total)}")
  if caveat(query_count) is some(words) { text.add("\n\n{words}") }
  text
}
