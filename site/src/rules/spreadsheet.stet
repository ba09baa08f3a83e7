// The work orders as a CSV file.
import csv
import ./clock { stamp_text }
import ./orders { Sheet, WorkOrders, caveat, is_job_name }
import ./work { Load }

// Excel needs this mark to read the file as UTF-8.
const byte_order_mark = "\u{feff}"

pub fn as_csv(orders: WorkOrders, query_count: Int) -> Text {
  // The file reads back as these rows, whatever commas or quotes a name has.
  claim result.starts_with(byte_order_mark)
    and csv.is_written_table(result.bytes[3..], rows_of(orders, query_count), ',', true)

  rows = rows_of(orders, query_count)
  var out = csv.Writer.for_people(',')
  for at, row in rows {
    spec before = out.pending_text()
    out.write_row(row)
    proof csv.written_table_grows(out.pending_text(), before, rows, at, out)
  }

  "{byte_order_mark}{out.take_text()}"
}

spec fn shows(row: [Text], line: Str, place: Str, job: Str, load: Load) -> Bool {
  row.size == 9
    and row[0] == line
    and row[1] == place
    and row[2] == job
    and parsed_int(row[3]) == load.poles
    and parsed_int(row[4]) == load.crossarms
    and parsed_int(row[5]) == load.wire_meters
}

// What a clerk gets by adding up a column, over the rows that name a job.
spec fn column_sum(rows: [List<Text>], column: Int) -> Int {
  rows.sum(row => amount_in(row, column))
}

spec fn amount_in(row: [Text], column: Int) -> Int {
  if 2 < column < row.size and is_job_name(row[2]) { parsed_int(row[column]) else 0 } else { 0 }
}

spec fn adds_up_to(rows: [List<Text>], load: Load) -> Bool {
  column_sum(rows, 3) == load.poles
    and column_sum(rows, 4) == load.crossarms
    and column_sum(rows, 5) == load.wire_meters
}

fn rows_of(orders: WorkOrders, query_count: Int) -> List<List<Text>> {
  claim every row in result { row.size == 9 }
  claim adds_up_to(result, orders.total)

  // Below the headings are each line's rows, the total, and a warning if any query is open.
  spec body = orders.sheets.flat_map(sheet => rows_for(sheet))
  claim result.size == body.size + 2 + Int(query_count != 0)
  claim result[1..body.size + 1] == body
  claim shows(result[body.size + 1], "All lines", "", "Total", orders.total)

  var rows: List<List<Text>> = [
    ["Line", "Pole", "Job", "Poles", "Crossarms", "Wire (m)", "Since", "Reported by", "Truck"],
  ]
  spec headings = rows
  for at, sheet in orders.sheets {
    invariant rows == headings + orders.sheets[..at].flat_map(it => rows_for(it))
    invariant column_sum(rows, 3) == orders.sheets[..at].sum(it => it.load.poles)
    invariant column_sum(rows, 4) == orders.sheets[..at].sum(it => it.load.crossarms)
    invariant column_sum(rows, 5) == orders.sheets[..at].sum(it => it.load.wire_meters)

    rows.append(rows_for(sheet))
  }

  rows.push(cells("All lines", "", "Total", orders.total, "", "", ""))
  if caveat(query_count) is some(warning) { rows.push([warning, "", "", "", "", "", "", "", ""]) }
  rows
}

fn rows_for(sheet: Sheet) -> List<List<Text>> {
  claim result.size == sheet.orders.size + 1
  claim every i, it in sheet.orders { shows(result[i], sheet.name, it.place, it.job, it.load) }
  claim every i, it in sheet.orders { result[i][8] == it.truck }
  claim shows(result[sheet.orders.size], sheet.name, "", "Subtotal", sheet.load)
  claim adds_up_to(result, sheet.load)

  var rows = List<List<Text>>()
  for at, order in sheet.orders {
    invariant column_sum(rows, 3) == sheet.orders[..at].sum(it => it.load.poles)
    invariant column_sum(rows, 4) == sheet.orders[..at].sum(it => it.load.crossarms)
    invariant column_sum(rows, 5) == sheet.orders[..at].sum(it => it.load.wire_meters)

    since = stamp_text(order.since)
    rows.push(
      cells(sheet.name, order.place, order.job, order.load, since, order.senders, order.truck)
    )
  }

  rows.push(cells(sheet.name, "", "Subtotal", sheet.load, "", "", ""))
  rows
}

fn cells(
  line: Str,
  place: Str,
  job: Str,
  load: Load,
  since: Str,
  senders: Str,
  truck: Str,
) -> List<Text> {
  claim shows(result, line, place, job, load) and result[8] == truck

  [
    line,
    place,
    job,
    "{load.poles}",
    "{load.crossarms}",
    "{load.wire_meters}",
    since,
    senders,
    truck,
  ]
}
