import ./clock { clock_text, date_of }

// This is 2027-01-08 at 10:00.
const now = 20_826 * minutes_a_day + 600

fn read(pasted: Str) -> List<Text> {
  read_paste(pasted, now).texts
    .map(sms => "{date_of(sms.arrived)} {clock_text(sms.arrived)}/{sms.sender}/{sms.text}")
}

test "the usual ways of stamping a text are read" {
  row = each(
    "2026-11-12 14:05 Mang Ben: p1 ok",
    "[11/12, 2:05\u{202f}PM] Mang Ben: p1 ok",
    "11/12/26, 14:05:59 - Mang Ben: p1 ok",
    "Nov 12 2:05 p.m. Mang Ben: p1 ok",
    "Nov 12 2026 1405 Mang Ben: p1 ok",
    "Nov 12 1405 Mang Ben: p1 ok",
    "12 November 2026 2:05pm | Mang Ben | p1 ok",
    "Nov. 12, 2026 1405H\tMang Ben\tp1 ok\r\n",
    "Nov 12 14:05 Mang Ben: p1\n  ok",
  )
  expect read(row) == ["2026-11-12 14:05/Mang Ben/p1 ok"]
}

test "a time with no date is in the last day, or follows on from a dated row" {
  expect read("Jan 2 06:00 A: x\n20:00 A: y\n09:00 A: z")
    == ["2027-01-02 06:00/A/x", "2027-01-02 20:00/A/y", "2027-01-03 09:00/A/z"]
  expect read("23:50 A: x\n12:10am A: y\n23:55 A: z")
    == ["2027-01-07 23:50/A/x", "2027-01-08 00:10/A/y", "2027-01-07 23:55/A/z"]
}

test "a row that can't be read is handed back" {
  row = each("bato p1 tumba", "Feb 30 10:00 Ben: x", "25:00 Ben: x", "10:00 Ben:", "10:00 p1 ok")
  expect read_paste("09:00 Ben: ok\n{row}", now).unread == [row]
}

test "a row is handed back if it's dated more than 15 minutes ahead" {
  expect read("Jan 8 10:15 Ben: x") == ["2027-01-08 10:15/Ben/x"]
  row = each("Jan 8 10:16 Ben: x", "8/1/27 09:00 Ben: x", "9999-12-31 23:00 Ben: x")
  expect read_paste(row, now).unread == [row]
}

test "stamping a row keeps all of its words" {
  expect read(stamped("Ben: 0930H p1 ok", now)) == ["2027-01-08 10:00/Ben/0930H p1 ok"]
  expect read(stamped("09:30 p1 ok", now)) == ["2027-01-08 10:00/Depot/09:30 p1 ok"]
}

test "a report is never a sender's name, and a crew's name may have a number" {
  before = each("bato 1 tumba", "P1 down, xarm", "naitayo na 12", "0930H sm 3-4 OK")
  row = "{before}{each(": ", " | ", "\t")}bato 2 tagilid"
  expect read_paste("09:00 {row}", now).unread == ["09:00 {row}"]
  expect read(stamped(row, now)) == ["2027-01-08 10:00/Depot/{row}"]
  name = each("Crew 2", "+63 917 555 0101", "Lean", "Bato 1")
  expect read("09:00 {name}: x") == ["2027-01-08 09:00/{name}/x"]
}

test "a stamp reads back as the time that it was written from" (minutes_ago: u16) {
  then = now - Int(minutes_ago)
  expect read_paste("{stamp_text(then)} Ben: x", now).texts.map(sms => sms.arrived) == [then]
}
