// Reads what the clerk pastes. Each row has the time that a text arrived, its sender and its words:
//
//     Nov 12 14:05 Ben: 0930H bato p12-15 tumba
import json { Json }
import unicode
import ./clock { day_of, minutes_a_day, read_stamp, stamp_text }

// `paste` counts the times that the clerk had pasted before.
pub data Sms { arrived: Int, sender: Text, text: Text, paste: Int = 0 }
pub Sms is Json

// Rows that couldn't be read are handed back, so that none is lost.
pub data Pasted { texts: List<Sms> = [], unread: List<Text> = [] }

pub fn read_paste(pasted: Str, now: Int) -> Pasted {
  var found = Pasted {}
  for row in rows_of(pasted, now) {
    match read_row(row, now, found.texts.last()?.arrived) {
      some(sms) => found.texts.push(sms)
      none => found.unread.push(row)
    }
  }

  found
}

// An indented row with no time of its own goes on from the row above.
fn rows_of(pasted: Str, now: Int) -> List<Text> {
  var rows = List<Text>()

  // Phones put these no-break spaces before "PM".
  plain = pasted.replace("\u{202f}", " ").replace("\u{a0}", " ").replace("\u{feff}", "")
  for row in plain.lines() {
    if row.is_blank() { continue }
    goes_on = row[0].is_space() and read_stamp(row, day_of(now), allows_bare: false) is none
    if goes_on and edit rows.last() is some(above) {
      above.add(" {row.trim()}")
    } else {
      rows.push(row.trim())
    }
  }

  rows
}

fn read_row(row: Str, now: Int, previous: Int?) -> Sms? {
  stamp = try read_stamp(row, day_of(now), allows_bare: false)
  (sender, text) = try split_sender(stamp.rest)
  arrived = match (stamp.day, previous) {
    (some(day), _) => day * minutes_a_day + stamp.of_day
    // An inbox may list either its oldest or its newest first, so go by whichever day is nearer.
    (none, some(above)) => latest_at(stamp.of_day, above + minutes_a_day / 2)
    (none, none) => latest_at(stamp.of_day, now)
  }

  Sms { arrived, sender, text }
}

// The last time up to `limit` at which the clock showed `of_day`.
pub fn latest_at(of_day: Int, limit: Int) -> Int {
  claim limit - minutes_a_day < result <= limit

  limit - (limit - of_day).floor_mod(minutes_a_day)
}

fn split_sender(row: Str) -> (Str, Str)? {
  (name, some(words)) =
    row.trim_start_chars(ascii_set(" \t,]|-")).cut_in(ascii_set(":\t|")) else return none

  // The colon in "09:30" doesn't end a sender's name.
  is_in_time = name.bytes.last() is some('0'..='9')
    and words.get(0) is some('0'..='9')
    and row.contains("{name}:")
  (sender, text) = (unicode.trim(name), unicode.trim(words))
  if is_in_time or sender.is_empty() or text.is_empty() { none } else { (sender, text) }
}

// Makes a row readable, by saying that it arrived just now.
pub fn stamped(row: Str, now: Int) -> Text {
  sender = if split_sender(row) is none { "Depot: " } else { "" }
  "{stamp_text(now)} {sender}{row}"
}
