// Reads what the clerk pastes. Each row has the time that a text arrived, its sender and its words:
//
//     Nov 12 14:05 Ben: 0930H bato p12-15 tumba
import json { Json }
import unicode
import ./clock { Stamp, clock_slack, day_of, minutes_a_day, read_stamp, stamp_text }
import ./tokens { plain_vocabulary }

// `paste` counts the times that the clerk had pasted before.
pub data Sms { arrived: Int, sender: Text, text: Text, paste: Int = 0 }
pub Sms is Json

// A row that was read. Unless it `has_date`, the day on which it arrived is only a guess.
pub data Row { arrived: Int, sender: Text, text: Text, has_date: Bool }

pub fn Row.sms(self, paste: Int) -> Sms {
  Sms { arrived: @arrived, sender: @sender, text: @text, paste }
}

// Rows that couldn't be read are handed back, so that none is lost.
pub data Pasted { texts: List<Row> = [], unread: List<Text> = [] }

pub fn read_paste(pasted: Str, now: Int) -> Pasted {
  // A text from the future would outrank every report until then.
  claim every row in result.texts { row.arrived <= now + clock_slack }
  claim result.texts.size + result.unread.size == rows_of(pasted, now).size

  var found = Pasted {}, above: Int? = none
  for row in rows_of(pasted, now) {
    if read_stamp(row, day_of(now), allows_bare: false) is some(stamp)
        and arrival_of(stamp, now, above) is some(arrived)
        and split_sender(stamp.rest) is some((sender, text)) {
      found.texts.push(Row { arrived, sender, text, has_date: stamp.day is not none })
      if above is not none or stamp.day is not none { above = arrived }
    } else {
      found.unread.push(row)
    }
  }

  found
}

// An indented row with no time of its own goes on from the row above.
fn rows_of(pasted: Str, now: Int) -> List<Text> {
  var rows = List<Text>()

  // Phones put these no-break spaces before "PM".
  plain = pasted.replace("\u{202f}", " ").replace("\u{a0}", " ").replace("\u{feff}", "")
  for row in plain.lines() {
    if row.is_blank() { continue }
    goes_on = row[0].is_space() and read_stamp(row, day_of(now), allows_bare: false) is none
    if goes_on and edit rows.last() is some(above) {
      above.add(" {row.trim()}")
    } else {
      rows.push(row.trim())
    }
  }

  rows
}

// A row with no date follows on from a dated one `above` it, give or take an hour. If there's no
// such row, or that would be in the future, it arrived in the last day. This is none for a date
// that's yet to come.
fn arrival_of(stamp: Stamp, now: Int, above: Int?) -> Int? {
  limit = now + clock_slack
  arrived = match (stamp.day, above) {
    (some(day), _) => day * minutes_a_day + stamp.of_day
    (none, some(earlier)) => latest_at(stamp.of_day, min(earlier + minutes_a_day - 60, limit))
    (none, none) => latest_at(stamp.of_day, limit)
  }

  if arrived <= limit { arrived } else { none }
}

// The last time up to `limit` at which the clock showed `of_day`.
pub fn latest_at(of_day: Int, limit: Int) -> Int {
  claim limit - minutes_a_day < result <= limit

  limit - (limit - of_day).floor_mod(minutes_a_day)
}

fn split_sender(row: Str) -> (Str, Str)? {
  (name, some(words)) =
    row.trim_start_chars(ascii_set(" \t,]|-")).cut_in(ascii_set(":\t|")) else return none

  // The colon in "09:30" doesn't end a sender's name.
  is_in_time = name.bytes.last() is some('0'..='9')
    and words.get(0) is some('0'..='9')
    and row.contains("{name}:")
  (sender, text) = (unicode.trim(name), unicode.trim(words))
  if is_in_time or sender.is_empty() or text.is_empty() or is_report(sender) { return none }
  (sender, text)
}

// In a row with no sender, what comes before a colon may be a pole and its state.
fn is_report(name: Str) -> Bool {
  kinds = plain_vocabulary.tokens_of(name).map(token => token.kind)
  kinds.any(kind => kind is :pole(_))
    and kinds.any(kind => kind is :word(meaning) and meaning.role is :damage | :repair)
}

// Makes a row readable, by saying that it arrived just now.
pub fn stamped(row: Str, now: Int) -> Text {
  sender = if split_sender(row) is none { "Depot: " } else { "" }
  "{stamp_text(now)} {sender}{row}"
}
