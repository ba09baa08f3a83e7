// Reads one rejoined message: its whole text, when it was written, and what it reports.
import unicode
import ./clock { clock_slack, day_of, minutes_a_day, read_stamp, stamp_text }
import ./desk { Note }
import ./expand { Expansion, expand }
import ./inbox { latest_at }
import ./lines { Line }
import ./rejoin { Message }
import ./reports { Report }
import ./tokens { Vocabulary }

// Why none of a message counts. A `split_number` has the text with that number made whole.
pub type Hold = set_aside | missing_piece(Int) | split_number(label: Text, glued: Text)

pub data Reading {
  key id: Int,
  message: Message,
  note: Note,
  // The text is the time that the crew wrote, if they did, and then the body.
  time_text: Text,
  body: Text,
  written: Int,
  is_timed: Bool,
  expansion: Expansion,
  hold: Hold?,
}

pub fn Reading.text(self) -> Text { @time_text + @body }

pub fn Reading.written_text(self) -> Text {
  if @is_timed { stamp_text(@written) } else { "by {stamp_text(@written)}" }
}

pub fn Reading.reports(self) -> List<Report> {
  if @hold is not none { return [] }
  @expansion.findings.map(finding => Report {
    job: finding.job,
    is_repair: finding.is_repair,
    written: @written,
    is_timed: @is_timed,
    message_id: @id,
  })
}

pub fn read_message(
  message: Message,
  note: Note,
  lines: [Line],
  vocabulary: Vocabulary,
) -> Reading {
  (joined, seam) = join(message, vocabulary)
  text: Str = note.wording else joined
  (written, is_timed, body) = when_written(text, message.arrived(), vocabulary)
  hold: Hold? = if note.is_set_aside {
    :set_aside
  } else if note.wording is not none {
    none
  } else if message.first_missing() is some(number) {
    :missing_piece(number)
  } else {
    seam
  }

  Reading {
    id: message.id(),
    message,
    note,
    time_text: text.trim_suffix(body),
    body,
    written,
    is_timed,
    expansion: expand(body, lines, vocabulary),
    hold,
  }
}

// A phone cuts wherever it runs out of room. A word that it cut is mended, and a number is queried.
fn join(message: Message, vocabulary: Vocabulary) -> (Text, Hold?) {
  var spaced = "", glued = "", cut_pole: Text? = none
  for piece in message.pieces {
    before = last_word(spaced)
    (after, _) = unicode.split_prefix_where(piece.words, unicode.is_word_char)
    whole = "{before}{after}"
    touches = not before.is_empty() and not after.is_empty()
    is_cut_word = touches
      and vocabulary.knows(whole)
      and not (vocabulary.knows(before) and vocabulary.knows(after))
    is_cut_pole = touches and before.bytes.any(c => c.is_digit()) and vocabulary.is_listed(whole)
    gap = if spaced.is_empty() or is_cut_word { "" } else { " " }
    if is_cut_pole { cut_pole = whole }
    spaced.add("{gap}{piece.words}")
    glued.add("{if is_cut_pole { "" } else { gap }}{piece.words}")
  }

  (spaced, cut_pole.map(label => Hold.split_number(label, glued)))
}

fn last_word(text: Str) -> Text {
  words = unicode.split_where(text, c => not unicode.is_word_char(c))
  if words.last() is some(last) and text.ends_with(last) { last } else { "" }
}

// Returns when the text was written, whether that's certain, and the text without its time.
fn when_written(text: Str, arrived: Int, vocabulary: Vocabulary) -> (Int, Bool, Text) {
  // A time that isn't certain is still the latest that it can be, which the replay relies on.
  claim result.0 <= arrived

  stamp = read_stamp(text, day_of(arrived), allows_bare: not vocabulary.has_long_numbers)
    else return (arrived, false, text)
  as_given = moment_of(stamp.day, stamp.of_day, arrived)

  // Either the crew's watch is fast, or the text is nearly a day old.
  if as_given > arrived { return (arrived, false, stamp.rest) }

  as_afternoon = moment_of(stamp.day, stamp.of_day + minutes_a_day / 2, arrived)
  if stamp.may_be_pm and as_given < as_afternoon <= arrived + clock_slack {
    return (min(as_afternoon, arrived), false, stamp.rest)
  }

  (as_given, true, stamp.rest)
}

fn moment_of(day: Int?, of_day: Int, arrived: Int) -> Int {
  day.map(it => it * minutes_a_day + of_day) else latest_at(of_day, arrived + clock_slack)
}
