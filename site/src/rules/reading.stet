// Reads one rejoined message: its whole text, when it was written, and what it reports.
import unicode
import ./checks/asides { tag_asides }
import ./checks/counts { tag_counts }
import ./clock { day_of, is_time_unit, is_yesterday, read_stamp, stamp_text }
import ./days { tag_days }
import ./desk { Note }
import ./expand { Expansion, Finding, expand }
import ./lines { Line }
import ./messages { Message, Piece }
import ./replay { replay }
import ./reports { Job, Report }
import ./timing { Timing, Written, clues_in, time_words_of, when_written }
import ./tokens { Vocabulary }

// Why none of a message counts. A `split_word` may be a pole's number, and has the text with it
// made whole.
pub type Hold = set_aside | missing_piece(Int) | split_word(word: Text, glued: Text)

// Whether a text's time is sure enough to reopen a repair, or else why it isn't.
pub type Trust = trusted | inexact_time | strange_word

pub data Reading {
  key id: Int,
  message: Message,
  note: Note,
  // The text is the time that opens it, if one does, and then the body.
  time_text: Text,
  body: Text,
  written: Int,
  timing: Timing,
  expansion: Expansion,
  hold: Hold?,
}

pub fn Reading.text(self) -> Text { @time_text + @body }

pub fn Reading.time_words(self) -> Text { time_words_of(@time_text, @expansion.tokens) }

spec fn Reading.is_dated_as(self, given: Written) -> Bool {
  arrived = @message.arrived()
  @written == min(given.minute, arrived)
    and @timing == if given.is_exact and given.minute <= arrived { :exact } else { :latest }
}

pub fn Reading.written_text(self) -> Text {
  if @timing == :exact { stamp_text(@written) } else { "by {stamp_text(@written)}" }
}

// A strange word may be a misspelled day, so then it takes the clerk's word that the damage is new.
pub fn Reading.trust(self) -> Trust {
  if @timing != :exact { return :inexact_time }
  if @note.dating is some(answer) and answer.is_new_damage() { return :trusted }
  if @expansion.tokens.any(token => token.kind == :unknown) { :strange_word } else { :trusted }
}

pub fn Reading.is_trusted(self) -> Bool {
  // The claims about what's open go by this too, so a slip here would otherwise change both.
  claim if result { @timing == :exact }
  claim if @timing == :exact and not result {
    (any token in @expansion.tokens { token.kind == :unknown })
      and if @note.dating is some(answer) { not answer.is_new_damage() }
  }

  @trust() == :trusted
}

// Whether the text counts toward this repair, or this damage. A repair waits on a query of its
// time.
pub spec fn Reading.tells_of(self, job: Job, is_repair: Bool) -> Bool {
  @hold is none
    and @expansion.findings.has(Finding { job, is_repair })
    and not (is_repair and @timing is :queried(_))
}

pub spec fn Reading.report_of(self, job: Job, is_repair: Bool) -> Report {
  Report { job, is_repair, written: @written, is_trusted: @is_trusted(), message_id: @id }
}

pub spec fn Reading.makes(self, report: Report) -> Bool {
  @tells_of(report.job, report.is_repair) and report == @report_of(report.job, report.is_repair)
}

pub fn Reading.reports(self) -> List<Report> {
  claim every report: Report { result.has(report) == @makes(report) }

  if @hold is not none { return [] }
  is_trusted = @is_trusted()
  counted = @expansion.findings.filter(it => not it.is_repair or @timing is not :queried(_))
  counted.map(finding => Report {
    job: finding.job,
    is_repair: finding.is_repair,
    written: @written,
    is_trusted,
    message_id: @id,
  })
}

pub proof fn a_text_closes_and_reopens_nothing_while_its_time_is_queried(
  reading: Reading,
  others: [Report],
  all: [Report],
  job: Job,
) {
  require reading.timing is :queried(_)
  require all == others + reading.reports()
  claim if replay(others).status(job) == :open { replay(all).status(job) == :open }
  claim replay(all).status(job).is_repaired() == replay(others).status(job).is_repaired()
}

pub fn read_message(
  message: Message,
  note: Note,
  lines: [Line],
  vocabulary: Vocabulary,
) -> Reading {
  claim result.message == message and result.id == message.id()
  claim result.expansion.misses_no_unknown_pole(lines)
  claim result.expansion.keeps_to_its_ranges(lines)

  // It's held if it's set aside, or if it's uncorrected and lacks a part. The only other cause is a
  // word or a number at which two parts meet.
  claim (result.hold == :set_aside) == note.is_set_aside
  claim if not note.is_set_aside and note.wording is not none { result.hold is none }
  claim if not note.is_set_aside and note.wording is none {
    match message.first_missing() {
      some(number) => result.hold == :missing_piece(number)
      none =>
        result.hold is none or (message.pieces.size > 1 and result.hold is some(:split_word(_, _)))
    }
  }

  // What's read is the clerk's wording, or else all of its parts' words, in order.
  claim match note.wording {
    some(wording) => result.text() == wording
    none =>
      without_spaces(result.text()) == message.pieces.flat_map(piece => without_spaces(piece.words))
  }

  // The clerk's word on when it was written is used, for as long as its times read as they did.
  claim result.note == Note { ..note, dating: result.note.dating }
  claim result.note.dating
    == if note.dating?.time_words == result.time_words() { note.dating } else { none }
  claim if result.note.dating is some(dating) { result.is_dated_as(dating.written) }

  // Either way, its time and whether that's exact are those that `when_written` gives.
  claim when_written(arrived: message.arrived(), answer: result.note.dating?.written) returned (
    result.written,
    result.timing,
  )

  (joined, seam) = join(message.pieces, vocabulary)
  text: Str = note.wording else joined
  arrived = message.arrived()
  opening = read_stamp(text, day_of(arrived), allows_bare: not vocabulary.has_long_numbers)
  body = opening?.rest else text
  time_text = text.trim_suffix(body)
  words = tag_counts(vocabulary.tokens_of(body))
  tokens = tag_days(words, day_of(arrived), vocabulary, opening is not none)
  expansion = expand(body, tag_asides(tokens, vocabulary), lines)
  is_dated = note.dating?.time_words == time_words_of(time_text, expansion.tokens)
  dating = if is_dated { note.dating } else { none }
  clues = clues_in(opening, time_text, expansion)
  (written, timing) = when_written(clues, arrived, dating?.written)
  hold: Hold? = if note.is_set_aside {
    :set_aside
  } else if note.wording is not none {
    none
  } else if message.first_missing() is some(number) {
    :missing_piece(number)
  } else {
    seam
  }

  Reading {
    id: message.id(),
    message,
    note: Note { ..note, dating },
    time_text,
    body,
    written,
    timing,
    expansion,
    hold,
  }
}

// How these pieces of one text would read, with "…" for each that's missing.
pub fn joined_text(pieces: [Piece], vocabulary: Vocabulary) -> Text {
  gap = Piece { ..pieces[0], words: "…" }
  parts = List.filled_by(gap.total, at => pieces.first_where(it => it.number == at + 1) else gap)
  join(parts, vocabulary).0
}

spec fn without_spaces(text: [u8]) -> [u8] { text.filter(c => c != ' ') }

// A phone cuts wherever it runs out of room. A word that it cut is mended. It's queried if its
// halves are words too, as in "na palitan", and so is a number.
fn join(pieces: [Piece], vocabulary: Vocabulary) -> (Text, Hold?) {
  claim without_spaces(result.0) == pieces.flat_map(piece => without_spaces(piece.words))
  claim result.1 is none | some(:split_word(_, _))
  claim if pieces.size == 1 { result.1 is none }

  var spaced = "", glued = "", doubtful: Text? = none
  for piece in pieces {
    before = last_word(spaced)
    (after, _) = unicode.split_prefix_where(piece.words, unicode.is_word_char)
    whole = "{before}{after}"
    touches = not before.is_empty() and not after.is_empty()
    is_word = touches and (vocabulary.knows(whole) or is_yesterday(whole) or is_time_unit(whole))
    is_pole = touches and before.bytes.any(c => c.is_digit()) and vocabulary.is_listed(whole)
    is_doubtful = is_pole or (is_word and vocabulary.knows(before) and vocabulary.knows(after))
    gap = if spaced.is_empty() or (is_word and not is_doubtful) { "" } else { " " }
    if is_doubtful { doubtful = whole }
    spaced.add("{gap}{piece.words}")
    glued.add("{if is_doubtful { "" } else { gap }}{piece.words}")
  }

  (spaced, doubtful.map(word => Hold.split_word(word, glued)))
}

fn last_word(text: Str) -> Text {
  words = unicode.split_where(text, c => not unicode.is_word_char(c))
  if words.last() is some(last) and text.ends_with(last) { last } else { "" }
}
