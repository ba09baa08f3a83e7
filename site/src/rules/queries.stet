// Turns what the page couldn't be sure of into questions, each with the answers that are likely.
import ./checks/counts { surely_names_feeder }
import ./clauses { Clause }
import ./clock { stamp_text }
import ./desk { Decision }
import ./history { Event, open_doubts }
import ./issues { Issue }
import ./lines { Line }
import ./locate { has_unknown_end, is_unknown_end, names_unknown_end }
import ./messages { Message, Piece }
import ./offered_joins { joins_for }
import ./pipeline { Storm }
import ./pole_numbers { pole_label }
import ./reading { Hold, Reading }
import ./rejoin { Link }
import ./reports { Job, Report }
import ./slips { likely_poles }
import ./terms { Place }
import ./timing { Dating, Written }
import ./tokens { Taught, Token, has_pole }
import ./wording { place_of, places_of }
import ./words { Extent }

const when_title = "When was this written?"

pub data Answer { label: Text, decisions: List<Decision> }

pub data Question {
  // A dismissed query is saved by its title, in `Note.settled`. So if a title is reworded, the
  // query comes back on every desk that had dismissed it. The `detail` is safe to reword.
  title: Text,
  detail: Text,
  // The part of the message's body to point at.
  about: Extent? = none,
  answers: List<Answer> = [],
  // The words that need explaining, and the repairs that are in doubt.
  words: List<Text> = [],
  jobs: List<Job> = [],
}

pub data Query { key id: Text, reading: Reading, question: Question }

// Whether the clerk has a query with this title on the text, or has dismissed it.
spec fn is_asked(queries: [Query], reading: Reading, title: [u8]) -> Bool {
  (any settled in reading.note.settled { settled == title })
    or any query in queries { query.reading == reading and query.question.title == title }
}

// A held text is asked about, unless it was set aside. So are another's issues and doubtful time.
spec fn asks_all(queries: [Query], reading: Reading, lines: [Line]) -> Bool {
  match reading.hold {
    some(:set_aside) => true
    some(:missing_piece(number)) => is_asked(queries, reading, missing_title(reading, number))
    some(:split_word(word, _)) => is_asked(queries, reading, cut_title(word))
    none => (reading.timing is not :queried(_) or is_asked(queries, reading, when_title))
      and every issue in reading.expansion.issues {
        is_asked(queries, reading, ask_about(reading, issue, lines).title)
      }
  }
}

spec fn names_unknown_poles(queries: [Query], reading: Reading, lines: [Line]) -> Bool {
  reading.hold is not none or every issue in reading.expansion.issues {
    if issue is :unknown_pole(_, label, line) {
      is_asked(queries, reading, unknown_title(label, line, lines))
    }
  }
}

pub fn queries_for(storm: Storm, history: [Event]) -> List<Query> {
  claim every reading in storm.readings { asks_all(result, reading, storm.lines) }
  claim every reading in storm.readings { names_unknown_poles(result, reading, storm.lines) }

  doubts = open_doubts(storm, history).group_by(report => report.message_id)
  strays = strays_in(storm)
  var queries = List<Query>()
  for at, reading in storm.readings {
    invariant every seen in storm.readings[..at] { asks_all(queries, seen, storm.lines) }
    invariant every seen in storm.readings[..at] { names_unknown_poles(queries, seen, storm.lines) }

    var questions = match reading.hold {
      some(hold) => ask_about_hold(reading, hold, strays, storm)
      none => questions_about(reading, storm.lines)
    }

    if doubts.get(reading.id) is some(reports) {
      add_doubts(edit questions, reading, reports, storm.lines)
    }

    queries.append(unsettled(reading, questions))
  }

  queries
}

// The texts that lack a part. One that the clerk has used as it is can still be given its ending.
fn strays_in(storm: Storm) -> List<Message> {
  storm.readings
    .filter(it => it.message.first_missing() is not none and not it.note.is_set_aside)
    .map(it => it.message)
}

spec fn has_title(questions: [Question], title: [u8]) -> Bool {
  any question in questions { question.title == title }
}

fn add_doubts(edit questions: List<Question>, reading: Reading, reports: [Report], lines: [Line]) {
  claim every question in old questions { has_title(questions, question.title) }

  unanswered = reports.filter(it => not reading.note.settled.has(old_news_key(it.job, lines)))
  if unanswered.is_empty() { return }

  // Whether it's news waits on when it was written, which usually settles it.
  if not reading.note.settled.has(when_title)
      and edit questions.first_where(it => it.title == when_title) is some(question) {
    question.jobs = unanswered.map(report => report.job)
  } else {
    questions.push(ask_if_new(reading, unanswered, lines))
  }
}

// Questions that have the same title are asked once.
fn unsettled(reading: Reading, questions: [Question]) -> List<Query> {
  claim every question in questions { is_asked(result, reading, question.title) }

  var queries = List<Query>()
  for title, alike in questions.group_by(question => question.title) {
    if reading.note.settled.has(title) { continue }
    queries.push(Query { id: "{reading.message.key()} {title}", reading, question: alike[0] })
  }

  queries
}

fn missing_title(reading: Reading, number: Int) -> Text {
  "Where is part {number} of {reading.message.pieces[0].total}?"
}

fn cut_title(word: Str) -> Text {
  if pole_label(word) is none { "Was “{word}” cut in two?" } else { "Was pole {word} cut in two?" }
}

fn ask_about_hold(reading: Reading, hold: Hold, strays: [Message], storm: Storm) -> List<Question> {
  as_it_is: List<Decision> = [:reword(reading.text())]
  match hold {
    :set_aside => []
    :missing_piece(number) => {
      joins = joins_for(reading.message, strays).map(it => offer_join(reading.message, it, storm))
      [
        Question {
          title: missing_title(reading, number),
          detail: "None of this text counts until it's whole.",
          answers: joins
            + [Answer { label: "Use what has arrived", decisions: as_it_is }]
            + keep_mark(reading.message),
        },
      ]
    }
    :split_word(word, glued) => [
      Question {
        title: cut_title(word),
        detail: "The parts meet there. None of this text counts yet.",
        answers: [
          Answer { label: "Yes, it's {word}", decisions: [:reword(glued)] },
          Answer { label: "No, they're apart", decisions: as_it_is },
        ],
      },
    ]
  }
}

// The label says when the other parts came, since two of them may have the same words.
fn offer_join(message: Message, pieces: [Piece], storm: Storm) -> Answer {
  own = message.with_repeats()
  arrivals = Set.of(pieces.filter(it => not own.has(it)).map(it => stamp_text(it.sms.arrived)))
  Answer {
    label: "Join with {arrivals.keys().join(" and ")}: “{storm.text_if_joined(pieces)}”",
    decisions: pieces
      .filter(piece => piece.id != message.id())
      .map(piece => Decision.link(Link { one: message.id(), other: piece.id })),
  }
}

// The "1/7" of a lone part may not be a mark at all.
fn keep_mark(message: Message) -> List<Answer> {
  [piece] = message.pieces else return []
  figures = "{piece.number}/{piece.total}"
  if not piece.sms.text.contains(figures) { return [] }
  label = "It's whole, and “{figures}” is a date or poles"
  [Answer { label, decisions: [:reword(piece.sms.text)] }]
}

pub fn questions_about(reading: Reading, lines: [Line]) -> List<Question> {
  claim every issue in reading.expansion.issues { result.has(ask_about(reading, issue, lines)) }
  claim if reading.timing is :queried(_) { has_title(result, when_title) }
  claim every issue in reading.expansion.issues {
    if issue is :unknown_pole(_, label, line) {
      has_title(result, unknown_title(label, line, lines))
    }
  }

  var questions = reading.expansion.issues.map(issue => ask_about(reading, issue, lines))
  if reading.timing is :queried(choices) { questions.insert(0, ask_when(reading, choices)) }
  questions
}

// In a sentence that was counted, the query names the unknown pole. For a range that has two
// unknown ends, it names one of them.
pub proof fn an_unknown_pole_is_queried(
  storm: Storm,
  history: [Event],
  reading: Reading,
  clause: Clause,
  place: Place,
) {
  require storm.readings.has(reading) and reading.hold is none
  require reading.expansion.clauses.has(clause) and clause.places.has(place)
  require has_unknown_end(place, storm.lines)
  claim if queries_for(storm, history) returns queries {
    any label in [place.from.label, place.to.label] {
      is_unknown_end(label, place, storm.lines)
        and is_asked(queries, reading, unknown_title(label, place.line, storm.lines))
    }
  }
}

// This starts from a text's words, and so covers the sentences that weren't counted too.
pub proof fn a_pole_that_no_line_has_never_passes_unasked(
  storm: Storm,
  history: [Event],
  reading: Reading,
  label: Text,
) {
  require storm.readings.has(reading)
    and reading.hold != :set_aside
    and reading.note.settled.is_empty()
  require has_pole(reading.expansion.tokens, label)
  require every line in storm.lines { not line.poles.has(label) }
  claim if queries_for(storm, history) returns queries {
    any query in queries { query.reading == reading }
  }
}

fn ask_when(reading: Reading, choices: [Written]) -> Question {
  times = choices.map(it => Answer {
    label: "{if it.is_exact { "" } else { "By " }}{stamp_text(it.minute)}",
    decisions: [give_time(reading, it)],
  })

  untimed = Written { minute: reading.message.arrived(), is_exact: false }
  Question {
    title: when_title,
    detail: "Until that's known, it can open a new job, but closes and reopens nothing.",
    answers: times + [Answer { label: "No time given", decisions: [give_time(reading, untimed)] }],
  }
}

fn give_time(reading: Reading, written: Written) -> Decision {
  :date(Dating.time_only(reading.time_words(), written))
}

spec fn unknown_title(label: Text, line: Int?, lines: [Line]) -> [u8] {
  if line is some(named) and 0 <= named < lines.size {
    return "{lines[named].name} has no pole {label}"
  }

  "No line has a pole {label}"
}

fn ask_about(reading: Reading, issue: Issue, lines: [Line]) -> Question {
  claim if issue is :unknown_pole(_, label, line) {
    result.title == unknown_title(label, line, lines)
  }

  match issue {
    :unclear(sentence, muddle) => Question {
      title: "What does “{sentence.of(reading.body)}” report?",
      detail: "{muddle.reason} It isn't counted.",
      about: sentence,
    }
    :unknown_words(words, is_held) => ask_about_words(words, is_held)
    :unknown_pole(number, label, line) => ask_about_pole(reading, number, label, line, lines)
    :maybe_quantity(number) => ask_if_quantity(reading, number)
    :which_ones(sentence) => Question {
      title: "Which ones are meant in “{sentence.of(reading.body)}”?",
      detail: "Its quantity is too small for all of its poles or spans, so it isn't counted yet. "
        + "Check with the crew, and correct it.",
      about: sentence,
    }
    :which_line(place, candidates) =>
      ask_which_line(reading, place, candidates.map(i => lines[i].name))
    :which_part(clause) => ask_which_part(reading, clause)
    :which_span(job, is_repair) => ask_which_span(reading, lines[job.line], job, is_repair)
  }
}

// An answer that rewrites a part of the text.
fn rewrite(label: Str, reading: Reading, part: Extent, replacement: Str) -> Answer {
  Answer {
    label,
    decisions: [:reword(reading.time_text + part.replaced(reading.body, replacement))],
  }
}

fn ask_about_words(words: [Text], is_held: Bool) -> Question {
  decisions = words.map(word => Decision.teach(Taught { word, meaning: :filler }))
  Question {
    title: "What's meant by {words.map(word => "“{word}”").join(", ")}?",
    detail: if is_held {
      "That sentence isn't counted yet."
    } else {
      "The rest of that sentence was read."
    },
    answers: [
      Answer {
        label: if words.size == 1 { "Always ignore it" } else { "Always ignore them" },
        decisions,
      },
    ],
    words,
  }
}

fn ask_about_pole(
  reading: Reading,
  number: Extent,
  label: Str,
  line: Int?,
  lines: [Line],
) -> Question {
  poles = line.map(named => lines[named].poles) else lines.flat_map(it => it.poles)
  Question {
    title: line.map(named => "{lines[named].name} has no pole {label}")
      else "No line has a pole {label}",
    detail: "Nothing is counted for it, or for a range that ends there.",
    about: number,
    answers: likely_poles(label, poles).map(pole => rewrite("It's {pole}", reading, number, pole)),
  }
}

fn ask_if_quantity(reading: Reading, number: Extent) -> Question {
  figures = number.of(reading.body)
  Question {
    title: "Is {figures} a pole or a quantity?",
    detail: "Materials go by pole number, and not by quantity. That sentence isn't counted yet.",
    about: number,
    answers: [
      rewrite("It's pole {figures}", reading, number, "P{figures}"),
      rewrite("It's a quantity", reading, number, as_quantity(reading.expansion.tokens, number)),
    ],
  }
}

// What the number becomes, once the clerk has said that it's a quantity. A count stays in the text,
// since the poles that it's about may change with a later answer or another list.
fn as_quantity(tokens: [Token], number: Extent) -> Text {
  at = tokens.partition_point(token => token.extent.start < number.start)
  if surely_names_feeder(tokens, at) { "" } else { "(qty {tokens[at].key})" }
}

fn ask_which_line(reading: Reading, place: Extent, names: [Text]) -> Question {
  poles = place.of(reading.body)
  Question {
    title: "Which line is {poles} on?",
    detail: "The text doesn't say, so it isn't counted yet.",
    about: place,
    answers: names.map(name => rewrite("On {name}", reading, place, "{name} {poles}")),
  }
}

fn ask_which_part(reading: Reading, clause: Extent) -> Question {
  words = clause.of(reading.body)
  Question {
    title: "What's damaged in “{words}”?",
    detail: "The text doesn't say, so it isn't counted yet.",
    about: clause,
    // The comma keeps "pole" from being taken as the label of a number that follows.
    answers: ["pole", "crossarm", "wire"].map(
      part => rewrite("The {part}", reading, clause, "{words} {part},")
    ),
  }
}

// The answer is added as a sentence of its own, since other words may be about the same pole.
fn ask_which_span(reading: Reading, line: Line, job: Job, is_repair: Bool) -> Question {
  title = "Which side of {line.name} {line.poles[job.at]} is the wire on?"
  spans = [Job { ..job, at: job.at - 1 }, job].filter(span => 0 <= span.at < line.poles.size - 1)
  var choices = spans.map(span => place_of(line, span))
  if spans.size == 2 { choices.push(places_of(line, spans)) }
  state = if is_repair { "restrung" } else { "down" }
  answers = choices.map(poles => Answer {
    label: "Between {poles}",
    decisions: [:settle(title), :reword("{reading.text()}. {line.name} wire {poles} {state}")],
  })

  Question { title, detail: "Wire goes by the span, so it isn't counted yet.", answers }
}

// This answer is kept job by job, since a later repair may put more of the text in doubt. It's
// saved in `Note.settled` beside the titles, so these words mustn't change, though they're never
// shown.
fn old_news_key(job: Job, lines: [Line]) -> Text {
  "Old news: {lines[job.line].name} {place_of(lines[job.line], job)} {job.fault.name}"
}

fn ask_if_new(reading: Reading, reports: [Report], lines: [Line]) -> Question {
  jobs = reports.map(report => report.job)
  repaired = jobs
    .group_by(job => (job.line, job.fault))
    .map((kind, alike) => "{lines[kind.0].name} {places_of(lines[kind.0], alike)}")
  written = Written { minute: reading.written, is_exact: true }
  news = Dating.new_damage(reading.time_words(), written)
  var old_news = jobs.map(job => Decision.settle(old_news_key(job, lines)))
  var doubt = "it isn't clear when this was written"
  if reading.trust() == :strange_word {
    doubt = "a strange word in this may be a day"

    // Otherwise the text would reopen them after all, once that word is ignored.
    old_news.push(give_time(reading, Written { ..written, is_exact: false }))
  }

  Question {
    title: "Is this new damage, or old news?",
    detail: "{repaired.join(" and ")} had been repaired, and {doubt}. The repair stands for now.",
    jobs,
    answers: [
      Answer { label: "New damage", decisions: [:date(news)] },
      Answer { label: "Old news", decisions: old_news },
    ],
  }
}
