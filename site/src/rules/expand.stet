// The second stage. It expands a message's shorthand and ranges into what it says of each job.
import ./clauses { Clause, clauses_of }
import ./issues { Issue }
import ./lines { Line }
import ./locate { Found, has_unknown_end, locate, names_unknown_end, takes_in }
import ./mentions { doubt_about, has_split_time }
import ./reports { Fault, Job }
import ./terms { Sentence, put_on_lines }
import ./tokens { Token, has_pole }

pub data Finding { job: Job, is_repair: Bool }

pub data Expansion {
  tokens: List<Token>,
  // Those of the sentences that were counted.
  clauses: List<Clause>,
  findings: List<Finding>,
  issues: List<Issue>,
  // Whether one of its times may be when the crew will be back, or may have been misread.
  has_unsure_time: Bool,
}

type Reader {
  lines: [Line],
  // The line that was named last.
  current_line: Int? = none,
  clauses: List<Clause> = [],
  findings: Set<Finding> = Set(),
  issues: List<Issue> = [],
}
  claim every clause in @clauses { asks_about_unknown_poles(@issues, clause, @lines) }

spec fn asks_about_unknown_poles(issues: [Issue], clause: Clause, lines: [Line]) -> Bool {
  every place in clause.places {
    if has_unknown_end(place, lines) {
      any issue in issues { names_unknown_end(issue, place, lines) }
    }
  }
}

// A pole's number was looked up, unless the clerk is told of a sentence that wasn't counted.
spec fn accounts_for(clauses: [Clause], issues: [Issue], label: Text) -> Bool {
  (any clause in clauses { clause.names_pole(label) })
    or any issue in issues { issue.holds_sentence() }
}

pub spec fn Expansion.misses_no_unknown_pole(self, lines: [Line]) -> Bool {
  (every clause in @clauses { asks_about_unknown_poles(@issues, clause, lines) })
    and every label: Text {
      if has_pole(@tokens, label) { accounts_for(@clauses, @issues, label) }
    }
}

spec fn Reader.accounts_for(self, label: Text) -> Bool { accounts_for(@clauses, @issues, label) }

spec fn Reader.follows(self, before: Reader) -> Bool {
  @lines == before.lines
    and (every clause in before.clauses { @clauses.has(clause) })
    and every issue in before.issues { @issues.has(issue) }
}

pub fn expand(text: Str, take tokens: List<Token>, lines: [Line]) -> Expansion {
  claim result.tokens == tokens and result.misses_no_unknown_pole(lines)

  var reader = Reader { lines }
  sentences = sentences_of(tokens, text)
  for sentence in sentences { reader.read(sentence) }

  var findings = List<Finding>()
  for finding in reader.findings {
    // In "12 OK, but xarm still broken", the crossarm isn't OK.
    is_overruled =
      finding.is_repair and reader.findings.has(Finding { ..finding, is_repair: false })
    if not is_overruled { findings.push(finding) }
  }

  has_unsure_time = sentences.any(it => may_time_a_plan(it) or has_split_time(it))
  Expansion { tokens, clauses: reader.clauses, findings, issues: reader.issues, has_unsure_time }
}

fn may_time_a_plan(sentence: Sentence) -> Bool {
  sentence.as_written.any(token => token.kind.tells_when())
    and (sentence.has(:word(:hedge)) or sentence.has(:unknown) or is_unsure(sentence))
}

fn sole_line_in(tokens: [Token]) -> Int? {
  named = tokens.filter_map(token => if token.kind is :line(line) { some(line) } else { none })
  if named.min() == named.max() { named.min() } else { none }
}

fn sentences_of(tokens: [Token], text: Str) -> List<Sentence> {
  claim every label: Text {
    if has_pole(tokens, label) {
      any sentence in result { has_pole(sentence.tokens, label) }
    }
  }

  var sentences = List<Sentence>(), start = 0
  for at, token in tokens {
    invariant start <= at and (at < tokens.size or start == at)
    invariant every label: Text {
      if has_pole(tokens[..start], label) {
        any sentence in sentences { has_pole(sentence.tokens, label) }
      }
    }

    if token.kind is not :stop | :question and at + 1 < tokens.size { continue }
    sentences.push(Sentence(tokens[start..=at], text))
    start = at + 1
  }

  sentences
}

fn Reader.read(edit self, sentence: Sentence) {
  claim @follows(old self)
  claim every label: Text {
    if has_pole(sentence.tokens, label) { @accounts_for(label) }
  }

  strange = sentence.unknown_words()

  // A strange word might take back a repair, or be the misspelled name of another line.
  is_safe = strange.is_empty() or (sentence.names_line() and not sentence.has_role(:repair))
  var is_counted = is_safe and not is_small_talk(sentence)
  if is_counted {
    @read_clauses(sentence) catch issue {
      is_counted = false

      // Otherwise the strange word is likely to be the cause, so that's asked about first.
      if strange.is_empty() { @issues.push(issue) }
    }
  }

  if not strange.is_empty() { @issues.push(:unknown_words(strange, not is_counted)) }
  if not is_counted { @pass_over(sentence) }
}

fn is_small_talk(sentence: Sentence) -> Bool {
  if sentence.has_only_landmarks() { return false }
  sentence.tokens.all(token => match token.kind {
    :pole(_) | :word(:negation) => false
    :word(:ok) => not sentence.names_line()
    :word(meaning) => meaning.role == :other
    else => true
  })
}

// Whether it asks something, or may tell of a repair that's yet to be made, as "needs fixed" does.
fn is_unsure(sentence: Sentence) -> Bool {
  var is_wanted = false
  for token in sentence.tokens {
    match token.kind {
      :word(:needed) => is_wanted = true
      :comma | :word(:negation) => is_wanted = false
      :word(meaning) if meaning.role == :repair and is_wanted => return true
      else => continue
    }
  }

  sentence.has(:question) or (sentence.has(:word(:hedge)) and sentence.has_role(:repair))
}

// Even a sentence that isn't counted may change which line the next one is about.
fn Reader.pass_over(edit self, sentence: Sentence) {
  if not sentence.tokens.any(token => token.kind is :line(_) | :unknown) { return }
  @current_line = sole_line_in(sentence.tokens)
}

fn Reader.read_clauses(edit self, sentence: Sentence) {
  claim @follows(old self)
  claim if fails issue { issue.holds_sentence() }
  claim if succeeds {
    every label: Text {
      if has_pole(sentence.tokens, label) { @accounts_for(label) }
    }
  }

  if sentence.has_only_landmarks() { fail Issue.unclear(sentence.extent, :only_landmark) }
  if is_unsure(sentence) { fail Issue.unclear(sentence.extent, :unsure) }
  terms = put_on_lines(sentence.terms(), edit @current_line)
  clauses = clauses_of(terms) catch muddle { fail Issue.unclear(sentence.extent, muddle) }
  if doubt_about(sentence, clauses) is some(muddle) { fail Issue.unclear(sentence.extent, muddle) }
  for clause in clauses { @read_clause(clause) }
}

fn Reader.read_clause(edit self, clause: Clause) {
  claim @follows(old self) and @clauses.has(clause)

  var places = List<Found>()
  for at, place in clause.places {
    invariant every seen in clause.places[..at] {
      if has_unknown_end(seen, @lines) {
        any issue in @issues { names_unknown_end(issue, seen, @lines) }
      }
    }

    match locate(@lines, place) {
      :found(found) => places.push(found)
      :queried(issue) => if not @issues.has(issue) { @issues.push(issue) }
    }
  }

  named = clause.faults()
  if named.is_empty() and not clause.is_repair() { @issues.push(:which_part(clause.extent)) }
  faults = if named.is_empty() and clause.is_repair() { all_clear(clause) } else { copy named }
  for place in places {
    for fault in faults {
      for job in place.jobs(fault) {
        @findings.add(Finding { job, is_repair: clause.is_repair() })
      }
    }
  }

  if named.has(:wire) { @read_wire_at_poles(places, clause.is_repair()) }
  @clauses.push(clause)
}

// "3-5 OK" covers the wire between those poles, and "poles 3-5 OK" doesn't.
fn all_clear(clause: Clause) -> List<Fault> {
  Fault.all.filter(fault => fault != :wire or not clause.places.any(place => place.is_called_pole))
}

// "Wire 3 and 4" names a span, but "wire 3" could be on either side of the pole. A wrong guess
// would order the same wire twice, when another crew reports it from the far end.
fn Reader.read_wire_at_poles(edit self, places: [Found], is_repair: Bool) {
  starts = places
    .filter(place => place.stretch.first == place.stretch.last)
    .map(place => Job { line: place.line, at: place.stretch.first, fault: :wire })
  for job in starts {
    if starts.has(Job { ..job, at: job.at + 1 }) {
      @findings.add(Finding { job, is_repair })
    } else if not starts.has(Job { ..job, at: job.at - 1 }) {
      @issues.push(:which_span(job, is_repair))
    }
  }
}
