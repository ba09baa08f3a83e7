// The second stage. It expands a message's shorthand and ranges into what it says of each job.
import ./checks/asides { has_only_landmarks }
import ./checks/in_order { checked_clauses }
import ./checks/plans { may_time_a_plan }
import ./checks/split_times { has_split_time }
import ./clauses { Clause }
import ./issues { Issue }
import ./lines { Line }
import ./locate { Found, has_unknown_end, locate, names_unknown_end, takes_in }
import ./reports { Fault, Job }
import ./terms { Place, Sentence }
import ./tokens { Token, has_pole }

pub data Finding { job: Job, is_repair: Bool }

pub data Expansion {
  tokens: List<Token>,
  // Those of the sentences that were counted.
  clauses: List<Clause>,
  findings: List<Finding>,
  issues: List<Issue>,
  // Whether one of its times may be when the crew will be back, or may have been misread.
  has_unsure_time: Bool,
}

type Reader {
  lines: [Line],
  // The line that was named last.
  current_line: Int? = none,
  clauses: List<Clause> = [],
  findings: Set<Finding> = Set(),
  issues: List<Issue> = [],
}
  claim every clause in @clauses { asks_about_unknown_poles(@issues, clause, @lines) }
  claim every finding in @findings {
    any clause in @clauses { is_within(finding, clause, @lines) }
  }
  claim every clause in @clauses {
    every job: Job {
      if is_told_of(job, clause, @lines) {
        @findings.has(Finding { job, is_repair: clause.is_repair() })
      }
    }
  }

// The job's pole, or both poles of its span, are among those that the clause names.
spec fn is_within(finding: Finding, clause: Clause, lines: [Line]) -> Bool {
  finding.is_repair == clause.is_repair()
    and (any place in clause.places { takes_in(place, lines, finding.job.line, finding.job.at) })
    and any place in clause.places {
      takes_in(place, lines, finding.job.line, finding.job.last_pole())
    }
}

// The clause names the job's fault, and its line, and a range that has all of the job in it.
spec fn is_told_of(job: Job, clause: Clause, lines: [Line]) -> Bool {
  clause.faults().has(job.fault) and any place in clause.places { covers(place, job, lines) }
}

spec fn covers(place: Place, job: Job, lines: [Line]) -> Bool {
  place.line == job.line
    and takes_in(place, lines, job.line, job.at)
    and takes_in(place, lines, job.line, job.last_pole())
}

// Nothing outside a text's ranges is opened or closed, and nothing inside one is left out. Damage
// stands in place of a repair that the same text tells of.
pub spec fn Expansion.keeps_to_its_ranges(self, lines: [Line]) -> Bool {
  (every finding in @findings {
    any clause in @clauses { is_within(finding, clause, lines) }
  })
    and every clause in @clauses {
      every job: Job {
        if is_told_of(job, clause, lines) {
          @findings.has(Finding { job, is_repair: clause.is_repair() })
            or @findings.has(Finding { job, is_repair: false })
        }
      }
    }
}

spec fn asks_about_unknown_poles(issues: [Issue], clause: Clause, lines: [Line]) -> Bool {
  every place in clause.places {
    if has_unknown_end(place, lines) {
      any issue in issues { names_unknown_end(issue, place, lines) }
    }
  }
}

// A pole's number was looked up, unless the clerk is told of a sentence that wasn't counted.
spec fn accounts_for(clauses: [Clause], issues: [Issue], label: Text) -> Bool {
  (any clause in clauses { clause.names_pole(label) })
    or any issue in issues { issue.holds_sentence() }
}

pub spec fn Expansion.misses_no_unknown_pole(self, lines: [Line]) -> Bool {
  (every clause in @clauses { asks_about_unknown_poles(@issues, clause, lines) })
    and every label: Text {
      if has_pole(@tokens, label) { accounts_for(@clauses, @issues, label) }
    }
}

spec fn Reader.accounts_for(self, label: Text) -> Bool { accounts_for(@clauses, @issues, label) }

spec fn Reader.follows(self, before: Reader) -> Bool {
  @lines == before.lines
    and (every clause in before.clauses { @clauses.has(clause) })
    and every issue in before.issues { @issues.has(issue) }
}

pub fn expand(text: Str, take tokens: List<Token>, lines: [Line]) -> Expansion {
  claim result.tokens == tokens and result.misses_no_unknown_pole(lines)
  claim result.keeps_to_its_ranges(lines)

  var reader = Reader { lines }
  sentences = sentences_of(tokens, text)
  for sentence in sentences { reader.read(sentence) }

  findings = without_overruled(reader.findings)
  has_unsure_time = sentences.any(it => may_time_a_plan(it) or has_split_time(it))
  Expansion { tokens, clauses: reader.clauses, findings, issues: reader.issues, has_unsure_time }
}

// In "12 OK, but xarm still broken", the crossarm isn't OK.
fn without_overruled(found: Set<Finding>) -> List<Finding> {
  claim every it: Finding {
    result.has(it)
      == (found.has(it) and not (it.is_repair and found.has(Finding { ..it, is_repair: false })))
  }

  var findings = List<Finding>()
  for finding in found {
    is_overruled = finding.is_repair and found.has(Finding { ..finding, is_repair: false })
    if not is_overruled { findings.push(finding) }
  }

  findings
}

fn sole_line_in(tokens: [Token]) -> Int? {
  named = tokens.filter_map(token => if token.kind is :line(line) { some(line) } else { none })
  if named.min() == named.max() { named.min() } else { none }
}

fn sentences_of(tokens: [Token], text: Str) -> List<Sentence> {
  claim every label: Text {
    if has_pole(tokens, label) {
      any sentence in result { has_pole(sentence.tokens, label) }
    }
  }

  var sentences = List<Sentence>(), start = 0
  for at, token in tokens {
    invariant every label: Text {
      if has_pole(tokens[..start], label) {
        any sentence in sentences { has_pole(sentence.tokens, label) }
      }
    }

    if token.kind is not :stop | :question and at + 1 < tokens.size { continue }
    sentences.push(Sentence(tokens[start..=at], text))
    start = at + 1
  }

  sentences
}

fn Reader.read(edit self, sentence: Sentence) {
  claim @follows(old self)
  claim every label: Text {
    if has_pole(sentence.tokens, label) { @accounts_for(label) }
  }

  strange = sentence.unknown_words()

  // A strange word might take back a repair, or be the misspelled name of another line.
  is_safe = strange.is_empty() or (sentence.names_line() and not sentence.has_role(:repair))
  var is_counted = is_safe and not is_small_talk(sentence)
  if is_counted {
    @read_clauses(sentence) catch issue {
      is_counted = false

      // Otherwise the strange word is likely to be the cause, so that's asked about first.
      if strange.is_empty() { @issues.push(issue) }
    }
  }

  if not strange.is_empty() { @issues.push(:unknown_words(strange, not is_counted)) }
  if not is_counted { @pass_over(sentence) }
}

fn is_small_talk(sentence: Sentence) -> Bool {
  if has_only_landmarks(sentence) { return false }
  sentence.tokens.all(token => match token.kind {
    :pole(_) | :word(:negation) => false
    :word(:ok) => not sentence.names_line()
    :word(meaning) => meaning.role == :other
    else => true
  })
}

// Even a sentence that isn't counted may change which line the next one is about.
fn Reader.pass_over(edit self, sentence: Sentence) {
  if not sentence.tokens.any(token => token.kind is :line(_) | :unknown) { return }
  @current_line = sole_line_in(sentence.tokens)
}

fn Reader.read_clauses(edit self, sentence: Sentence) {
  claim @follows(old self)
  claim if fails issue { issue.holds_sentence() }
  claim if succeeds {
    every label: Text {
      if has_pole(sentence.tokens, label) { @accounts_for(label) }
    }
  }

  clauses = checked_clauses(sentence, @lines, edit @current_line)
  for clause in clauses { @read_clause(clause) }
}

fn Reader.read_clause(edit self, clause: Clause) {
  claim @follows(old self) and @clauses.has(clause)

  places = locate_all(clause, @lines, edit @issues)
  named = clause.faults()
  if named.is_empty() and not clause.is_repair() { @issues.push(:which_part(clause.extent)) }
  faults = if named.is_empty() and clause.is_repair() { all_clear(clause) } else { copy named }
  add_findings(edit @findings, jobs_in(places, faults), clause.is_repair())
  @clauses.push(clause)
  if named.has(:wire) { @read_wire_at_poles(places, clause) }
}

spec fn is_found_for(found: Found, place: Place, lines: [Line]) -> Bool {
  0 <= found.line < lines.size
    and (place.line is none or place.line == found.line)
    and lines[found.line].stretch(place.from.label, place.to.label) == found.stretch
}

spec fn are_found_in(places: [Found], clause: Clause, lines: [Line]) -> Bool {
  every found in places {
    any place in clause.places { is_found_for(found, place, lines) }
  }
}

// Returns those of the clause's places that are in the lists, and adds an issue for each other.
fn locate_all(clause: Clause, lines: [Line], edit issues: List<Issue>) -> List<Found> {
  claim every issue in old issues { issues.has(issue) }
  claim asks_about_unknown_poles(issues, clause, lines)
  claim are_found_in(result, clause, lines)
  claim every place in clause.places {
    if place.line is not none and not has_unknown_end(place, lines) {
      any found in result { is_found_for(found, place, lines) }
    }
  }

  var places = List<Found>()
  for place in clause.places {
    match locate(lines, place) {
      :found(found) => places.push(found)
      :queried(issue) => if not issues.has(issue) { issues.push(issue) }
    }
  }

  places
}

fn jobs_in(places: [Found], faults: [Fault]) -> List<Job> {
  claim every job: Job {
    result.has(job) == (faults.has(job.fault) and any place in places { place.has(job) })
  }

  places.flat_map(place => faults.flat_map(fault => place.jobs(fault)))
}

fn add_findings(edit findings: Set<Finding>, jobs: [Job], is_repair: Bool) {
  claim every it: Finding {
    findings.has(it) == ((old findings).has(it) or (it.is_repair == is_repair and jobs.has(it.job)))
  }

  for job in jobs { findings.add(Finding { job, is_repair }) }
}

// "3-5 OK" covers the wire between those poles, and "poles 3-5 OK" doesn't.
fn all_clear(clause: Clause) -> List<Fault> {
  Fault.all.filter(fault => fault != :wire or not clause.places.any(place => place.is_called_pole))
}

// "Wire 3 and 4" names a span, but "wire 3" could be on either side of the pole. A wrong guess
// would order the same wire twice, when another crew reports it from the far end.
fn Reader.read_wire_at_poles(edit self, places: [Found], clause: Clause) {
  proved require @clauses.has(clause) and are_found_in(places, clause, @lines)
  claim @follows(old self)

  is_repair = clause.is_repair()
  starts = places
    .filter(place => place.stretch.first == place.stretch.last)
    .map(place => Job { line: place.line, at: place.stretch.first, fault: :wire })
  for job in starts {
    if starts.has(Job { ..job, at: job.at + 1 }) {
      @findings.add(Finding { job, is_repair })
    } else if not starts.has(Job { ..job, at: job.at - 1 }) {
      @issues.push(:which_span(job, is_repair))
    }
  }
}
