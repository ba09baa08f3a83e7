// Runs the checks that hold back a sentence that may have been misread. Each of the other files in
// this folder has one subject's checks. Where they take `tokens`, those are the whole sentence's.
import ../clauses { Clause, clauses_of }
import ../issues { Issue, Muddle }
import ../lines { Line }
import ../terms { Sentence, put_on_lines }
import ../tokens { Token, has_pole }
import ./asides { has_aside, has_only_landmarks, may_belong_to_aside, may_report_on_aside }
import ./half_mended { may_leave_damage }
import ./leftovers { may_be_left_over, may_have_part_left_over }
import ./mixed_lines { may_mix_lines }
import ./mixed_parts { may_mistake_part }
import ./plans { may_be_plan }
import ./shares { has_share }
import ./short_counts { has_short_count }
import ./split_times { has_split_time }

// The clerk is asked only about the first check that fails, so moving one changes the query that a
// sentence gets, and may bring back one that was dismissed. `current_line` was named last.
pub fn checked_clauses(sentence: Sentence, lines: [Line], edit current_line: Int?) -> List<Clause>
    fails Issue {
  claim if fails issue { issue.holds_sentence() }
  claim if succeeds {
    every label: Text {
      if has_pole(sentence.tokens, label) {
        any clause in result { clause.names_pole(label) }
      }
    }
  }

  // `clauses_of` would only say that this one has no pole.
  if has_only_landmarks(sentence) { fail Issue.unclear(sentence.extent, :only_landmark) }

  // No answer about its numbers would make a plan count.
  if may_be_plan(sentence) { fail Issue.unclear(sentence.extent, :unsure) }

  // This has to come before `terms` asks whether a number is a pole or a quantity. That answer
  // would let "3-5, 2 of 3 poles erected" stand for all three.
  if has_share(sentence) { fail Issue.unclear(sentence.extent, :share) }

  // These two steps fail if a number may be a count, or if the sentence can't be read. The checks
  // below need what they've read.
  terms = put_on_lines(sentence.terms(), edit current_line)
  clauses = clauses_of(terms) catch muddle { fail Issue.unclear(sentence.extent, muddle) }
  if first_muddle(sentence, clauses) is some(muddle) { fail Issue.unclear(sentence.extent, muddle) }

  // This is last, since it relies on the poles and parts that each clause has been given.
  if has_short_count(sentence.as_written, clauses, lines) { fail Issue.which_ones(sentence.extent) }
  clauses
}

// These all give the same query, so their order decides only the reason that it shows.
fn first_muddle(sentence: Sentence, clauses: [Clause]) -> Muddle? {
  tokens = sentence.as_written
  if has_split_time(sentence) { return :split_time }
  if first_muddled_place(tokens, clauses) is some(muddle) { return muddle }
  if may_have_part_left_over(tokens, clauses) { return :left_over }
  if may_report_on_aside(tokens) { return :mixed_aside }
  if clauses.any(clause => may_leave_damage(tokens, clause)) { return :half_mended }
  if may_mix_lines(tokens, clauses.flat_map(clause => clause.places)) { return :two_lines }
  if may_mistake_part(tokens, clauses) { :loose_part } else { none }
}

// Both checks are tried on each place in turn, so the reason is that of the first place in doubt.
fn first_muddled_place(tokens: [Token], clauses: [Clause]) -> Muddle? {
  checks_asides = has_aside(tokens)
  for clause in clauses {
    if clause.is_continued { continue }
    for place in clause.places {
      if may_be_left_over(tokens, place, clause) { return :left_over }
      if checks_asides and may_belong_to_aside(tokens, place, clause) { return :mixed_aside }
    }
  }

  none
}
