// Checks a sentence for figures that take in only some of the poles or spans that it names. The
// page can't know which of them are meant.
import ../clauses { Clause }
import ../lines { Line }
import ../locate { Found, locate }
import ../reports { Fault, Job }
import ../terms { Sentence }
import ../tokens { Token, is_number, kind_at, leads_to_pole, merge_runs }
import ../words { Extent, is_fraction_sign }

const digits = ascii_set_where(c => c is '0'..='9')
const percent_words: List<Text> = ["%", "percent", "per cent", "pct", "porsyento", "porsiyento"]

// What the number becomes, once the clerk has said that it's a quantity. A count stays in the text,
// since the poles that it's about may change with a later answer or another list.
pub fn as_quantity(tokens: [Token], number: Extent) -> Text {
  at = tokens.partition_point(token => token.extent.start < number.start)
  if numbers_feeder(tokens, at) { "" } else { "(qty {tokens[at].key})" }
}

// The 1 in "line 1, 5-7 down" or "feeder 1 poles 5-7 down", but not in "bato line 1 pole erected".
fn numbers_feeder(tokens: [Token], at: Int) -> Bool {
  match (tokens.get(at - 1)?.key, kind_at(tokens, at + 1)) {
    (some("feeder"), :word(:pole | :crossarm | :wire | :unit)) =>
      kind_at(tokens, at + 2) is :pole(_)
    (some("feeder"), _) | (some("line"), :pole(_) | :comma | :dash) => true
    else => false
  }
}

pub fn mark_counts(tokens: [Token]) -> List<Token> {
  merge_runs(tokens, at => {
    [word, number, ..] = tokens[at..] else return none
    if word.key == "qty" { (:count(try number.key.to_int()), 2) } else { none }
  })
}

// `tokens` are the whole sentence's.
pub fn has_short_count(tokens: [Token], clauses: [Clause], lines: [Line]) -> Bool {
  for at, token in tokens {
    :count(count) = token.kind else continue
    words = tokens[at..].filter(it => not it.kind.is_idle())
    counted = clauses_counted(token, words, tokens, clauses)
    if counted.any(clause => count < amount_in(clause, words, lines)) { return true }
  }

  false
}

// A count goes with the part that it's before. If it's between two clauses, it may go with either,
// unless a comma cuts off just one. `words` are those that follow it.
fn clauses_counted(
  count: Token,
  words: [Token],
  tokens: [Token],
  clauses: [Clause],
) -> List<Clause> {
  extent = noun_in(words)?.extent else count.extent
  if clauses.first_where(it => it.extent.has(extent)) is some(clause) { return [clause] }
  next = clauses.partition_point(it => it.extent.start < extent.start)
  beside = [next - 1, next].filter_map(at => clauses.get(at))
  nearer = beside.filter(clause => {
    gap = Extent {
      start: min(clause.extent.end, extent.end),
      end: max(clause.extent.start, extent.start),
    }

    not tokens.any(token => token.kind == :comma and gap.has(token.extent))
  })

  if nearer.is_empty() { beside } else { nearer }
}

// The "xarms" of "2 xarms" or "2 pcs xarms".
fn noun_in(words: [Token]) -> Token? {
  word = try words.first_where(it => it.kind != :word(:unit))
  if word.kind is :word(:pole | :crossarm | :wire) { word } else { none }
}

// How much the clause takes in, of what a count is of if these `words` follow it.
fn amount_in(clause: Clause, words: [Token], lines: [Line]) -> Int {
  places = clause.places.filter_map(it => if locate(lines, it) is :found(found) {
    some(found)
  } else {
    none
  })

  if places.is_empty() { return 0 }
  faults = clause.faults()

  // Wire is loaded by the span, and "12 m" may be a pole's height. So only a repair can fall short.
  if words.first()?.key is some("m" | "meters" | "metro" | "mtrs") {
    mends_wire = clause.is_repair() and (faults.is_empty() or faults.has(:wire))
    return if mends_wire {
      spans_in(places).sum(it => Int(lines[it.line].wire_per_span))
    } else {
      0
    }
  }

  is_of_wire = faults == [:wire] or noun_in(words)?.kind == :word(:wire)
  listed = if is_of_wire { spans_in(places) } else { distinct_jobs(places, :down) }

  // A place that's being queried is at least one more.
  listed.size + clause.places.size - places.size
}

// Two neighbors that are each named alone, as in "wire 3 at 4", have a span between them.
fn spans_in(places: [Found]) -> List<Job> {
  alone = distinct_jobs(places.filter(it => it.stretch.first == it.stretch.last), :down)
  between = alone.filter(it => alone.has(Job { ..it, at: it.at + 1 }))
  Set.of(distinct_jobs(places, :wire) + between.map(it => Job { ..it, fault: :wire })).keys()
}

fn distinct_jobs(places: [Found], fault: Fault) -> List<Job> {
  Set.of(places.flat_map(place => place.jobs(fault))).keys()
}

// Whether it has a percentage, a "2 of 3", or a fraction of a range.
pub fn has_share(sentence: Sentence) -> Bool {
  tokens = sentence.as_written
  range_ends = sentence.range_ends()
  for at, token in tokens {
    if token.key == "%" or starts_percentage(sentence.text[token.extent.start..]) { return true }
    if is_fraction_sign(token.key) and not range_ends.is_empty() { return true }
    if not is_number(token) { continue }
    if token.key.trim_chars(digits) == "of" { return true }

    // In "3-4/7-8", the 4 isn't a part of anything.
    is_free = not range_ends.has(token.extent)
    is_share = match joint_to_number(tokens[at + 1..]) {
      some("of") => true
      some("sa" | "ng") => is_free and not range_ends.is_empty()
      some("/") => is_free and range_ends.any(end => end.start < token.extent.start)
      else => false
    }

    if is_share { return true }
  }

  false
}

// The full stop in "33.3%" ends the sentence, so this looks at the text itself.
fn starts_percentage(onward: Str) -> Bool {
  if not onward[0].is_digit() { return false }
  rest = onward.trim_start_chars(digits).trim_prefix(".").trim_start_chars(digits)
  unit = rest.trim_start().first_bytes(10).lower_ascii()
  percent_words.any(word => unit.starts_with(word))
}

// The "of" in "of 3", "out of the 3" or "of poles 3-5".
fn joint_to_number(onward: [Token]) -> Text? {
  at = try onward.find_where(it => it.key != "out")
  next = try onward[at + 1..].first_where(
    it => it.key is not "the" | "mga" and not leads_to_pole(it.kind)
  )
  if next.kind is :pole(_) { onward[at].key } else { none }
}
