// Checks a sentence for a count that takes in only some of the poles or spans that it names. The
// page can't know which of them are meant. Its tests are in counts.tests.
import ../clauses { Clause }
import ../lines { Line }
import ../locate { Found, locate }
import ../reports { Fault, Job }
import ../tokens { Token }
import ../words { Extent }

pub fn has_short_count(tokens: [Token], clauses: [Clause], lines: [Line]) -> Bool {
  for at, token in tokens {
    :count(count) = token.kind else continue
    words = tokens[at..].filter(it => not it.kind.is_idle())
    counted = clauses_counted(token, words, tokens, clauses)
    if counted.any(clause => count < amount_in(clause, words, lines)) { return true }
  }

  false
}

// A count goes with the part that it's before. If it's between two clauses, it may go with either,
// unless a comma cuts off just one. `words` are those that follow it.
fn clauses_counted(
  count: Token,
  words: [Token],
  tokens: [Token],
  clauses: [Clause],
) -> List<Clause> {
  extent = noun_in(words)?.extent else count.extent
  if clauses.first_where(it => it.extent.has(extent)) is some(clause) { return [clause] }
  next = clauses.partition_point(it => it.extent.start < extent.start)
  beside = [next - 1, next].filter_map(at => clauses.get(at))
  nearer = beside.filter(clause => {
    gap = Extent {
      start: min(clause.extent.end, extent.end),
      end: max(clause.extent.start, extent.start),
    }

    not tokens.any(token => token.kind == :comma and gap.has(token.extent))
  })

  if nearer.is_empty() { beside } else { nearer }
}

// The "xarms" of "2 xarms" or "2 pcs xarms".
fn noun_in(words: [Token]) -> Token? {
  word = try words.first_where(it => it.kind != :word(:unit))
  if word.kind is :word(:pole | :crossarm | :wire) { word } else { none }
}

// How much the clause takes in, of what a count is of if these `words` follow it.
fn amount_in(clause: Clause, words: [Token], lines: [Line]) -> Int {
  places = clause.places.filter_map(it => if locate(lines, it) is :found(found) {
    some(found)
  } else {
    none
  })

  if places.is_empty() { return 0 }
  faults = clause.faults()

  // Wire is loaded by the span, and "12 m" may be a pole's height. So only a repair can fall short.
  if words.first()?.key is some("m" | "meters" | "metro" | "mtrs") {
    mends_wire = clause.is_repair() and (faults.is_empty() or faults.has(:wire))
    return if mends_wire {
      spans_in(places).sum(it => Int(lines[it.line].wire_per_span))
    } else {
      0
    }
  }

  is_of_wire = faults == [:wire] or noun_in(words)?.kind == :word(:wire)
  listed = if is_of_wire { spans_in(places) } else { distinct_jobs(places, :down) }

  // A place that's being queried is at least one more.
  listed.size + clause.places.size - places.size
}

// Two neighbors that are each named alone, as in "wire 3 at 4", have a span between them.
fn spans_in(places: [Found]) -> List<Job> {
  alone = distinct_jobs(places.filter(it => it.stretch.first == it.stretch.last), :down)
  between = alone.filter(it => alone.has(Job { ..it, at: it.at + 1 }))
  Set.of(distinct_jobs(places, :wire) + between.map(it => Job { ..it, fault: :wire })).keys()
}

fn distinct_jobs(places: [Found], fault: Fault) -> List<Job> {
  Set.of(places.flat_map(place => place.jobs(fault))).keys()
}
