// Checks a sentence for poles that may be taken for their wire or crossarms, or the other way
// round.
import ../clauses { Clause }
import ../tokens { Token, kind_at }

pub fn may_mistake_part(tokens: [Token], clauses: [Clause]) -> Bool {
  for at, clause in clauses {
    if may_add_part(tokens, clause) or may_change_part(tokens, clause) { return true }
    if not clause.fits_any_part() { continue }
    if at > 0 and may_share_part(tokens, clauses[at - 1], clause) { return true }
    faults = clause.faults()
    if not faults.is_empty() and not faults.has(:wire) and may_call_wire_line(tokens) {
      return true
    }
  }

  false
}

// In "3-5 bagsak pati kawad", the wire is down as well as the poles, and not in their place.
fn may_add_part(tokens: [Token], clause: Clause) -> Bool {
  if clause.parts.has(:pole) { return false }

  // So too in "3-5 bali at lagot".
  is_of_both = clause.damages.has(:snapped) and clause.damages.any(it => it is :down | :broken)
  if is_of_both and clause.parts.is_empty() and not clause.faults().has(:down) { return true }
  words = tokens.filter(
    it => clause.extent.has(it.extent) and (it.key == "with" or not it.kind.is_idle())
  )
  first = words.find_where(is_crossarm_or_wire) else return false
  words.get(first - 1) is some(link) and (link.kind == :word(:also) or link.key == "with")
}

// In "wire 3-5 and poles 7-9 down", 7-9 aren't the wire's numbers. They are in "wire at poles 3-5
// and poles 7-9 down", which gives all of its wire by the poles.
fn may_change_part(tokens: [Token], clause: Clause) -> Bool {
  if clause.is_continued { return false }
  words = tokens.filter(
    it => clause.extent.has(it.extent) and not it.kind.is_idle() and it.kind is not :line(_)
  )
  (first, last) = (clause.places[0], clause.places[clause.places.size - 1])
  lead = words.filter(it => it.extent.start < first.extent.start)
  if not lead.any(it => is_crossarm_or_wire(it) or it.kind == :word(:snapped)) { return false }

  // So too in "wire 3-5 and 7-9 poles down".
  if clause.places.size > 1
      and words.first_where(it => it.extent.start >= last.extent.end) is some(next)
      and next.kind is :word(:pole | :crossarm | :wire)
      and not lead.any(it => it.kind == next.kind) {
    return true
  }

  labels = words.filter(
    it => it.kind == :word(:pole)
      and clause.places.any(place => place.extent.start == it.extent.start)
  )
  label = labels.first() else return false
  label.extent.start != first.extent.start or adds_poles(lead[lead.size - 1], label)
}

// "At" is "and" in "xarm at poste 9", but not in "xarm at pole 9".
fn adds_poles(link: Token, label: Token) -> Bool {
  is_english = label.key.starts_with("pole") or label.key is "post" | "posts"
  link.kind == :word(:also) and not (link.key == "at" and is_english)
}

// In "wire 3-4 down, 6-7 down", the second report is of wire too.
fn may_share_part(tokens: [Token], before: Clause, clause: Clause) -> Bool {
  if not clause.parts.is_empty() or clause.places.any(place => place.is_called_pole) {
    return false
  }

  // The clerk is asked what's damaged in any case.
  if clause.faults().is_empty() and not clause.is_repair() { return false }
  is_heading = not before.is_continued
    and tokens.any(it => it.extent.start == before.extent.start and is_crossarm_or_wire(it))
  before.parts.any(part => part != :pole) and (is_heading or before.states() == clause.states())
}

// "Line" is a part of the name in "Bato line 3 down", but it's the wire in "3-5 line snapped".
fn may_call_wire_line(tokens: [Token]) -> Bool {
  any at, token in tokens {
    token.key == "line"
      and token.kind == :word(:filler)
      and kind_at(tokens, at - 1) is not :line(_)
      and kind_at(tokens, at + 1) is not :line(_)
  }
}

// These checks tell the poles from what's on them, so unlike `may_name_any_part` in leftovers.stet,
// this leaves out "poste". "Line" has its own check above.
fn is_crossarm_or_wire(token: Token) -> Bool { token.kind is :word(:crossarm | :wire) }
