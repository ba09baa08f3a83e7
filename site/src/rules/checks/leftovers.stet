// Checks a sentence for a pole or a part that's named only as what's still to do, as in "3-5 ok na,
// kawad na lang". It would otherwise be closed along with the rest.
import ../clauses { Clause }
import ../terms { Place }
import ../tokens { Token, is_state, means_but }
import ../words { Extent }

pub fn may_be_left_over(tokens: [Token], place: Place, clause: Clause) -> Bool {
  has_bare_tail(tokens, place.extent, clause, is_part: false)
}

pub fn may_have_part_left_over(tokens: [Token], clauses: [Clause]) -> Bool {
  for part in tokens.filter(may_name_any_part) {
    clause =
      clauses.first_where(it => part.extent.end <= it.extent.end) else clauses[clauses.size - 1]
    if has_bare_tail(tokens, part.extent, clause, is_part: true) { return true }
  }

  false
}

// Any part can be what's left, so unlike `is_crossarm_or_wire` in mixed_parts.stet, this takes in
// "poste". It takes in "line" too, which is usually passed over, but may be the wire.
fn may_name_any_part(token: Token) -> Bool {
  token.key == "line" or (token.kind is :word(meaning) and meaning.role == :part)
}

// "Na lang" and "pa" say that something is left, and "naman" that it's next.
type Tail = left | next

// It goes by spelling, since a clerk may once have told the page to ignore "nalang".
fn tail_of(after: [Token]) -> Tail? {
  words = after.filter(it => it.kind is not :line(_) and it.key is not "po" | "ho" | "sa" | "ng")
  match words.first_items(2).map(token => token.key) {
    ["pa" | "parin" | "nalang" | "nalng" | "nlang" | "nlng", ..] => :left
    ["na" | "n", "lang" | "lng" | "lamang"] => :left
    ["naman" | "nman" | "nmn", ..] | ["na" | "n", "naman" | "nman" | "nmn"] => :next
    else => none
  }
}

// Whether the pole or the part that's `named` has a tail, and no state of its own. A repair that
// comes before it is never its own, as in "3-5 ok na kawad na lang".
fn has_bare_tail(tokens: [Token], named: Extent, clause: Clause, is_part: Bool) -> Bool {
  after = tokens[tokens.partition_point(it => it.extent.start < named.end)..]
  tail = tail_of(after) else return false

  // "Xarm naman sa 6 ok na" is about that crossarm, but "kawad na lang 3-5 ok na" is two reports.
  skips_poles = is_part and (tail == :next or not clause.is_repair())
  if comes_to_state(after, clause, is_part, skips_poles) { return false }

  // "Putol kawad pa" and "tumba 5 naman" have their damage first.
  if clause.is_repair() or (tail == :left and not is_part) { return true }
  before = tokens[..tokens.partition_point(it => it.extent.start < named.start)]
  not comes_to_state(before.reversed(), clause, is_part, skips_poles)
}

// Whether one of the clause's states is reached before anything else that it could be said of.
fn comes_to_state(onward: [Token], clause: Clause, is_part: Bool, skips_poles: Bool) -> Bool {
  last = clause.places[clause.places.size - 1]
  poles = Extent { start: clause.places[0].extent.start, end: last.extent.end }
  for token in onward {
    if skips_poles and poles.has(token.extent) { continue }
    if token.kind is :comma | :pole(_) | :word(:also) or means_but(token) { return false }
    if is_part and may_name_any_part(token) { return false }
    if is_state(token) { return clause.extent.has(token.extent) }
  }

  false
}
