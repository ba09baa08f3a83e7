// Works out which words go with which poles. Filipino puts the verb first, English puts it last,
// and crews seldom punctuate. So every way of cutting a sentence into clauses is weighed, and it
// counts only if one way is more natural than all the others.
import ./issues { Muddle }
import ./reports { Fault }
import ./shorthand { Meaning }
import ./terms { Place, Term, names_pole }
import ./words { Extent }

// The time that it takes to weigh a sentence grows with the cube of its terms.
const most_terms = 100

// A clause `is_continued` if it has no places of its own, like the second in "12 down, xarm
// broken".
pub data Clause {
  extent: Extent,
  places: List<Place> = [],
  parts: List<Meaning> = [],
  damages: List<Meaning> = [],
  repairs: List<Meaning> = [],
  is_continued: Bool = false,
}

pub spec fn Clause.names_pole(self, label: Text) -> Bool {
  any place in @places { place.ends_at(label) }
}

// The best way to cut a sentence into clauses up to some term, and where the last of them starts.
type Cutting { strain: Int, last_start: Int, is_tied: Bool }

pub fn clauses_of(terms: [Term]) -> List<Clause> fails Muddle {
  claim if succeeds {
    every label: Text {
      if names_pole(terms, label) {
        any clause in result { clause.names_pole(label) }
      }
    }
  }

  if terms.size > most_terms { fail Muddle.too_long }
  if not terms.any(term => term.is_place()) { fail Muddle.no_pole }
  if not terms.any(term => term.sense is :state(_)) { fail Muddle.no_state }

  cuttings = best_cuttings(terms)
  var clauses = List<Clause>(), end = terms.size
  while end > 0 {
    invariant end <= terms.size
    invariant every clause in clauses { clause.is_continued == clause.places.is_empty() }
    invariant every label: Text {
      if names_pole(terms[end..], label) {
        any clause in clauses { clause.names_pole(label) }
      }
    }

    cutting = cuttings.get(end) else fail Muddle.tangled
    if cutting.is_tied { fail Muddle.two_ways }
    clauses.insert(0, gather(terms[cutting.last_start..end]))
    end = cutting.last_start
  }

  spec gathered = clauses
  for at in 1..clauses.size {
    invariant clauses.size == gathered.size
    invariant every i, clause in gathered { clause.is_continued or clauses[i] == clause }

    if clauses[at].is_continued { clauses[at].places = copy clauses[at - 1].places }
  }

  clauses
}

fn best_cuttings(terms: [Term]) -> Map<Int, Cutting> {
  var best = Map<Int, Cutting>()
  best[0] = Cutting { strain: 0, last_start: 0, is_tied: false }
  for end in 1..=terms.size {
    for start in 0..end {
      before = copy (best.get(start) else continue)
      strain = before.strain + (strain_of(terms[start..end], is_first: start == 0) else continue)
      if edit best.get(end) is some(rival) and rival.strain <= strain {
        rival.is_tied = rival.is_tied or rival.strain == strain
      } else {
        best[end] = Cutting { strain, last_start: start, is_tied: before.is_tied }
      }
    }
  }

  best
}

// How unnatural it is to read these terms as one clause, or none if they can't be one.
fn strain_of(terms: [Term], is_first: Bool) -> Int? {
  clause = gather(terms)
  states = clause.states()
  if states.is_empty() or (is_first and clause.is_continued) { return none }
  if not states.all(state => clause.parts.all(part => can_be(part, state))) { return none }
  if not is_safe_order(terms) { return none }

  runs = terms.chunks_by(sort_of)
  commas_inside = runs[1..].count(run => run[0].follows_comma)
  scattered_parts = max(0, runs.count(run => run[0].sense is :part(_)) - 1)
  if runs.count(run => run[0].is_place()) > 1 { return none }
  3 * commas_inside + 2 * (scattered_parts + states.size - 1) + Int(clause.is_continued)
}

type Sort = place | part | state

fn sort_of(term: Term) -> Sort {
  match term.sense {
    :place(_) | :line(_) => :place
    :part(_) => :part
    :state(_) => :state
  }
}

// "The fallen 12 is fixed" is a repair. "12 fixed, fallen again" isn't, and "12 fallen, done" may
// not be. A bare "OK" may only be a greeting, unless it follows poles of which nothing worse was
// said.
fn is_safe_order(terms: [Term]) -> Bool {
  var has_place = false, has_damage = false, has_repair = false
  is_continued = not terms.any(term => term.is_place())
  for at, term in terms {
    match term.sense {
      :place(_) => has_place = true
      :state(:ok) if has_damage or not (has_place or (is_continued and at > 0)) => return false
      :state(state) if state.role == :repair => {
        if has_damage and term.follows_comma { return false }
        has_repair = true
      }
      :state(_) if has_repair => return false
      :state(_) => has_damage = true
      else => continue
    }
  }

  // A clause that names neither a pole nor a part is about nothing.
  not is_continued or terms.any(term => term.sense is :part(_))
}

fn gather(terms: [Term]) -> Clause {
  claim every label: Text {
    if names_pole(terms, label) { result.names_pole(label) }
  }

  claim result.is_continued == result.places.is_empty()

  var clause = Clause { extent: terms[0].extent }
  for term in terms {
    clause.extent.end = term.extent.end

    match term.sense {
      :place(place) => clause.places.push(place)
      :part(part) => clause.parts.push(part)
      :state(state) if state.role == :repair => clause.repairs.push(state)
      :state(state) => clause.damages.push(state)
      :line(_) => continue
    }
  }

  clause.is_continued = clause.places.is_empty()
  clause
}

// The fault that a word names all by itself.
table fault_of(meaning: Meaning) -> Fault? {
  :pole or :fallen or :erected   => :down
  :leaning or :straightened      => :leaning
  :crossarm                      => :crossarm
  :wire or :snapped or :restrung => :wire
  else                           => none
}

fn can_be(part: Meaning, state: Meaning) -> Bool {
  match fault_of(state) {
    none => true
    some(:wire) => part == :wire
    some(_) => part == :pole
  }
}

pub fn Clause.is_repair(self) -> Bool { not @repairs.is_empty() }

pub fn Clause.states(self) -> List<Meaning> { @damages + @repairs }

// "Bali" or "replaced" can be said of any part, and "tumba" only of a pole.
pub fn Clause.fits_any_part(self) -> Bool { @states().all(state => fault_of(state) is none) }

// Whether its repairs would put right all of its damage. Splicing a wire doesn't raise a pole.
pub fn Clause.is_all_mended(self) -> Bool {
  @damages.all(damage => @repairs.any(repair => mends(fault_of(repair), fault_of(damage))))
}

table mends(repaired: Fault?, damaged: Fault?) -> Bool {
  none        | _              => true
  _           | none           => true
  some(:down) | some(:leaning) => true
  _           | _              => repaired == damaged
}

// The faults that the clause reports or repairs. There are none if it doesn't say.
pub fn Clause.faults(self) -> List<Fault> {
  states = @states()
  var faults = states.filter_map(fault_of)
  if faults.is_empty() { faults = @parts.filter_map(fault_of) }

  // "12 bali", "12 replaced" and "sira poste 12" are about the pole itself. "12 sira" may not be.
  is_of_pole = states.any(state => state is :down | :broken | :replaced)
    or (states.has(:damaged) and @places.any(place => place.is_called_pole))
  if is_of_pole and faults.all(fault => fault == :leaning) { faults.push(:down) }

  // A new pole stands straight.
  if @is_repair() and faults.has(:down) { faults.push(:leaning) }
  Fault.all.filter(fault => faults.has(fault))
}
