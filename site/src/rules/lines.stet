// A power line is a row of poles, in the order in which they stand. Their numbers say nothing about
// that order: 12A may stand between 12 and 13, and 40 may come before 39.
import ./words { phrase_key }

pub type Line {
  pub readonly name: Text,
  // What else the crews call it.
  pub readonly aliases: List<Text>,
  // Its name and its aliases, in the form in which names are compared.
  pub readonly name_keys: List<Text>,
  pub readonly poles: List<Text>,
  // The meters of wire that it takes to restring from one pole to the next.
  pub readonly wire_per_span: u32,
  // Whether every pole carries a crossarm, which doesn't survive a fall.
  pub readonly has_crossarms: Bool,
}
  claim are_distinct(@poles)

spec fn are_distinct(poles: [Text]) -> Bool {
  every later in 0..poles.size {
    every earlier in 0..later { poles[earlier] != poles[later] }
  }
}

pub fn Line.new(
  name: Str,
  take aliases: List<Text>,
  wire_per_span: u32,
  has_crossarms: Bool,
) -> Line {
  name_keys = [phrase_key(name)].list() + aliases.map(alias => phrase_key(alias))
  Line { name, aliases, name_keys, poles: [], wire_per_span, has_crossarms }
}

// Adds a pole at the far end. Returns false if the line has it already.
pub fn Line.add(edit self, pole: Text) -> Bool {
  claim result == not old @poles.has(pole)
  claim if result { @poles == old @poles + [pole] } else { identical(self, old self) }

  if @poles.has(pole) { return false }
  @poles.push(pole)
  true
}

// Neighboring poles, by their positions on a line. Both ends are included.
pub data Stretch { first: Size, last: Size } where first <= last

// Finds the poles from one end of a range to the other, whichever end is named first.
pub fn Line.stretch(self, from: Text, to: Text) -> Stretch? {
  claim (result is none) == (not @poles.has(from) or not @poles.has(to))
  claim if result is some(found) { found.last < @poles.size }

  start = try @poles.find(from)
  end = try @poles.find(to)
  Stretch { first: min(start, end), last: max(start, end) }
}

pub fn Stretch.poles(self) -> List<Int> {
  claim every at: Int { result.has(at) == (@first <= at <= @last) }

  List.filled_by(@last - @first + 1, i => @first + i)
}

// A span has the position of the pole that it starts from. These have both ends in the stretch.
pub fn Stretch.spans(self) -> List<Int> {
  claim every at: Int { result.has(at) == (@first <= at and at + 1 <= @last) }

  List.filled_by(@last - @first, i => @first + i)
}

pub proof fn a_range_covers_exactly_the_poles_between_its_ends(line: Line, from: Size, to: Size) {
  require from < line.poles.size and to < line.poles.size
  claim line.stretch(line.poles[from], line.poles[to]) is some(found) and every at: Int {
    found.poles().has(at) == (from <= at <= to or to <= at <= from)
  }
}
