// Finds the poles that a crew named, in the clerk's lists.
import ./issues { Issue }
import ./lines { Line, Stretch }
import ./reports { Fault, Job }
import ./terms { End, Place }

pub data Found { line: Int, stretch: Stretch }
pub type Location = found(Found) | queried(Issue)

// Whether an end of the place is on no list that it could be on.
pub spec fn is_unknown_end(label: Text, place: Place, lines: [Line]) -> Bool {
  (label == place.from.label or label == place.to.label) and every index, line in lines {
    if place.line is none or place.line == index { not line.poles.has(label) }
  }
}

pub spec fn has_unknown_end(place: Place, lines: [Line]) -> Bool {
  is_unknown_end(place.from.label, place, lines) or is_unknown_end(place.to.label, place, lines)
}

pub spec fn names_unknown_end(issue: Issue, place: Place, lines: [Line]) -> Bool {
  issue is :unknown_pole(_, label, line)
    and line == place.line
    and is_unknown_end(label, place, lines)
}

// Whether the pole at `at` on that line stands between the place's ends, or is one of them.
pub spec fn takes_in(place: Place, lines: [Line], line: Int, at: Int) -> Bool {
  0 <= line < lines.size
    and (place.line is none or place.line == line)
    and lines[line].stretch(place.from.label, place.to.label) is some(stretch)
    and stretch.first <= at <= stretch.last
}

pub fn locate(lines: [Line], place: Place) -> Location {
  require if place.line is some(named) { 0 <= named < lines.size }

  // Nothing is ever placed on a line that lacks one of its ends, or on another than the one named.
  claim if result is :found(found) {
    0 <= found.line < lines.size
      and (place.line is none or place.line == found.line)
      and has_both_ends(lines[found.line], place)
      and lines[found.line].stretch(place.from.label, place.to.label) == found.stretch
  }

  claim if place.line is some(named) {
    (result is :queried(:unknown_pole(_, _, _))) == not has_both_ends(lines[named], place)
      and (result is :found(_)) == has_both_ends(lines[named], place)
  }

  // Whether or not a line is named, an unknown pole is asked about, and no other is called unknown.
  claim has_unknown_end(place, lines) == (result is :queried(:unknown_pole(_, _, _)))
  claim if has_unknown_end(place, lines) {
    result is :queried(issue) and names_unknown_end(issue, place, lines)
  }

  if place.line is some(named) { return locate_on(lines[named], named, place) }

  candidates = List.filled_by(lines.size, i => i).filter(i => has_both_ends(lines[i], place))

  // Where lines share numbers, a slip on one line can look like a pole that only another has.
  if candidates is [only] and has_own_numbers(lines, only) {
    return locate_on(lines[only], only, place)
  }

  for end in [place.from, place.to] {
    if not lines.any(line => line.poles.has(end.label)) { return unknown(end, none) }
  }

  :queried(:which_line(place.extent, candidates))
}

fn has_both_ends(line: Line, place: Place) -> Bool {
  line.poles.has(place.from.label) and line.poles.has(place.to.label)
}

fn locate_on(line: Line, index: Int, place: Place) -> Location {
  stretch = line.stretch(place.from.label, place.to.label)
    else return unknown(if line.poles.has(place.from.label) { place.to } else { place.from }, index)

  :found(Found { line: index, stretch })
}

fn unknown(end: End, line: Int?) -> Location {
  :queried(:unknown_pole(end.extent, end.label, line))
}

fn has_own_numbers(lines: [Line], index: Int) -> Bool {
  own = Set.of(lines[index].poles)
  lines.count(line => line.poles.any(pole => own.has(pole))) == 1
}

pub spec fn Found.has(self, job: Job) -> Bool {
  job.line == @line and @stretch.first <= job.at and job.last_pole() <= @stretch.last
}

// A job for each pole in the place, or with wire, for each span that has both of its ends there.
pub fn Found.jobs(self, fault: Fault) -> List<Job> {
  spec last = if fault == :wire { @stretch.last - 1 } else { @stretch.last }
  claim every job: Job {
    result.has(job)
      == (job.line == @line and job.fault == fault and @stretch.first <= job.at <= last)
  }

  positions = if fault == :wire { @stretch.spans() } else { @stretch.poles() }
  var jobs = List<Job>()
  for done, at in positions {
    invariant every job: Job {
      jobs.has(job) == (job.line == @line and job.fault == fault and positions[..done].has(job.at))
    }

    jobs.push(Job { line: @line, at, fault })
  }

  jobs
}
