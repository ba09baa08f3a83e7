// Each truck's record: what was sent on it, what became of that, and its queries.
import ./clock { stamp_text }
import ./cover { Cargo, Cover, Fate, Tracked }
import ./crossarms { is_on_line_with_crossarms }
import ./lines { Line }
import ./reports { Fault, Job }
import ./trucks { Item, Trip }
import ./wording { load_text }
import ./work { Load, Work }
import ./work_spec { needs_doing, takes }

pub data Manifest { trip: Trip, jobs: List<Tracked> }

// The truck that left last comes first.
pub fn manifests_of(cover: Cover) -> List<Manifest> {
  cover.tracked
    .group_by(it => it.cargo.trip)
    .map((trip, jobs) => Manifest { trip, jobs })
    .sorted_by(manifest => (-manifest.trip.left, -manifest.trip.number))
}

pub fn load_of(items: [Item]) -> Load {
  Load {
    poles: items.count(item => item.job.fault == :down),
    crossarms: items.count(item => item.job.fault == :crossarm or item.crossarm == :included),
    wire_meters: items.sum(item => Int(item.wire_meters)),
  }
}

pub fn Manifest.load_as_sent(self) -> Load { load_of(@jobs.map(it => it.cargo.item)) }

// Gives "Replace pole: Bato 3".
pub fn job_text(item: Item) -> Text { "{item.job.fault.job}: {item.job.line} {item.job.place()}" }

pub fn fate_text(fate: Fate) -> Text {
  match fate {
    :out => "out"
    :used(_) => "used"
    :spare => "spare"
    :taken_off(whereabouts) => "taken off: {whereabouts.label.lower_ascii()}"
  }
}

pub data SpareQuery { trip: Trip, spares: List<Tracked> }

// A straightening takes no materials, so it leaves nothing to ask about.
fn has_spare_materials(it: Tracked) -> Bool {
  it.fate == :spare and it.cargo.item.job.fault != :leaning
}

pub fn spare_queries_for(cover: Cover) -> List<SpareQuery> {
  // All that's spare is in its truck's query, and nothing else is. No truck has two.
  claim every it in cover.tracked {
    if it.fate == :spare and it.cargo.item.job.fault != :leaning {
      any query in result { query.trip == it.cargo.trip and query.spares.has(it) }
    }
  }

  claim every query in result {
    not query.spares.is_empty() and every it in query.spares {
      cover.tracked.has(it) and it.fate == :spare and it.cargo.trip == query.trip
    }
  }

  claim every later in 0..result.size {
    every earlier in 0..later { result[earlier].trip != result[later].trip }
  }

  cover.tracked.filter(has_spare_materials)
    .group_by(it => it.cargo.trip)
    .map((trip, spares) => SpareQuery { trip, spares })
}

pub fn SpareQuery.title(self) -> Text {
  "{@trip.name()} has {load_text(load_of(@spares.map(it => it.cargo.item)))} spare"
}

// The poles that left without a crossarm because one was on a truck, where that job has since
// turned out to be closed. While it's open, the crossarm is still covered, or is to load again.
pub fn stranded_poles(work: Work, lines: [Line]) -> List<Cargo> {
  work.cover.tracked.filter(it => is_stranded(it, work, lines)).map(it => it.cargo)
}

fn is_stranded(it: Tracked, work: Work, lines: [Line]) -> Bool {
  it.fate == :out
    and it.cargo.item.crossarm == :sent_ahead
    and it.cargo.job is some(pole)
    and is_on_line_with_crossarms(pole, lines)
    and work.board.status(pole.crossarm()) != :open
}

// A fallen pole on a line with crossarms gets neither no crossarm nor two, unless it left before
// the line was listed so, or the clerk is asked.
pub proof fn a_new_pole_has_one_crossarm(work: Work, lines: [Line], pole: Job) {
  require 0 <= pole.line < lines.size and lines[pole.line].has_crossarms
  require pole.fault == :down and work.board.status(pole) == :open

  spec line = lines[pole.line]
  spec to_load = [pole, pole.crossarm()].count(
    job => needs_doing(work, line, job) and takes(job, line, work.cover, :crossarm)
  )
  spec has_one = to_load + Int(work.cover.covers(pole.crossarm())) == 1
  claim match work.cover.crossarm_with(pole) {
    none => has_one
    some(:included) => to_load == 0
    some(:sent_ahead) => has_one or any cargo in stranded_poles(work, lines) { cargo.job == pole }
    some(:not_needed) => to_load
      == Int(work.board.status(pole.crossarm()) == :open and not work.cover.covers(pole.crossarm()))
  }

  if work.cover.crossarm_with(pole) == :sent_ahead and not has_one {
    prove any it in work.cover.tracked { it.is_for(pole, :out) and is_stranded(it, work, lines) }
  }
}

pub fn stranded_title(pole: Cargo) -> Text {
  "{pole.trip.name()} may have no crossarm for {pole.item.job.line} {pole.item.job.place()}"
}

// This is for texting to the crew, so it has plain hyphens. It names each place, since a run such
// as "3-5" would change its meaning with the pole lists.
pub fn Manifest.text(self) -> Text {
  var text = "{@trip.name()}, left {stamp_text(@trip.left)}"
  for line, jobs in @jobs.group_by(it => it.cargo.item.job.line) {
    text.add("\n{line}")
    for fault in Fault.all {
      places = jobs.filter(it => it.cargo.item.job.fault == fault).map(place_with_fate)
      if not places.is_empty() { text.add("\n{fault.job}: {places.join(", ")}") }
    }
  }

  "{text}\nLoad as sent: {load_text(@load_as_sent())}"
}

fn place_with_fate(it: Tracked) -> Text {
  place = it.cargo.item.job.place().replace("–", "-")
  if it.fate == :out { place } else { "{place} ({fate_text(it.fate)})" }
}
