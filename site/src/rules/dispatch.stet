// What the clerk does with trucks: sends one, takes a job off it, or deletes it.
import unicode
import ./cover { Cargo, Cover, Tracked }
import ./desk { Desk }
import ./lines { Line }
import ./named_jobs { NamedJob, name_job }
import ./pipeline { Storm }
import ./reports { Job }
import ./trucks { Item, Trip, Truck, Whereabouts }
import ./work { crossarm_for, faults_at }
import ./work_spec { needs_doing }

pub table Refusal | reason: Str {
  no_job          | "Tick at least one job that's still to load."
  no_crew         | "Name the crew."
  not_left_yet    | "That time is after now. A truck can't have left in the future."
}

pub spec fn is_to_load(storm: Storm, job: Job) -> Bool {
  0 <= job.line < storm.lines.size
    and needs_doing(storm.work, storm.lines[job.line], job)
    and not storm.work.cover.covers(job)
}

// Those of the ticked jobs that are still to load, in the order of the work orders.
fn jobs_to_send(storm: Storm, ticked: [NamedJob]) -> List<Job> {
  claim every job: Job {
    result.count_of(job)
      == Int(is_to_load(storm, job) and any named in ticked { named.job_in(storm.lines) == job })
  }

  listed = Set.of(ticked.filter_map(named => named.job_in(storm.lines))).keys()
  prove every job: Job {
    listed.has(job) == any named in ticked { named.job_in(storm.lines) == job }
  }

  prove every job: Job { listed.count_of(job) == Int(listed.has(job)) }
  to_load = listed.filter(job => is_still_to_load(storm, job))
  prove every job: Job {
    to_load.count_of(job) == Int(listed.has(job) and is_to_load(storm, job))
  }

  to_load.sorted_by(job => (job.line, job.at, Int(job.fault)))
}

fn is_still_to_load(storm: Storm, job: Job) -> Bool {
  claim result == is_to_load(storm, job)

  line = storm.lines.get(job.line) else return false
  faults_at(storm.work, job.line, line, job.at).has(job.fault) and not storm.work.cover.covers(job)
}

spec fn is_item_for(item: Item, job: Job, lines: [Line], cover: Cover) -> Bool {
  if not 0 <= job.line < lines.size { return false }
  line = lines[job.line]
  item.job.line == line.name
    and item.job.is_at(line, job)
    and item.wire_meters == Int(job.fault == :wire) * line.wire_per_span
    and (item.crossarm != :not_needed) == (job.fault == :down and line.has_crossarms)
    and (item.crossarm == :sent_ahead)
      == (item.crossarm != :not_needed and cover.covers(job.crossarm()))
    and item.taken_off is none
}

fn item_for(job: Job, lines: [Line], cover: Cover) -> Item {
  claim is_item_for(result, job, lines, cover)

  line = lines[job.line]
  Item {
    job: name_job(line, job),
    wire_meters: if job.fault == :wire { line.wire_per_span } else { 0 },
    crossarm: crossarm_for(job, line, cover),
  }
}

// What a truck would take, if it were sent now.
pub fn items_to_send(storm: Storm, ticked: [NamedJob]) -> List<Item> {
  spec jobs = jobs_to_send(storm, ticked)
  claim result.size == jobs.size
    and every i, job in jobs { is_item_for(result[i], job, storm.lines, storm.work.cover) }

  jobs_to_send(storm, ticked).map(job => item_for(job, storm.lines, storm.work.cover))
}

// Here and below, `storm` is what the desk comes to. `left` and `now` are minutes.
pub fn send(edit desk: Desk, storm: Storm, ticked: [NamedJob], crew: Str, left: Int, now: Int) {
  claim fails
    == (items_to_send(storm, ticked).is_empty() or unicode.trim(crew).is_empty() or left > now)
  claim if fails { identical(desk, old desk) }
  claim identical(desk, Desk { ..old desk, trucks: desk.trucks, trucks_sent: desk.trucks_sent })
  claim if succeeds {
    trip = Trip { number: desk.trucks_sent, crew: unicode.trim(crew), left }
    desk.trucks_sent == old desk.trucks_sent + 1
      and desk.trucks == old desk.trucks + [Truck { trip, items: items_to_send(storm, ticked) }]
  }

  items = items_to_send(storm, ticked)
  if items.is_empty() { fail Refusal.no_job }
  if unicode.trim(crew).is_empty() { fail Refusal.no_crew }
  if left > now { fail Refusal.not_left_yet }
  desk.trucks_sent += 1
  trip = Trip { number: desk.trucks_sent, crew: unicode.trim(crew), left }
  desk.trucks.push(Truck { trip, items })
}

pub fn can_be_taken_off(it: Tracked) -> Bool { it.fate is :out | :spare }

// This does nothing if the cargo has been used or taken off since the clerk saw it.
pub fn take_off(edit desk: Desk, storm: Storm, cargo: Cargo, whereabouts: Whereabouts) {
  claim identical(desk, Desk { ..old desk, trucks: desk.trucks })

  // Just that item is taken off, and every truck keeps all that was sent on it.
  spec is_unused = any it in storm.work.cover.tracked {
    it.cargo == cargo and it.fate is :out | :spare
  }

  claim desk.trucks.size == old desk.trucks.size and every at, before in old desk.trucks {
    after = desk.trucks[at]
    after.trip == before.trip
      and after.items.size == before.items.size
      and every slot, item in before.items {
        is_taken_off = is_unused and before.trip == cargo.trip and slot == cargo.slot
        after.items[slot]
          == if is_taken_off { Item { ..item, taken_off: whereabouts } } else { item }
      }
  }

  if not storm.work.cover.tracked.any(it => it.cargo == cargo and can_be_taken_off(it)) { return }
  for edit truck in desk.trucks {
    if truck.trip == cargo.trip { truck.items[cargo.slot].taken_off = whereabouts }
  }
}

pub fn delete_truck(edit desk: Desk, trip: Trip) {
  claim identical(desk, Desk { ..old desk, trucks: desk.trucks })
  claim desk.trucks == (old desk.trucks).filter(truck => truck.trip != trip)

  desk.trucks.retain(truck => truck.trip != trip)
}
