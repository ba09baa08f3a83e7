// What the crews' texts come down to, and what it means for a job to be outstanding.
import json { Json }

pub table Fault | job: Str           | damage: Str       | repair: Str {
  down          | "Replace pole"     | "pole down"       | "pole up"
  leaning       | "Straighten pole"  | "pole leaning"    | "pole straight"
  crossarm      | "Replace crossarm" | "crossarm broken" | "crossarm OK"
  wire          | "Restring wire"    | "wire down"       | "wire up"
}

pub Fault is Json

// One thing that can need doing. `at` is a position on the line, and wire runs from there to the
// next pole. Two reports are of the same damage if they have the same Job.
pub data Job { line: Int, at: Int, fault: Fault }

// Whether the job is at a pole, or on the wire to either side of it.
pub fn Job.touches(self, line: Int, at: Int) -> Bool {
  @line == line and (@at == at or (@fault == :wire and @at + 1 == at))
}

pub fn Job.pole(self) -> Job { Job { ..self, fault: :down } }

pub fn Job.crossarm(self) -> Job { Job { ..self, fault: :crossarm } }

// Wire needs a pole at each end.
pub spec fn Job.last_pole(self) -> Int {
  if @fault == :wire { @at + 1 } else { @at }
}

// One text's word on one job.
pub data Report {
  job: Job,
  is_repair: Bool,
  // In minutes. If the text's time isn't exact, this is the latest that it can have been written.
  written: Int,
  // Whether that time is sure enough to reopen a repair. `Reading.trust` decides.
  is_trusted: Bool = true,
  message_id: Int = 0,
}

pub fn Report.state(self) -> Str {
  if @is_repair { @job.fault.repair } else { @job.fault.damage }
}

// A job is outstanding if some report of the damage is known to be newer than every repair. This
// says nothing of the order in which reports arrive, or of how many there are.
pub spec fn is_outstanding(reports: [Report], job: Job) -> Bool {
  any damage in reports {
    damage.job == job and not damage.is_repair and every repair in reports {
      if repair.job == job and repair.is_repair {
        damage.is_trusted and repair.written < damage.written
      }
    }
  }
}

// Whether a repair from this minute closed the job, and didn't just find it finished. Damage from
// the same minute comes first.
pub spec fn is_closed_at(reports: [Report], job: Job, minute: Int) -> Bool {
  (any repair in reports {
    repair.job == job and repair.is_repair and repair.written == minute
  })
    and any damage in reports {
      damage.job == job
        and not damage.is_repair
        and damage.written <= minute
        and every earlier in reports {
          if earlier.job == job and earlier.is_repair and earlier.written < minute {
            damage.is_trusted and earlier.written < damage.written
          }
        }
    }
}
