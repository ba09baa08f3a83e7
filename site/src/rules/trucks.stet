// What has gone out on trucks, as the clerk entered it. What became of it is worked out in cover.
import json { Json }
import ./named_jobs { NamedJob }

// `left` is the minute at which the truck left the depot.
pub data Trip { number: Int, crew: Text, left: Int }
pub Trip is Json

pub fn Trip.name(self) -> Text { "Truck {@number} ({@crew})" }

pub table Whereabouts | label: Str {
  depot               | "Back at the depot"
  elsewhere           | "Used elsewhere"
}

pub Whereabouts is Json

// How a pole for a line with crossarms was to get one: with it, or from a job that was already on a
// truck. Every other item's is `not_needed`.
pub type Crossarm = not_needed | included | sent_ahead
pub Crossarm is Json

// One job on a truck. A pole or a crossarm is always one, so only wire has an amount.
pub data Item {
  job: NamedJob,
  wire_meters: u32 = 0,
  crossarm: Crossarm = :not_needed,
  taken_off: Whereabouts? = none,
}

pub Item is Json

pub data Truck { trip: Trip, items: List<Item> }
pub Truck is Json
