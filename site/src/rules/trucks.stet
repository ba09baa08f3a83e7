// What has gone out on trucks, as the clerk entered it. What became of it is worked out in cover.
import json { Json }
import ./named_jobs { NamedJob }

// `left` is the minute at which the truck left the depot.
pub data Trip { number: Int, crew: Text, left: Int }
pub Trip is Json

pub fn Trip.name(self) -> Text { "Truck {@number} ({@crew})" }

pub table Whereabouts | label: Str {
  depot               | "Back at the depot"
  elsewhere           | "Used elsewhere"
}

pub Whereabouts is Json

// One job on a truck. A pole or a crossarm is always one, so only wire has an amount.
pub data Item { job: NamedJob, wire_meters: u32 = 0, taken_off: Whereabouts? = none }
pub Item is Json

pub data Truck { trip: Trip, items: List<Item> }
pub Truck is Json
