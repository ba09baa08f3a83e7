// Sends random trucks into random storms. The model follows README.md one repair at a time, and
// calls none of the page's rules.
import csv
import random
import ./cover { Fate }
import ./desk { Desk }
import ./dispatch { items_to_send }
import ./history { history_of }
import ./manifests { load_of }
import ./named_jobs { NamedJob }
import ./orders { work_orders }
import ./pipeline { run }
import ./plain_model { Spot, all_spots, is_open, materials, repairs, standing, time_of, to_do }
import ./random_storms { Feeder, StormSize, Told, desk_for, evening, pole_list, random_storm }
import ./reports { Fault }
import ./spreadsheet { as_csv }
import ./trucks { Crossarm, Item, Trip, Truck }

// One job on one truck. `extra` is how much more wire was sent than its span needs.
data Parcel {
  truck: Int,
  left: Int,
  spot: Spot,
  extra: Int,
  is_taken_off: Bool,
  crossarm: Crossarm,
}

// Most parcels are for something that was damaged at some time, and trucks leave on the hours at
// which texts are written, so that ties are common.
fn random_parcels(story: [Told], seed: Int) -> List<Parcel> {
  var rng = random.new(seed), parcels = List<Parcel>()
  damaged = all_spots().filter(spot => story.any(told => not standing([told], spot).is_empty()))
  for truck in 1..=rng.between(1, 4) {
    left = evening + 120 * rng.below(6) + rng.below(2)
    for spot in all_spots() {
      if not rng.chance(if damaged.has(spot) { 0.6 } else { 0.02 }) { continue }
      extra = [-1, 0, 0, 0, 10][rng.below(5)]

      // Any line may have been listed with crossarms when the truck left.
      crossarm = Crossarm.all[if spot.task == :pole { rng.below(3) } else { 0 }]
      parcels.push(Parcel { truck, left, spot, extra, is_taken_off: rng.chance(0.1), crossarm })
    }
  }

  parcels
}

fn next_for(spot: Spot, parcels: [Parcel], used: Map<Parcel, Int>) -> Parcel? {
  parcels
    .filter(it => it.spot == spot and not it.is_taken_off and not used.has(it))
    .filter(it => spot.task != :span or it.extra >= 0)
    .min_by(it => (it.left, it.truck))
}

fn modeled_fates(story: [Told], parcels: [Parcel]) -> List<Fate> {
  var used = Map<Parcel, Int>()
  for spot in Set.of(parcels.map(it => it.spot)) {
    for minute in Set.of(story.filter(told => repairs(told, spot, story)).map(time_of).sorted()) {
      before = story.filter(
        told => time_of(told) < minute
          or (time_of(told) == minute and not repairs(told, spot, story))
      )
      if is_open(before, spot) and next_for(spot, parcels, used) is some(it) and it.left <= minute {
        used[it] = minute
      }
    }
  }

  parcels.map(it => match used.get(it) {
    some(minute) => Fate.used(minute)
    none if it.is_taken_off => Fate.taken_off(:depot)
    none if is_open(story, it.spot) and next_for(it.spot, parcels, used) == it => Fate.out
    none => Fate.spare
  })
}

fn named(spot: Spot) -> NamedJob {
  poles = spot.feeder.poles()
  NamedJob {
    line: spot.feeder.title,
    pole: poles[spot.at],
    other_pole: if spot.task == :span { some(poles[spot.at + 1]) } else { none },
    fault: Fault.all[Int(spot.task)],
  }
}

fn trucks_of(parcels: [Parcel]) -> List<Truck> {
  parcels.group_by(it => it.truck).map((number, own) => Truck {
    trip: Trip { number, crew: "Ben", left: own[0].left },
    items: own.map(it => Item {
      job: named(it.spot),
      wire_meters: if it.spot.task == :span { u32(it.spot.feeder.meters + it.extra) } else { 0 },
      crossarm: it.crossarm,
      taken_off: if it.is_taken_off { some(:depot) } else { none },
    }),
  })
}

// The same lines, renamed, reversed and in another order, below a new one.
const relisted = """
  Virac: 201-203
  Baras (BR), 45 m: 104-101
  Bato Norte (BT, Bato), 60 m, 2 wires: 6-5, 4A, 4-1
  Miguel (San Miguel, SM), With Crossarms, 50 m: 3-1, 4-6
  """

test "each job on a truck fares as the model says, in any order of texts or poles" (
  seed: u32,
  size: StormSize,
) {
  story = random_storm(seed, size)
  parcels = random_parcels(story, seed)
  for shuffle, list in [pole_list, relisted] {
    desk = Desk { ..desk_for(story, seed + shuffle), pole_list: list, trucks: trucks_of(parcels) }
    tracked = run(desk).work.cover.tracked.sorted_by(it => (it.cargo.trip.number, it.cargo.slot))
    expect tracked.map(it => it.fate) == modeled_fates(story, parcels)
  }
}

test "each open job is on the model's truck, or else to load" (seed: u32, size: StormSize) {
  story = random_storm(seed, size)
  parcels = random_parcels(story, seed)
  fates = modeled_fates(story, parcels)
  var covering = Map<Spot, Text>(), bare = List<Spot>()
  for at, it in parcels {
    if fates[at] != :out { continue }
    covering[it.spot] = "Truck {it.truck} (Ben)"
    if it.spot.task == :pole and it.crossarm != :included { bare.push(it.spot) }
  }

  storm = run(Desk { ..desk_for(story, seed), trucks: trucks_of(parcels) })
  rows = csv.rows(as_csv(work_orders(storm, history_of(storm)), 0), ',')
  jobs = Feeder.all.flat_map(feeder => to_do(story, feeder, covered: covering.keys(), bare: bare))
  expect rows[1..].filter(row => not row[1].is_empty()).map(row => "{row[1]}|{row[8]}")
    == jobs.map(spot => "{spot.place()}|{covering.get(spot) else ""}")

  // A clerk who ticks everything sends just the rest.
  rest = jobs.filter(spot => not covering.has(spot))
  items = items_to_send(storm, all_spots().map(named))
  expect items.map(item => item.job) == rest.map(named)
  for load in [storm.work.total, load_of(items)] {
    expect [load.poles, load.crossarms, load.wire_meters]
      == materials(rest, covered: covering.keys())
  }
}
