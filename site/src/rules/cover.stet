// Works out what became of each thing on a truck, and so which open jobs are covered.
import ./lines { Line }
import ./replay { Board }
import ./reports { Job }
import ./trucks { Crossarm, Item, Trip, Truck, Whereabouts }

// An item, with its position on its truck, and the job that it will do for by today's pole lists.
pub data Cargo { trip: Trip, slot: Int, item: Item, job: Job? }

// What's `out` covers its job. What's `used` has the minute of the repair that used it.
pub type Fate = out | used(minute: Int) | spare | taken_off(Whereabouts)

pub data Tracked { cargo: Cargo, fate: Fate }

pub type Cover { pub readonly tracked: List<Tracked>, covering: Map<Job, Cargo> }
  // A job is covered by one item or by none, and that's the item that's named for it.
  claim every job: Job {
    @tracked.count(it => it.is_for(job, :out)) == Int(@covering.has(job))
  }
  claim every it in @tracked {
    if it.fate == :out { it.cargo.job is some(job) and @covering.get(job) == it.cargo }
  }

pub spec fn Tracked.is_for(self, job: Job, fate: Fate) -> Bool {
  @cargo.job == job and @fate == fate
}

spec fn Tracked.is_used_by(self, job: Job, minute: Int) -> Bool {
  @cargo.job == job and @fate is :used(at) and at == minute
}

pub fn Cover.covers(self, job: Job) -> Bool { @covering.has(job) }

pub fn Cover.trip_for(self, job: Job) -> Trip? { @covering.get(job)?.trip }

// This is none if no truck covers the job.
pub fn Cover.crossarm_with(self, pole: Job) -> Crossarm? { @covering.get(pole)?.item.crossarm }

fn job_for(item: Item, lines: [Line]) -> Job? {
  claim every job: Job {
    (result == job)
      == (item.job.job_in(lines) == job
        and (job.fault != :wire or item.wire_meters >= lines[job.line].wire_per_span))
  }

  job = try item.job.job_in(lines)
  if job.fault == :wire and item.wire_meters < lines[job.line].wire_per_span { return none }
  job
}

fn cargo_of(truck: Truck, lines: [Line]) -> List<Cargo> {
  claim result.size == truck.items.size and every slot, item in truck.items {
    result[slot] == Cargo { trip: truck.trip, slot, item, job: job_for(item, lines) }
  }

  List.filled_by(truck.items.size, slot => {
    item = truck.items[slot]
    Cargo { trip: truck.trip, slot, item, job: job_for(item, lines) }
  })
}

// Every truck's items, in the order in which they get their turn at a job.
pub fn in_order_left(trucks: [Truck], lines: [Line]) -> List<Cargo> {
  claim is_permutation(result, trucks.flat_map(truck => cargo_of(truck, lines)))
  claim every later in 0..result.size {
    every earlier in 0..later {
      (first, second) = (result[earlier].trip, result[later].trip)
      first.left < second.left or (first.left == second.left and first.number <= second.number)
    }
  }

  trucks
    .flat_map(truck => cargo_of(truck, lines))
    .sorted_by(cargo => (cargo.trip.left, cargo.trip.number))
}

// A repair closed its job in this minute, after the truck left, and used nothing that's `ahead`.
spec fn could_be_used(cargo: Cargo, minute: Int, ahead: [Tracked], board: Board) -> Bool {
  cargo.job is some(job)
    and board.closed_at(job).has(minute)
    and cargo.trip.left <= minute
    and every other in ahead { not other.is_used_by(job, minute) }
}

// Its job is open, and nothing that's `ahead` covers it.
spec fn is_needed(cargo: Cargo, ahead: [Tracked], board: Board) -> Bool {
  cargo.job is some(job)
    and board.status(job) == :open
    and every other in ahead { not other.is_for(job, :out) }
}

spec fn has_its_fate(it: Tracked, ahead: [Tracked], board: Board) -> Bool {
  if it.cargo.item.taken_off is some(whereabouts) { return it.fate == :taken_off(whereabouts) }
  if it.fate is :used(first) {
    return could_be_used(it.cargo, first, ahead, board) and every minute: Int {
      if could_be_used(it.cargo, minute, ahead, board) { first <= minute }
    }
  }

  (every minute: Int { not could_be_used(it.cargo, minute, ahead, board) })
    and it.fate == if is_needed(it.cargo, ahead, board) { :out } else { :spare }
}

pub spec fn is_cover_for(cover: Cover, cargo: [Cargo], board: Board) -> Bool {
  cover.tracked.size == cargo.size and every i, it in cover.tracked {
    it.cargo == cargo[i] and has_its_fate(it, cover.tracked[..i], board)
  }
}

pub fn cover_for(all_cargo: [Cargo], board: Board) -> Cover {
  claim is_cover_for(result, all_cargo, board)

  var tracked = List<Tracked>(), covering = Map<Job, Cargo>(), spent = Set<(Job, Int)>()
  for at, cargo in all_cargo {
    invariant tracked.size == at and every i, it in tracked {
      it.cargo == all_cargo[i] and has_its_fate(it, tracked[..i], board)
    }

    invariant are_taken_by(tracked, covering, spent)

    fate = fate_of(cargo, board, covering, spent)
    proof fate_of_gives_its_fate(Tracked { cargo, fate }, tracked, board, covering, spent)
    match (cargo.job, fate) {
      (some(job), :out) => covering[job] = cargo
      (some(job), :used(minute)) => spent.add((job, minute))
      else => {}
    }

    tracked.push(Tracked { cargo, fate })
  }

  Cover { tracked, covering }
}

// `covered` and `spent` are the jobs and the repairs that the items ahead of this one have taken.
fn fate_of(cargo: Cargo, board: Board, covered: Map<Job, Cargo>, spent: Set<(Job, Int)>) -> Fate {
  if cargo.item.taken_off is some(whereabouts) { return :taken_off(whereabouts) }
  job = cargo.job else return :spare
  repairs = board.closed_at(job).filter(it => cargo.trip.left <= it and not spent.has((job, it)))
  if repairs.min() is some(minute) { return :used(minute) }
  if board.status(job) == :open and not covered.has(job) { :out } else { :spare }
}

spec fn are_taken_by(ahead: [Tracked], covered: Map<Job, Cargo>, spent: Set<(Job, Int)>) -> Bool {
  every job: Job {
    covered.has(job) == (any it in ahead { it.is_for(job, :out) }) and every minute: Int {
      spent.has((job, minute)) == any it in ahead { it.is_used_by(job, minute) }
    }
  }
}

proof fn fate_of_gives_its_fate(
  it: Tracked,
  ahead: [Tracked],
  board: Board,
  covered: Map<Job, Cargo>,
  spent: Set<(Job, Int)>,
) {
  require are_taken_by(ahead, covered, spent)
    and it.fate == fate_of(it.cargo, board, covered, spent)
  claim has_its_fate(it, ahead, board)
}

// No job has two trucks, and one that's open has a truck exactly if some truck has its materials
// to hand. That's the first such truck to leave.
pub proof fn an_open_job_is_covered_once_or_to_load(
  cover: Cover,
  cargo: [Cargo],
  board: Board,
  job: Job,
) {
  require is_cover_for(cover, cargo, board)
  claim cover.tracked.count(it => it.is_for(job, :out)) == Int(cover.covers(job))
  claim cover.covers(job)
    == (board.status(job) == :open
      and any it in cover.tracked { it.is_for(job, :out) or it.is_for(job, :spare) })
  claim every later in 0..cover.tracked.size {
    every earlier in 0..later {
      not (cover.tracked[earlier].is_for(job, :spare) and cover.tracked[later].is_for(job, :out))
    }
  }
}

// An item has one fate, so it can't be used twice. Nor can one repair use two.
pub proof fn a_repair_uses_one_item_that_had_left(
  cover: Cover,
  cargo: [Cargo],
  board: Board,
  at: Size,
  minute: Int,
) {
  require is_cover_for(cover, cargo, board)
  require at < cargo.size and cover.tracked[at].fate == :used(minute)
  claim cargo[at].trip.left <= minute and cargo[at].item.taken_off is none
  claim cargo[at].job is some(job)
    and board.closed_at(job).has(minute)
    and every other, it in cover.tracked { other == at or not it.is_for(job, :used(minute)) }
}

// So a pole that's been put up never passes for one that's still on its truck.
pub proof fn nothing_stays_on_a_truck_while_a_repair_goes_without(
  cover: Cover,
  cargo: [Cargo],
  board: Board,
  kept: Tracked,
  job: Job,
  minute: Int,
) {
  require is_cover_for(cover, cargo, board)
  require cover.tracked.has(kept) and (kept.is_for(job, :out) or kept.is_for(job, :spare))
  require board.closed_at(job).has(minute) and kept.cargo.trip.left <= minute
  claim any it in cover.tracked { it.is_for(job, :used(minute)) }
}

pub spec fn are_alike(one: Board, other: Board) -> Bool {
  every job: Job {
    (one.status(job) == :open) == (other.status(job) == :open) and every minute: Int {
      one.closed_at(job).has(minute) == other.closed_at(job).has(minute)
    }
  }
}

// The first `count` fates depend only on which jobs are open, and on when each was closed.
pub proof fn alike_boards_give_the_same_fates(
  cargo: [Cargo],
  one: Cover,
  one_board: Board,
  other: Cover,
  other_board: Board,
  count: Size,
) {
  require is_cover_for(one, cargo, one_board) and is_cover_for(other, cargo, other_board)
  require are_alike(one_board, other_board) and count <= cargo.size
  claim one.tracked[..count] == other.tracked[..count]

  if count > 0 {
    alike_boards_give_the_same_fates(cargo, one, one_board, other, other_board, count - 1)
  }
}

pub proof fn same_items_have_the_same_crossarms(one: Cover, other: Cover) {
  require one.tracked == other.tracked
  claim every pole: Job { one.crossarm_with(pole) == other.crossarm_with(pole) }
}
