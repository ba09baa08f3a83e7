// What a random storm should come to. It goes by README.md, and calls none of the page's rules.
import ./random_storms { Feeder, News, Saying, Told, paste_order }

pub table Task | title: Str {
  pole         | "Replace pole"
  lean         | "Straighten pole"
  arm          | "Replace crossarm"
  span         | "Restring wire"
}

table tasks_of(news: News) -> List<Task> {
  :fallen                      => [:pole]
  :erected                     => [:pole, :lean]
  :leaning or :straightened    => [:lean]
  :arm_broken or :arm_replaced => [:arm]
  :wire_cut or :restrung       => [:span]
  :all_ok                      => [:pole, :lean, :arm, :span]
}

pub data Spot { feeder: Feeder, at: Int, task: Task }

pub fn spots_on(feeder: Feeder) -> List<Spot> {
  var spots = List<Spot>()
  for at in 0..feeder.poles().size {
    for task in Task.all { spots.push(Spot { feeder, at, task }) }
  }

  spots[..spots.size - 1]
}

pub fn all_spots() -> List<Spot> { Feeder.all.flat_map(feeder => spots_on(feeder)) }

pub fn Spot.place(self) -> Text {
  poles = @feeder.poles()
  if @task == :span { "{poles[@at]}–{poles[@at + 1]}" } else { poles[@at] }
}

fn is_damage(news: News) -> Bool { news is :fallen | :leaning | :arm_broken | :wire_cut }

fn is_about(saying: Saying, spot: Spot) -> Bool {
  if saying.feeder != spot.feeder or not tasks_of(saying.news).has(spot.task) { return false }
  poles = spot.feeder.poles()
  (some(from), some(to)) = (poles.find(saying.from), poles.find(saying.to)) else return false
  min(from, to) <= spot.at and spot.at + Int(spot.task == :span) <= max(from, to)
}

fn damages(told: Told, spot: Spot) -> Bool {
  told.fate == :delivered and told.sayings.any(it => is_damage(it.news) and is_about(it, spot))
}

fn says_repaired(told: Told, spot: Spot) -> Bool {
  told.fate == :delivered
    and told.dated != :in_doubt
    and not damages(told, spot)
    and told.sayings.any(it => is_about(it, spot))
}

// On a line with crossarms, a fallen pole's repair is its crossarm's too.
pub fn repairs(told: Told, spot: Spot, story: [Told]) -> Bool {
  if says_repaired(told, spot) { return true }
  pole = Spot { ..spot, task: :pole }
  spot.task == :arm
    and spot.feeder.has_crossarms()
    and says_repaired(told, pole)
    and not damages(told, spot)
    and story.any(fall => damages(fall, pole) and time_of(fall) <= time_of(told))
}

pub fn time_of(told: Told) -> Int {
  // No text here is 12 hours late, so the latest that a time can be is the true one.
  if told.dated is :timed | :am_or_pm | :with_strange_word { told.written } else { told.arrived }
}

pub fn was_repaired(story: [Told], spot: Spot) -> Bool {
  story.any(told => repairs(told, spot, story))
}

// The texts that tell of the damage, and are later than all of its repairs.
pub fn standing(story: [Told], spot: Spot) -> List<Told> {
  story.filter(
    told => damages(told, spot)
      and story.all(other => not repairs(other, spot, story) or time_of(other) < time_of(told))
  )
}

pub fn is_open(story: [Told], spot: Spot) -> Bool {
  standing(story, spot).any(told => told.dated == :timed or not was_repaired(story, spot))
}

// `covered` has the jobs that are on trucks, and `bare` those of the poles that have no crossarm.
pub fn to_do(
  story: [Told],
  feeder: Feeder,
  covered: List<Spot> = [],
  bare: List<Spot> = [],
) -> List<Spot> {
  spots_on(feeder).filter(spot => {
    pole = Spot { ..spot, task: :pole }
    is_part_of_pole = spot.task == :lean
      or (spot.task == :arm
        and feeder.has_crossarms()
        and not covered.has(spot)
        and not bare.has(pole))
    is_open(story, spot) and not (is_part_of_pole and is_open(story, pole))
  })
}

// The poles, crossarms and meters of wire.
pub fn materials(spots: [Spot], covered: List<Spot> = []) -> List<Int> {
  [
    spots.count(spot => spot.task == :pole),
    spots.count(spot => spot.task == :arm) + spots.count(
      spot => spot.task == :pole
        and spot.feeder.has_crossarms()
        and not covered.has(Spot { ..spot, task: :arm })
    ),
    spots.sum(spot => if spot.task == :span { spot.feeder.meters } else { 0 }),
  ]
}

// Each query on a text, after the time that what it's about arrived.
pub fn queries_on(told: Told, story: [Told]) -> List<(Int, Text)> {
  match told.fate {
    :delivered => questions_on(told, story).map(title => (told.arrived, title))
    :missing_end(3) if repeats_a_part(told, story) => [
      (told.arrived, "Where is part 2 of 3?"),
      (told.arrived, "Where is part 1 of 3?"),
    ]
    :missing_end(parts) => [(told.arrived, "Where is part {parts} of {parts}?")]
    :late_end(parts, delay) => [
      (told.arrived, "Where is part {parts} of {parts}?"),
      (told.arrived + delay, "Where is part 1 of {parts}?"),
    ]
  }
}

// A part that says just what one of the crew's earlier texts did may only have come again.
fn repeats_a_part(told: Told, story: [Told]) -> Bool {
  story.any(
    other => other.sender == told.sender
      and paste_order(other, story) < paste_order(told, story)
      and (other.fate == :delivered or (other.arrived - told.arrived).abs() > 60)
      and other.parts.any(part => told.parts.has(part))
  )
}

fn questions_on(told: Told, story: [Told]) -> List<Text> {
  var titles = Set<Text>()
  for saying in told.sayings {
    if not saying.feeder.poles().has(saying.to) {
      titles.add("{saying.feeder.title} has no pole {saying.to}")
    } else if saying.from == saying.to and saying.news is :wire_cut | :restrung {
      titles.add("Which side of {saying.feeder.title} {saying.to} is the wire on?")
    }
  }

  if told.dated == :with_strange_word { titles.add("What's meant by “khpon”?") }
  if told.dated == :in_doubt {
    titles.add("When was this written?")
  } else if all_spots().any(spot => standing(story, spot).has(told) and not is_open(story, spot)) {
    titles.add("Is this new damage, or old news?")
  }

  titles.keys()
}
