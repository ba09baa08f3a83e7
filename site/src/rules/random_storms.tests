// Generates storms for the tests: what the crews mean to say, and the texts in which that arrives.
import random { Rng }
import ./clock { clock_text, minutes_a_day, stamp_text }
import ./desk { Desk }
import ./helpers { pasted, tonight }

// Two of the lines share their numbers, in different orders.
pub const pole_list = """
  Bato (BT), 60 m, 2 wires: 1-4, 4A, 5-6
  San Miguel (SM), 50 m, with crossarms: 6-4, 1-3
  Baras (BR), 45 m: 101-104
  """

pub table Feeder | title: Str   | alias: Str | meters: Int | row: Str {
  bato           | "Bato"       | "BT"       | 120         | "1 2 3 4 4A 5 6"
  san_miguel     | "San Miguel" | "sm"       | 50          | "6 5 4 1 2 3"
  baras          | "Baras"      | "br"       | 45          | "101 102 103 104"
}

pub fn Feeder.has_crossarms(self) -> Bool { self == :san_miguel }

pub fn Feeder.poles(self) -> List<Text> { @row.words().list().map(pole => "{pole}") }

pub type News =
  | fallen
  | leaning
  | arm_broken
  | wire_cut
  | erected
  | straightened
  | arm_replaced
  | restrung
  | all_ok

// In these, # stands for the poles, and % for the line.
table wordings(news: News) -> Str {
  :fallen       => "% # tumba|n2mba poste # sa %|% poles # down|sir bagsak # sa % po"
  :leaning      => "% # tagilid|% # leaning|nakahilig # sa %"
  :arm_broken   => "% # xarm bali|sira xarm # sa %|% crossarm # brkn"
  :wire_cut     => "% wire # cut|lagot kawad # sa %|% # putol linya"
  :erected      => "% # naitayo na|% poles # replaced|itinayo poste # sa %"
  :straightened => "% # naituwid na|% # plumbed"
  :arm_replaced => "% # xarm rplcd|npalitan na xarm # sa %"
  :restrung     => "% # restrung|naidugtong kawad # sa %|% wire # fixed"
  :all_ok       => "% # ok|% # ayos na po"
}

// One sentence. `to` may not be on the line.
pub data Saying { feeder: Feeder, from: Text, to: Text, news: News }

pub type Dated = timed | untimed | in_doubt | am_or_pm | with_strange_word
pub type Fate = delivered | missing_end(parts: Int) | late_end(parts: Int, delay: Int)

const datings: List<Dated> = [
  :timed, :timed, :timed, :untimed, :untimed, :in_doubt, :am_or_pm, :with_strange_word,
]

// One text, and the `rows` in which it reaches the depot.
pub data Told {
  sender: Text,
  written: Int,
  arrived: Int,
  dated: Dated,
  sayings: List<Saying>,
  fate: Fate = :delivered,
  rows: List<Text> = [],
  // The mark and the words of each part that arrives.
  parts: List<(Text, Text)> = [],
}

pub type StormSize = Int where 0 <= it <= 12

// The storms run past midnight. Their times fall on few hours, so that ties are common.
pub const evening = tonight + 1 - minutes_a_day - 4 * 60

pub fn random_storm(seed: Int, size: StormSize) -> List<Told> {
  var rng = random.new(seed), story = List<Told>()

  // It takes many texts about one pole for it to be repaired, doubted and repaired again.
  is_one_pole = seed % 3 == 2
  for index in 0..size {
    written = evening + 120 * rng.below(5)
    var told = Told {
      sender: pick(edit rng, "Ben|Ana|Kap \"Rosa\", Sr."),
      written,
      // Ten minutes between texts keeps one crew's split texts from being mixed up.
      arrived: written + 120 * rng.below(4) + 10 * index,
      dated: datings[rng.below(datings.size)],
      sayings: List.filled_by(rng.between(1, 2), _ => if is_one_pole {
        about_one_pole(edit rng)
      } else {
        random_saying(edit rng)
      }),
    }

    told.send(edit rng, told.words(edit rng), index)
    story.push(told)
  }

  story
}

fn pick(edit rng: Rng, choices: Str) -> Text {
  listed = choices.split('|').list()
  listed[rng.below(listed.size)]
}

fn about_one_pole(edit rng: Rng) -> Saying {
  Saying {
    feeder: :bato,
    from: "4A",
    to: "4A",
    news: if rng.chance(0.5) { :fallen } else { :erected },
  }
}

fn random_saying(edit rng: Rng) -> Saying {
  feeder = [Feeder.bato, :bato, :san_miguel, :san_miguel, :baras][rng.below(5)]
  poles = feeder.poles().join("|")
  Saying {
    feeder,
    from: pick(edit rng, poles),
    to: pick(edit rng, if rng.chance(0.1) { "9|4A|103" } else { poles }),
    news: News.all[rng.below(News.all.size)],
  }
}

fn Saying.words(self, edit rng: Rng) -> Text {
  letter = pick(edit rng, "||P|p")
  link = pick(edit rng, "-| - | hanggang | to | thru ")
  poles = if @from == @to { "{letter}{@from}" } else { "{letter}{@from}{link}{letter}{@to}" }
  line = pick(edit rng, "{@feeder.title}|{@feeder.title.lower_ascii()}|{@feeder.alias}")
  pick(edit rng, wordings(@news)).replace("#", poles).replace("%", line)
}

fn Told.words(self, edit rng: Rng) -> Text {
  body = @sayings.map(saying => saying.words(edit rng)).join(". ")
  (clock, hour) = (clock_text(@written), @written.floor_mod(minutes_a_day) / 60)
  military = "{clock.replace(":", "")}H"
  half = "{(hour + 11) % 12 + 1} {if hour < 12 { "am" } else { "pm" }}"
  time = pick(edit rng, "{military}|{clock}|{half}|{stamp_text(@written)}")
  match @dated {
    :timed => pick(edit rng, "{time} {body}|{body} {time}")
    :with_strange_word => pick(edit rng, "{time} khpon. {body}|{body} {time}. khpon")
    :untimed => body
    :am_or_pm => "{(hour + 11) % 12 + 1}:00 {body}"
    :in_doubt => pick(edit rng, "{time} {body}. 1730H|{clock_text(@arrived + 45)}H {body}")
  }
}

// Splits the text, and may lose a part, deliver one twice, or hold one up for hours.
fn Told.send(edit self, edit rng: Rng, text: Str, index: Int) {
  words = text.words().list().map(word => "{word}")
  total = rng.between(1, 3)
  if total == 1 {
    @rows = ["{stamp_text(@arrived)} {@sender}: {text}"]
    return
  }

  var delays = List.filled_by(total, part => (part + 1, rng.below(3)))
  delays[0].1 = 0
  match rng.below(6) {
    0 => {
      @fate = :missing_end(total)
      delays = List.filled_by(total - 1, part => (part + 1, 0))
    }
    1 => delays.push((1, 3))
    2 | 3 => {
      @sender = "Crew {index}"
      delay = [60, 61, 180][rng.below(3)]
      delays = List.filled_by(total, part => (part + 1, if part + 1 == total { delay } else { 0 }))
      if delay > 60 { @fate = :late_end(total, delay) }
    }
    else => {}
  }

  cuts = [0].list()
    + rng.sample(List.filled_by(words.size - 1, at => at + 1), total - 1).sorted()
    + [words.size]
  for (number, delay) in delays {
    (mark, part) = ("{number}/{total}", words[cuts[number - 1]..cuts[number]].join(" "))
    @parts.push((mark, part))
    marked = pick(edit rng, "{mark} {part}|({mark}){part}|{part} [{mark}]")
    @rows.push("{stamp_text(@arrived + delay)} {@sender}: {marked}")
  }
}

pub fn shuffled_rows(story: [Told], seed: Int) -> Text {
  var rng = random.new(seed), rows = story.flat_map(told => told.rows)
  rng.shuffle(edit rows)
  rows.join("\n")
}

// Texts are pasted in this order by `desk_for`.
pub fn paste_order(told: Told, story: [Told]) -> (Bool, Int) {
  (story[..story.size / 2].has(told), told.arrived)
}

// The clerk pastes half of the texts, and then all of them.
pub fn desk_for(story: [Told], seed: Int) -> Desk {
  desk = pasted(Desk { pole_list }, shuffled_rows(story[story.size / 2..], seed))
  pasted(desk, shuffled_rows(story, seed))
}
