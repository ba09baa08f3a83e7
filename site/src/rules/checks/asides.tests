import ../desk { Desk }
import ../helpers { desk_after, five_down, ignoring, poles_and_queries }
import ./one_report { Told }

test "an address isn't ordered" {
  text = each("bato brgy 7 poste 3 tumba", "bato purok 2 p3 tumba", "bato km 45 poste 3 tumba")
  expect poles_and_queries(desk_after("", text)) == ([3], [], 0)
}

test "a landmark isn't repaired or ordered" {
  expect poles_and_queries(desk_after(five_down, "1450H naitayo na bato 4 malapit sa 5"))
    == ([5], [4], 0)
  expect poles_and_queries(desk_after("", "bato tumba poste malapit sa 7")) == ([], [], 1)
}

type Gap = Int where 0 <= it <= 3

// Wherever the aside stands, the text reports its own pole and nothing else.
fn Told.is_unchanged_by(self, aside: Str, gap: Gap) -> Bool {
  var words = @words()
  words.insert(gap, aside)
  poles_and_queries(@desk(words)) == if @is_repair { ([], [@pole], 0) } else { ([@pole], [], 0) }
}

table Address | lead: Str {
  brgy        | "brgy "
  dotted      | "Brgy. "
  numbered    | "brgy no. "
  barangay    | "sa barangay "
  sitio       | "sitio "
  purok       | "purok "
  dashed      | "purok-"
  stuck       | "purok"
  km          | "km "
  km_dotted   | "Km. "
  km_stuck    | "km"
  decimal     | "km 2."
}

test "an address opens and closes nothing" (told: Told, address: Address, gap: Gap) {
  expect told.is_unchanged_by("{address.lead}{told.other}", gap)
}

type Near = near | malapit | tapat | tabi

table Link | word: Str {
  bare     | ""
  sa       | "sa"
  ng       | "ng"
  polite   | "po sa"
  english  | "to the"
}

table Label | lead: Str {
  bare      | ""
  letter    | "p"
  word      | "poste "
  line      | "bato "
}

data Landmark { near: Near, link: Link, label: Label, is_range: Bool }

fn Landmark.at(self, pole: Int) -> Text {
  "{@near.name} {@link.word} {@label.lead}{pole}{if @is_range { " hanggang {pole + 2}" } else { "" }}"
}

test "a landmark opens and closes nothing" (told: Told, landmark: Landmark, gap: Gap) {
  expect told.is_unchanged_by(landmark.at(told.other), gap)
  alone = told.words().map(it => if it.starts_with("poste") { landmark.at(told.other) } else { it })
  expect poles_and_queries(told.desk(alone)) == ([], [], 1)
}

test "a pole is still a pole, if it isn't what the word before it is about" {
  text = each(
    "bato malapit sa simbahan 3 tumba",
    "bato tabi ng kalsada poste 3 tumba",
    "bato malapit sa brgy 7 poste 3 tumba",
    "malapit na kami pero bato 3 tumba",
    "bato sa tabi, 3 tumba",
    "brgy bato 3 tumba",
    "bato sa sitio p3 tumba",
    "bato sa sitio. 3 tumba",
    "bato brgy 7, 3 tumba",
    "d2 na kami sa brgy 7. bato 3 tumba",
  )
  expect poles_and_queries(ignoring(desk_after("", text), "simbahan kalsada")) == ([3], [], 0)
}

test "a landmark may be a span, or follow a shortened word" {
  aside = each(
    "sa pagitan ng 5 at 6",
    "sa span 5-6",
    "sa 5 po hanggang sa 7",
    "s 5",
    "sa p.5",
    "sa may 5",
  )
  expect poles_and_queries(ignoring(desk_after("", "tumba bato 4 malapit {aside}"), "s"))
    == ([4], [], 0)
  expect poles_and_queries(desk_after("", "tumba bato 4 malapit s 5")) == ([4], [], 1)
  expect poles_and_queries(desk_after("", "d2 kami malapit sa 5")) == ([], [], 1)
}

test "a landmark gives the line only if nothing else in its sentence does" {
  text = each("4 tumba malapit sa bato 5", "bato malapit sa sm 5 poste 4 tumba")
  expect poles_and_queries(Desk { ..desk_after("", text), pole_list: "Bato: 1-9\nSM: 1-9" })
    == ([4], [], 0)
}

test "lines and poles keep names that look like addresses" {
  (pole_list, text, queries) = each(
    ("Purok: 1-9", "purok 3 tumba", 0),
    ("Brgy 7: 1-9", "brgy 7 poste 3 tumba", 0),
    ("Bato: KM1-KM9", "bato km3, km45 tumba", 1),
  )
  expect poles_and_queries(Desk { ..desk_after("", text), pole_list }) == ([3], [], queries)
}

test "what may be said of a landmark or an address isn't put on another pole" {
  text = each(
    "bato 4 tumba malapit sa 5 na naitayo",
    "bato 4 tagilid malapit sa 5 tumba",
    "bato 4 tumba pero naitayo na yung malapit sa 9",
    "bato 4 tumba brgy 7 ok na",
    "bato 4 ok, brgy 7 tumba poste",
  )
  expect poles_and_queries(desk_after("", text)) == ([], [], 1)
}

test "a number that may be a second landmark or address is queried" {
  text = each(
    "naitayo bato 4 malapit sa 5 at 6",
    "naitayo bato 4 malapit sa 5, 6",
    "naitayo bato 4 malapit sa poste 5 poste 6",
    "naitayo bato 4 malapit sa bahay ng 6",
    "bato tumba poste malapit sa 5/6",
    "bato tumba poste malapit sa 5 6",
    "bato purok 2 at 3 poste 4 tumba",
    "bato km 2-3 poste 4 tumba",
  )
  expect poles_and_queries(ignoring(desk_after("", text), "bahay")) == ([], [], 1)
}

test "a sentence can go on after a landmark or an address" {
  text = each(
    "bato 4 tumba malapit sa 5, 7 naitayo na",
    "tumba bato 4 malapit sa 5 naitayo na 7 tapat ng 8",
    "bato 4 tumba malapit sa 5, xarm bali. 7 ok",
    "bato 4 tumba at bali xarm sa brgy 5, 7 ok",
    "brgy 5 - bato 4 tumba brgy 6 poste 7 ok",
  )
  expect poles_and_queries(desk_after("", text)) == ([4], [7], 0)
}

test "leaving out a landmark or an address doesn't make a range" {
  text = each("bato 4 - brgy 5 poste 7 tumba", "naitayo bato 4 malapit sa 5-7-9")
  expect poles_and_queries(desk_after("", text)) == ([], [], 1)
}
