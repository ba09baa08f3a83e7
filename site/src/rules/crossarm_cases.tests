// The cases that came with the request for lines with crossarms, and those in which a pole's
// crossarm is also reported broken. Those about the page are in marking.tests.
import ./cover { Fate }
import ./desk { Desk }
import ./helpers { pasted, plain_desk }
import ./history { history_of }
import ./manifests { manifests_of }
import ./orders { work_orders }
import ./pipeline { run }
import ./truck_helpers {
  first_text, job_at, load_and_queries, marked_lists, on_jan_7, sent, taken_off,
}
import ./wording { load_text }

const nine_down = "Jan 7 07:05 Jun: 0700H bato 9 tumba"

fn marked(take desk: Desk) -> Desk { Desk { ..desk, pole_list: marked_lists } }

fn unmarked(take desk: Desk) -> Desk {
  Desk { ..desk, pole_list: "Bato, 60 m: 1-20\nVirac, 50 m: 101-110" }
}

fn start() -> Desk { marked(plain_desk("{first_text}. virac 102 tumba")) }

fn with_truck() -> Desk { sent(start(), [job_at(3), job_at(4)], 8) }

// Bato's rows in the work orders, at one pole.
fn rows_at(desk: Desk, pole: Int) -> List<Text> {
  storm = run(desk)
  work_orders(storm, history_of(storm)).sheets[0].orders
    .filter(it => it.at == pole - 1)
    .map(it => "{it.job}: {if it.truck.is_empty() { load_text(it.load) } else { it.truck }}")
}

fn truck_loads(desk: Desk) -> List<Text> {
  manifests_of(run(desk).work.cover).map(it => load_text(it.load_as_sent()))
}

fn fates(desk: Desk) -> List<Fate> { run(desk).work.cover.tracked.map(it => it.fate) }

test "only a marked line's new poles need crossarms" {
  expect load_and_queries(start()) == "4 / 4 / 120"
    and load_and_queries(unmarked(start())) == "4 / 1 / 120"
  pole_list = "Bato (BT), WITH CROSSARMS, 60 m: 1-20\nVirac, 50 m: 101-110"
  expect load_and_queries(Desk { ..start(), pole_list }) == "4 / 4 / 120"
  expect rows_at(start(), 5) == ["Replace pole: 1 pole, 1 crossarm"]
  expect rows_at(start(), 12) == ["Straighten pole: nothing to load"]
}

test "a crossarm comes and goes with its pole's job" {
  var desk = pasted(start(), "Jan 7 10:05 Jun: 1000H bato 12 tumba")
  expect load_and_queries(desk) == "5 / 5 / 120"
  desk = pasted(desk, "Jan 7 11:05 Ben: 1100H bato 3 naitayo na")
  expect load_and_queries(desk) == "4 / 4 / 120"
    and rows_at(desk, 3) == ["Restring wire: 60 m of wire"]
}

test "a crossarm is sent and used with its pole" {
  expect load_and_queries(with_truck()) == "2 / 2 / 120"
  expect manifests_of(run(with_truck()).work.cover)[0].text().lines()[2..]
    == ["Replace pole: 3, 4", "Load as sent: 2 poles, 2 crossarms"]
  desk = pasted(with_truck(), "Jan 7 12:00 Ben: 1100H bato 4 naitayo na")
  expect load_and_queries(desk) == "2 / 2 / 120" and fates(desk) == [:out, :used(on_jan_7(11))]
}

test "a crossarm is spare and taken off with its pole" {
  desk = pasted(with_truck(), "Jan 7 12:00 Lito: 0700H bato 3 naitayo na")
  query = "Truck 1 (Ben) has 1 pole, 1 crossarm spare at 3"
  expect load_and_queries(desk) == "2 / 2 / 120; {query}"
  expect load_and_queries(taken_off(desk, job_at(4), :depot)) == "3 / 3 / 120; {query}"
}

test "marking a line or unmarking it changes no truck's load" {
  bare = sent(unmarked(start()), [job_at(3), job_at(4)], 8)
  expect load_and_queries(bare) == "2 / 1 / 120"
  expect load_and_queries(marked(bare)) == "2 / 2 / 120"
    and truck_loads(marked(bare)) == ["2 poles"]
  expect load_and_queries(unmarked(with_truck())) == "2 / 1 / 120"
  expect truck_loads(unmarked(with_truck())) == ["2 poles, 2 crossarms"]
}

test "a fallen pole whose crossarm is also reported broken gets one crossarm" {
  var desk = pasted(start(), nine_down)
  expect load_and_queries(desk) == "5 / 4 / 120"
    and rows_at(desk, 9) == ["Replace pole: 1 pole, 1 crossarm"]
  expect rows_at(unmarked(desk), 9) == ["Replace pole: 1 pole", "Replace crossarm: 1 crossarm"]
  desk = sent(desk, [job_at(9), job_at(9, fault: :crossarm)], 8)
  expect load_and_queries(desk) == "4 / 3 / 120" and truck_loads(desk) == ["1 pole, 1 crossarm"]
  expect rows_at(desk, 9) == ["Replace pole: Truck 1 (Ben)"]
  expect load_and_queries(pasted(with_truck(), "Jan 7 09:05 Jun: 0900H bato xarm 3 bali"))
    == "2 / 2 / 120"
}

test "an OK for the crossarm doesn't leave a fallen pole bare" {
  expect load_and_queries(pasted(start(), "Jan 7 09:05 Jun: 0900H bato xarm 3 ok")) == "4 / 4 / 120"
}

test "a crossarm that's already on a truck isn't loaded again, unless it's taken off" {
  arm = job_at(9, fault: :crossarm)
  var desk = pasted(sent(start(), [arm], 8), nine_down)
  expect load_and_queries(desk) == "5 / 3 / 120"
  expect rows_at(desk, 9) == ["Replace pole: 1 pole", "Replace crossarm: Truck 1 (Ben)"]
  expect rows_at(taken_off(desk, arm, :depot), 9) == ["Replace pole: 1 pole, 1 crossarm"]
  desk = sent(desk, [job_at(9)], 9)
  expect load_and_queries(desk) == "4 / 3 / 120" and truck_loads(desk) == ["1 pole", "1 crossarm"]
  expect rows_at(taken_off(desk, arm, :depot), 9)
    == ["Replace pole: Truck 2 (Ben)", "Replace crossarm: 1 crossarm"]
}

test "a broken crossarm stays a job of its own if its pole left bare" {
  desk = marked(sent(unmarked(pasted(start(), nine_down)), [job_at(9)], 8))
  expect rows_at(desk, 9) == ["Replace pole: Truck 1 (Ben)", "Replace crossarm: 1 crossarm"]
}

test "the repair that puts a pole up puts its broken crossarm up, in either order" {
  words = each("bato 9 naitayo na", "bato 9 ayos na ang poste", "bato 9 ok")
  repair = "Jan 7 11:05 Ben: 1100H {words}"
  for desk in [
    pasted(pasted(start(), nine_down), repair),
    pasted(pasted(start(), repair), nine_down),
  ] {
    expect load_and_queries(desk) == "4 / 3 / 120" and rows_at(desk, 9).is_empty()
    expect rows_at(unmarked(desk), 9).size == Int(words != "bato 9 ok")
  }
}

test "it uses the crossarm that was sent ahead" {
  var desk = pasted(sent(start(), [job_at(9, fault: :crossarm)], 8), nine_down)
  desk = pasted(sent(desk, [job_at(9)], 9), "Jan 7 11:05 Ben: 1100H bato 9 naitayo na")
  expect load_and_queries(desk) == "4 / 3 / 120"
    and fates(desk) == [:used(on_jan_7(11)), :used(on_jan_7(11))]
}

test "a crossarm stays broken if its pole hadn't fallen, or the repair's text says so" {
  rows = each(
    "Jan 7 11:05 Ben: 1100H bato 9 ayos na ang poste",
    "Jan 7 11:05 Ben: 1100H bato 8-10 naitayo na",
    "Jan 7 07:05 Jun: 0700H bato 9 tagilid\nJan 7 11:05 Ben: 1100H bato 9 naituwid na",
    "{nine_down}\nJan 7 11:05 Ben: 1100H bato 9 naitayo na pero xarm bali pa",
  )
  desk = pasted(start(), rows)
  expect load_and_queries(desk) == "4 / 4 / 120"
    and rows_at(desk, 9) == ["Replace crossarm: 1 crossarm"]
}

test "only newer damage reopens a crossarm that went up with its pole" {
  up = pasted(start(), "Jan 7 11:05 Ben: 1100H bato 3 naitayo na")
  for (rows, expected) in [
    ("Jan 7 15:00 Jun: 1000H bato xarm 3 bali", "3 / 3 / 120"),
    (
      "Jan 7 15:00 Jun: 1000H bato xarm 3 bali\nJan 7 16:00 Ana: 0900H bato 3 naitayo na",
      "3 / 3 / 120",
    ),
    ("Jan 7 15:00 Jun: bato xarm 3 bali", "3 / 3 / 120; Is this new damage, or old news?"),
    ("Jan 7 15:00 Jun: 1200H bato xarm 3 bali", "3 / 4 / 120"),
  ] {
    expect load_and_queries(pasted(up, rows)) == expected
  }
}

test "a pole is queried if the crossarm that it counted on had gone on the old pole" {
  fallen =
    pasted(sent(start(), [job_at(9, fault: :crossarm)], 7), "Jan 7 09:05 Jun: 0900H bato 9 tumba")
  late = "Jan 7 12:00 Ben: 0800H bato xarm 9 npalitan na"
  expect load_and_queries(pasted(fallen, late)) == "5 / 4 / 120"
  desk = pasted(sent(fallen, [job_at(9)], 10), late)
  expect load_and_queries(desk) == "4 / 3 / 120; Truck 2 (Ben) may have no crossarm for Bato 9"
  expect load_and_queries(unmarked(desk)) == "4 / 0 / 120"
  expect load_and_queries(taken_off(desk, job_at(9), :depot)) == "5 / 4 / 120"
  expect load_and_queries(pasted(desk, "Jan 7 13:05 Ben: 1300H bato 9 naitayo na")) == "4 / 3 / 120"
}
