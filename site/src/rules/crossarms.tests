import ./crossarm_helpers { crossarm_desk, nine_down, rows_at, without_crossarms }
import ./helpers { pasted }
import ./truck_helpers { load_and_queries }

test "the repair that puts a pole up puts its broken crossarm up, in either order" {
  words = each("bato 9 naitayo na", "bato 9 ayos na ang poste", "bato 9 ok")
  repair = "Jan 7 11:05 Ben: 1100H {words}"
  for desk in [
    pasted(pasted(crossarm_desk(), nine_down), repair),
    pasted(pasted(crossarm_desk(), repair), nine_down),
  ] {
    expect load_and_queries(desk) == "4 / 3 / 120" and rows_at(desk, 9).is_empty()
    expect rows_at(without_crossarms(desk), 9).size == Int(words != "bato 9 ok")
  }
}

test "a crossarm stays broken if its pole hadn't fallen, or the repair's text says so" {
  rows = each(
    "Jan 7 11:05 Ben: 1100H bato 9 ayos na ang poste",
    "Jan 7 11:05 Ben: 1100H bato 8-10 naitayo na",
    "Jan 7 07:05 Jun: 0700H bato 9 tagilid\nJan 7 11:05 Ben: 1100H bato 9 naituwid na",
    "{nine_down}\nJan 7 11:05 Ben: 1100H bato 9 naitayo na pero xarm bali pa",
  )
  desk = pasted(crossarm_desk(), rows)
  expect load_and_queries(desk) == "4 / 4 / 120"
    and rows_at(desk, 9) == ["Replace crossarm: 1 crossarm"]
}

test "only newer damage reopens a crossarm that went up with its pole" {
  up = pasted(crossarm_desk(), "Jan 7 11:05 Ben: 1100H bato 3 naitayo na")
  for (rows, expected) in [
    ("Jan 7 15:00 Jun: 1000H bato xarm 3 bali", "3 / 3 / 120"),
    (
      "Jan 7 15:00 Jun: 1000H bato xarm 3 bali\nJan 7 16:00 Ana: 0900H bato 3 naitayo na",
      "3 / 3 / 120",
    ),
    ("Jan 7 15:00 Jun: bato xarm 3 bali", "3 / 3 / 120; Is this new damage, or old news?"),
    ("Jan 7 15:00 Jun: 1200H bato xarm 3 bali", "3 / 4 / 120"),
  ] {
    expect load_and_queries(pasted(up, rows)) == expected
  }
}
