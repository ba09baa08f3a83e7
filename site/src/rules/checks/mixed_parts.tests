import ../helpers { asked, desk_after }
import ../pipeline { run }
import ../reports { Fault }
import ../work { Load }

test "poles aren't loaded in place of wire, or left behind because wire was named too" {
  (text, load) = each(
    ("bato 3-5 spans down", Load { wire_meters: 120 }),
    ("bato 3-5 line snapped", Load { wire_meters: 120 }),
    ("bato wire 3-4 down, 6-7 down", Load { wire_meters: 120 }),
    ("bato 3-5 bali at lagot", Load { poles: 3, wire_meters: 120 }),
    ("bato poles 3-5 and wires down", Load { poles: 3, wire_meters: 120 }),
  )
  desk = desk_after("", text)
  expect run(desk).work.total == if asked(desk).is_empty() { load } else { Load {} }
}

// P stands for the part. The sentence `has_poles` if it's about the poles too.
table Elision  | words: Str                | has_poles: Bool {
  in_full      | "bato P 6-7 S"            | false
  heading      | "bato P 3-4 S, 6-7 S"     | false
  trailing     | "bato 3-4 P S, 6-7 S"     | false
  verb_first   | "bato S P 3-4, S 6-7"     | false
  other_state  | "bato P 3-4 ok, 6-7 S"    | false
  joined       | "bato poles 6-7 and P S"  | true
  listed       | "bato poste 6, 7 at P S"  | true
  afterthought | "bato 6-7 S pati P"       | true
  with_part    | "bato poles 6-7 S with P" | true
}

table Part | word: Str | fault: Fault {
  crossarm | "xarm"    | :crossarm
  wire     | "kawad"   | :wire
  spans    | "spans"   | :wire
  line     | "line"    | :wire
}

test "a sentence reports just the parts that it's about, or else is queried" {
  (elision, part) = (each(Elision.all), each(Part.all))
  text = elision.words.replace("P", part.word).replace("S", each("bagsak", "broken", "replaced"))

  // "Bato line" is only the line's name.
  desk = desk_after("", text.replace("bato line", "bato po, line"))
  faults = run(desk).reports.filter(it => it.job.at == 5).map(it => it.job.fault)
  if faults.is_empty() {
    expect not asked(desk).is_empty()
  } else {
    expect (faults.has(part.fault), faults.has(:down)) == (true, elision.has_poles)
  }
}

test "a sentence that names its parts in full isn't queried" {
  (text, load) = each(
    ("bato line 3-5 down", Load { poles: 3 }),
    ("bato 3 xarm bali, 4 down", Load { poles: 1, crossarms: 1 }),
    ("bato xarm 3 bali, 4 tumba", Load { poles: 1, crossarms: 1 }),
    ("bato xarm 3 bali, poste 4 bali", Load { poles: 1, crossarms: 1 }),
    ("bato 3 down, xarm bali, 4 down", Load { poles: 2, crossarms: 1 }),
    ("bato 3-4 poles and wires down", Load { poles: 2, wire_meters: 60 }),
    ("bato 3 bali at sira xarm", Load { poles: 1, crossarms: 1 }),
  )
  desk = desk_after("", text)
  expect (run(desk).work.total, asked(desk)) == (load, [])
}

// P stands for a part that's at 3-4, and J for what joins it to the poles, which are at 7-8.
const two_parts: List<Text> = [
  "bato P 3-4 J poles 7-8 S",
  "bato S P 3-4 J poste 7-8",
  "bato P 3 at 4 J poste 7 at 8 S",
  "bato S P p3-p4 J mga poste sa 7-8",
  "bato P between poles 3 and 4 J poles 7-8 S",
  "bato P 3-4 J 7-8 poles S",
  "bato poles 7-8 J P 3-4 S",
  "bato 3-4 P J poles 7-8 S",
  "bato P 3-4 S J poles 7-8 S",
  "bato 12 tagilid, P 3-4 J poles 7-8 S",
]

test "each part gets just its own numbers, or else the sentence is queried" {
  part = each(Part.crossarm, :wire, :spans)
  text = each(two_parts)
    .replace("P", part.word)
    .replace("J", each("and", "at", "&", "pati", ",", ""))
    .replace("S", each("bagsak", "broken", "replaced"))
  desk = desk_after("", text)
  jobs = run(desk).reports.map(it => it.job).filter(job => job.fault != :leaning)
  own: List<(Int, Fault)> = if part.fault == :wire {
    [(2, :wire)]
  } else {
    [(2, :crossarm), (3, :crossarm)]
  }

  expected = if asked(desk).is_empty() { own + [(6, Fault.down), (7, Fault.down)] } else { [] }
  expect (text, jobs.sorted_by(job => job.at).map(job => (job.at, job.fault))) == (text, expected)
}

test "poles that are joined to a part before their numbers aren't left behind" {
  text =
    each("bato wire and poles 7-9 down", "bato bali xarm at poste 9", "bato xarm & pole 9 broken")
  desk = desk_after("", text)
  expect (run(desk).reports, asked(desk).size) == ([], 1)
}

test "a part that's given by its poles is still just that part" {
  (text, load) = each(
    ("bato wire down at poles 3-5", Load { wire_meters: 120 }),
    ("bato putol kawad mula poste 3 hanggang poste 5", Load { wire_meters: 120 }),
    ("bato putol kawad sa poste 3 at poste 4", Load { wire_meters: 60 }),
    ("bato kawad poste 3-4, 7-8 bagsak", Load { wire_meters: 120 }),
    ("bato wire between poles 3 and 4 and between poles 7 and 8 down", Load { wire_meters: 120 }),
    ("bato bali xarm ng poste 6 at poste 9", Load { crossarms: 2 }),
    ("bato 6 at poste 9 xarm bali", Load { crossarms: 2 }),
    ("bato xarm 6, 7 at kawad bagsak", Load { crossarms: 2, wire_meters: 60 }),
    ("bato tumba 6 at poste 9", Load { poles: 2 }),
  )
  desk = desk_after("", text)
  expect (run(desk).work.total, asked(desk)) == (load, [])
}
