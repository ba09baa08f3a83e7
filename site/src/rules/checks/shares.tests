import ../helpers { asked, desk_after, ignoring, poles_down, text_queries }
import ../pipeline { run }

type Done = Int where 1 <= it <= 9

// In these, N of M are done.
const shares: List<Text> = [
  "N of M", "N OF M", "NofM", "N of the M", "N out of M", "N sa M", "N/M", "N / M", "N/M poles",
  "N of M poles", "N0%", "N0 %", "NM.5%", "N0 percent", "N0pct", "N0 porsyento", "½", "⅔",
]

// In these, # stands for the share, and S for the state.
const progress: List<Text> = [
  "bato 3-5 # S", "bato 3-5, # S", "S bato poste 3 hanggang 5 # na po", "bato 3-5 S, # pa lang",
  "bato wire between 3 and 5, # S", "bato 9 tagilid, 3-5 # S",
]

test "a share of a range opens and closes nothing, and no answer makes it" (
  done: Done,
  rest: Done,
  layout: u8,
  is_repair: Bool,
) {
  share = each(shares).replace("N", "{done}").replace("M", "{done + rest - 1}")
  text = progress[layout % progress.size]
    .replace("S", if is_repair { "napalitan" } else { "bali" })
    .replace("#", share)
  desk = ignoring(desk_after("", text), "out percent porsyento")
  expect (text, run(desk).reports) == (text, [])
  expect text_queries(desk) is [first, ..] and first.question.answers.is_empty()
}

test "even a share that says it's all done is queried" {
  desk = desk_after("", "bato 3-5 {each("1 of 1", "3/3", "100%")} napalitan")
  expect (run(desk).reports, asked(desk).size) == ([], 1)
}

test "a share may come before its range, and a percentage needs none" {
  text = each(
    "bato 2 of 3-5 erected",
    "bato 2 of poles 3-5 erected",
    "bato naitayo na 2 sa 3-5",
    "bato 1/3 ng 3-5 naitayo na",
    "½ of bato 3-5 erected",
    "50% naitayo bato 5",
    "naitayo bato 5 50%",
  )
  desk = desk_after("", text)
  expect (run(desk).reports, asked(desk).size) == ([], 1)
}

test "a slash still lists poles and ranges, and a share holds only its own sentence" {
  (text, poles, queries) = each(
    ("bato 3/4, 7-8 tumba", [3, 4, 7, 8].list(), 0),
    ("bato 3-4/7-8 tumba", [3, 4, 7, 8].list(), 0),
    ("bato 3-4, p7/p8 tumba", [3, 4, 7, 8].list(), 0),
    ("bato 3-4 tumba. 7/8 tumba", [3, 4, 7, 8].list(), 0),
    ("tumba 3-4 sa bato, 7 of bato", [3, 4, 7].list(), 0),
    ("bato 3-4 tumba. 7-9 50% done. 12 tumba", [3, 4, 12].list(), 1),
  )
  desk = desk_after("", text)
  expect (poles_down(desk), asked(desk).size) == (poles, queries)
}

test "a split text's marks aren't taken for a share" {
  (first, second) = each(("1 of 2 bato 3-5", "2 of 2 tumba"), ("bato 3-5 1/2", "tumba (2/2)"))
  desk = desk_after("Jan 8 15:00 Ana: {first}", second)
  expect (poles_down(desk), asked(desk)) == ([3, 4, 5], [])
}
