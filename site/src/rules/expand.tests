import ./pole_list { read_pole_list }
import ./tokens { Vocabulary }

fn three_lines() -> List<Line> {
  read_pole_list("Bato: 1-4, 4A, 5-9\nSM: 12-1\nBaras: 101-105").lines
}

fn expanded(text: Str) -> Expansion {
  expand(text, Vocabulary(three_lines(), []).tokens_of(text), three_lines())
}

fn found(text: Str) -> Text {
  lines = three_lines()
  expanded(text).findings
    .map(finding => {
      line = lines[finding.job.line]
      sign = if finding.is_repair { "-" } else { "+" }
      "{line.name} {line.poles[finding.job.at]} {sign}{finding.job.fault.name}"
    })
    .join(", ")
}

test "a range takes in the poles that stand between its ends on that line" {
  expect found(each("bato 4-5 tumba", "bato 5-4 tumba"))
    == "Bato 4 +down, Bato 4A +down, Bato 5 +down"
  expect found("sm 4-5 tumba") == "SM 5 +down, SM 4 +down"
}

test "any kind of dash makes a range" {
  range = each("4~5", "4--5", "4−5", "4 → 5", "4 -> 5", "p.4 - p.5", "pole no. 4-5")
  expect found("bato {range} tumba") == "Bato 4 +down, Bato 4A +down, Bato 5 +down"
}

test "a range with a comma in it isn't taken for its two ends" {
  expect found("tumba bato 3, hanggang 7") == ""
  expect expanded("tumba bato 3, hanggang 7").issues is [:unclear(_, :open_range)]
}

test "a range is read in full or queried, whatever stands around its link" {
  link = each("hanggang", "to", "thru")
  before = each("", ",", "po", "sa bato", "at", "-", "tumba", "xarm")
  after = each("", "sa", "poste", "bato", "-", "xarm", ",")
  text = "{each("bato 2 # 7 tumba", "tumba bato 2 # 7", "bato 2 # 7 bali")}".replace(
    "#",
    "{before} {link} {after}",
  )
  reading = expanded(text)
  expect not reading.issues.is_empty()
    or every at in 2..7 { reading.findings.any(it => it.job.at == at) }
}

test "a pole's letter may stand apart from its number" {
  pole = each("4-A", "4 a", "P4-A")
  expect found("bato {pole} tumba, ok na kami") == "Bato 4A +down"
}

test "an afterthought is queried" {
  expect expanded(each("bato 3 ok na. hindi pa pala", "bato 3 tumba. ayos na")).issues.size == 1
}

test "wire is counted by the spans inside a range" {
  expect found("bato putol kawad 4-5") == "Bato 4 +wire, Bato 4A +wire"
  expect found("bato wire 1-2, 3-4 down") == "Bato 1 +wire, Bato 3 +wire"
  expect found("bato lagot 2 at 1") == "Bato 1 +wire"
  expect found("bato lagot 2") == ""
  expect expanded("bato lagot 2").issues is [:which_span(_, false)]
}

test "an unknown pole is queried, and only what depends on it is held" {
  expect found("bato 2, 12 tumba") == "Bato 2 +down"
  expect found("bato 2-12 tumba") == ""
  expect expanded("bato 2-12 tumba").issues is [:unknown_pole(_, "12", some(0))]
  expect expanded("99 tumba").issues is [:unknown_pole(_, "99", none)]
}

test "a line needn't be named again, or at all if its numbers are its own" {
  expect found("SM 1 tumba. 2 tagilid. Bato po. 3 tumba")
    == "SM 1 +down, SM 2 +leaning, Bato 3 +down"
  expect found("102 tumba") == "Baras 102 +down"
  expect expanded("2 tumba").issues is [:which_line(_, [0, 1])]
  expect expanded("11 tumba").issues is [:which_line(_, [1])]
}

test "a pole isn't put on one line when the text says that it's on another" {
  text = each("bato 3 tumba at 5 tumba sa sm", "tumba bato 3, 5 sa sm")
  expect not found(text).contains("Bato 5") and not expanded(text).issues.is_empty()
}

test "each pole is put on its own line or queried, wherever the names stand" {
  // In these, # stands for the pole, and % for the line.
  forms = ["% # tumba", "tumba % #", "# tumba sa %", "tumba # sa %", "sa % tumba #"]
  first = each(forms).replace("#", "3").replace("%", "bato")
  second = each(forms).replace("#", "5").replace("%", "sm")
  joint = each(", ", " at ", ". ")
  text = "{each("", "sm 1 tagilid. ")}{first}{joint}{second}{each("", ", 7 tagilid")}"
  down = found(text).split_text(", ").list().filter(it => it.ends_with("+down"))
  expect down.all(it => it is "Bato 3 +down" | "SM 5 +down")
  expect down.size == 2 or not expanded(text).issues.is_empty()
  if joint == ". " { expect down.size == 2 or text.ends_with("7 tagilid") }
}

test "a misspelled line isn't taken for the one before" {
  expect found("bato 1 tumba. smigel 2 tumba. 3 tumba") == "Bato 1 +down"
  expect found("bato 1 tumba. sm 2 ok na? 3 tumba") == "Bato 1 +down, SM 3 +down"
}

test "an OK clears all but what the same text says is still broken" {
  expect found("bato 1 ok na pero xarm bali pa")
    == "Bato 1 -down, Bato 1 -leaning, Bato 1 +crossarm"
  expect found("bato 1-2 ok na").contains("Bato 1 -wire")
  expect not found("bato poles 1-2 ok na").contains("wire")
}

test "nothing doubtful closes a job" {
  text = each(
    "bato 1 ok na?",
    "bato 1 will be replaced",
    "bato 1 ayos na yata",
    "bato 1 muntik naitayo",
    "bato ok na lahat",
    "bato 1-5 ok except 3",
    "bato 1 not yet fixed",
    "bato 1 to be fixed",
    "bato 1 needs fixed",
    "bato 1 need xarm replaced",
    "bato 1 tumba, tapos na",
  )
  expect found(text) == "" and not expanded(text).issues.is_empty()
}

test "damage on a named line counts in spite of a strange word, which is still queried" {
  expect found("bato 1 tumba malapit sa simbahan") == "Bato 1 +down"
  expect expanded("bato 1 tumba malapit sa simbahan").issues
    is [:unknown_words(["simbahan"], false)]
}

test "small talk is left alone" {
  expect expanded(each("", "ok po, salamat!", "d2 na kami sa bato. wala signal")).issues.is_empty()
}

test "any text can be read without a panic" (text: Text) { _ = found(text) }
