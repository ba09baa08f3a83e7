// Reads the clerk's pole lists, which have a row for each power line:
//
//     Bato (BT, F1), 60 m, 2 wires, with crossarms: 1-12, 12A, 13-20
import unicode
import ./lines { Line }
import ./pole_numbers { PoleNumber, pole_label }
import ./shorthand { Meaning }
import ./words { phrase_key }

pub const usual_span_meters = 50

// A run that's longer than this is surely a slip, and drawing it would hang the page.
const longest_run = 2000

const shorthand_keys: List<Text> =
  Meaning.all.flat_map(meaning => meaning.spellings()).map(spelling => phrase_key(spelling))

pub data Problem { row: Int, message: Text }
pub data PoleList { lines: List<Line> = [], problems: List<Problem> = [] }

type Mistake { message: Text }

// A row with a mistake is left out whole, since a missing pole would change what a range covers.
pub fn read_pole_list(text: Str) -> PoleList {
  var list = PoleList {}
  for (number, row) in numbered_rows(text) {
    line = read_line(row, list.lines) catch mistake {
      list.problems.push(Problem { row: number, message: mistake.message })
      continue
    }

    list.lines.push(line)
  }

  list
}

// Poles may run on below a line's name, as they do when they're pasted from a spreadsheet's column.
fn numbered_rows(text: Str) -> List<(Int, Text)> {
  var rows = List<(Int, Text)>()
  for index, row in text.lines() {
    if row.is_blank() { continue }
    is_all_poles = not (read_poles(row) catch _ { [] }).is_empty()
    if is_all_poles and edit rows.last() is some(above) {
      above.1.add(", {row}")
    } else {
      rows.push((index + 1, row))
    }
  }

  rows
}

fn read_line(row: Str, earlier: [Line]) -> Line {
  (heading, some(poles)) = row.cut(':')
    else fail Mistake { message: "Put a colon between the line's name and its poles." }
  var line = read_heading(heading)
  for name in names_of(line) { check_name(name, earlier) }
  for pole in read_poles(poles) {
    if not line.add(pole) { fail Mistake { message: "Pole {pole} is listed twice." } }
  }

  if line.poles.is_empty() { fail Mistake { message: "{line.name} has no poles." } }
  line
}

pub fn names_of(line: Line) -> List<Text> { [line.name].list() + line.aliases }

fn check_name(name: Str, earlier: [Line]) {
  if not name.char_list().any(unicode.is_letter) {
    fail Mistake { message: "A line's name needs a letter, as in “Line 2”." }
  }

  if shorthand_keys.has(phrase_key(name)) {
    fail Mistake { message: "“{name}” is a word that crews use, so it can't name a line." }
  }

  if earlier.flat_map(names_of).map(other => phrase_key(other)).has(phrase_key(name)) {
    fail Mistake { message: "Another line is already called “{name}”." }
  }
}

fn read_heading(heading: Str) -> Line {
  (before, bracketed) = heading.cut('(')
  (aliases, after) = (bracketed else "").cut(')')
  rest = "{before},{after else ""}"
  (name, listed) = rest.cut(',')
  measures = items_of(listed else "")
  wire_per_span = read_wire_per_span(measures.filter(it => not says_with_crossarms(it)))
  Line(
    unicode.trim(name),
    items_of(aliases),
    wire_per_span,
    measures.any(it => says_with_crossarms(it)),
  )
}

fn says_with_crossarms(measure: Str) -> Bool {
  unicode.words(measure.lower_ascii()).join(" ") == "with crossarms"
}

fn items_of(text: Str) -> List<Text> {
  text.split(',').list().map(item => "{unicode.trim(item)}").filter(item => not item.is_empty())
}

fn read_wire_per_span(measures: [Text]) -> u32 {
  var meters: u16 = usual_span_meters, wires: u16 = 1
  for measure in measures {
    (number, unit) = unicode.split_prefix_where(measure, c => c.is_digit())
    match (u16.of(number.to_int() else 0), unit.trim().lower_ascii()) {
      (some(amount), "m") if amount > 0 => meters = amount
      (some(amount), "wire" | "wires") if amount > 0 => wires = amount
      else => fail Mistake {
        message: "“{measure}” should be like “60 m”, “2 wires” or “with crossarms”.",
      }
    }
  }

  u32(meters) * u32(wires)
}

fn read_poles(text: Str) -> List<Text> {
  tight = text.replace("–", "-").split('-').list().map(side => "{side.trim()}").join("-")
  unicode.words(tight.replace(",", " ")).flat_map(item => read_run(item))
}

// Reads one pole, or a run such as "1-12" or "30-25".
fn read_run(item: Str) -> List<Text> {
  mistake = Mistake { message: "“{item}” should be a pole such as 12A, or a run such as 1-12." }
  (start, some(end)) = item.cut('-') else return [pole_label(item) else fail mistake]
  (some(from), some(to)) = (PoleNumber.read(start), PoleNumber.read(end)) else fail mistake
  if from.prefix != to.prefix or from.suffix != to.suffix { fail mistake }

  distance = (to.number - from.number).abs()
  if distance >= longest_run {
    fail Mistake { message: "“{item}” is more than {longest_run.with_commas()} poles." }
  }

  step = if from.number <= to.number { 1 } else { -1 }
  List.filled_by(distance + 1, i => PoleNumber { ..from, number: from.number + i * step }.label())
}
