// The joins that the clerk is offered for a message that lacks a piece.
import ./messages { Message, Piece, agree, series_of }

// Long texts can be put together in very many ways. Past this many, the clerk goes a part at a
// time.
const most_joins = 12

// The ways in which the clerk could join this message to other unfinished ones. Those that go as
// far as they can come first, and then those that add just one. Each has this message's pieces too.
pub fn joins_for(message: Message, messages: [Message]) -> List<List<Piece>> {
  series = series_of(message.pieces[0])
  strays = messages
    .filter(other => other.first_missing() is not none and series_of(other.pieces[0]) == series)
    .map(other => other.with_repeats())
  first_steps = with_one_more(message.with_repeats(), strays) else return []
  var fullest = first_steps
  while fullest.size <= most_joins {
    further = fullest.flat_map(group => with_one_more(group, strays) else [group])
    if further == fullest or further.size > most_joins { break }
    fullest = further
  }

  if fullest == first_steps {
    fullest
  } else {
    fullest + first_steps.filter(it => not fullest.has(it))
  }
}

// Each way of filling the first of a group's gaps that a stray can fill.
fn with_one_more(group: [Piece], strays: [List<Piece>]) -> List<List<Piece>>? {
  for number in 1..=group[0].total {
    if group.any(piece => piece.number == number) { continue }
    fillers = strays.filter(it => it.any(piece => piece.number == number) and agree(group, it))
    if not fillers.is_empty() { return fillers.map(filler => group + filler) }
  }

  none
}
