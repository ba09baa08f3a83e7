// The first stage. It puts together the pieces of texts that are marked "1/2", "(2/2)" and so on.
import json { Json }
import unicode
import ./clock { minutes_a_day }
import ./inbox { Sms }

// Pieces that arrive within this many minutes of each other were probably sent together.
const burst_minutes = 5

// `id` is a position in the inbox. A text that wasn't split is piece 1 of 1.
pub data Piece { key id: Int, sms: Sms, number: Int, total: Int, words: Text }

// The clerk's word that two pieces belong together.
pub data Link { one: Int, other: Int }
pub Link is Json

// The pieces of one message that have arrived, in order.
pub type Message { pub readonly pieces: List<Piece> }

pub fn Message.id(self) -> Int { @pieces[0].id }
pub fn Message.sender(self) -> Text { @pieces[0].sms.sender }

// This changes when a missing piece turns up, so that answers about the fragment lapse.
pub fn Message.key(self) -> Text { @pieces.map(piece => "{piece.id}").join("+") }

// All of it had been written by the time that any of it arrived.
pub fn Message.arrived(self) -> Int {
  @pieces.map(piece => piece.sms.arrived).min() else panic("a message has a piece")
}

pub fn Message.first_missing(self) -> Int? {
  for number in 1..=@pieces[0].total {
    if not @pieces.any(piece => piece.number == number) { return number }
  }

  none
}

// The stray pieces that could fill this message's first gap.
pub fn Message.candidates(self, messages: [Message]) -> List<Piece> {
  wanted = @first_missing() else return []
  series = series_of(@pieces[0])
  messages
    .filter(other => other.first_missing() is not none and series_of(other.pieces[0]) == series)
    .filter(other => agree(@pieces, other.pieces))
    .flat_map(other => other.pieces)
    .filter(piece => piece.number == wanted)
}

pub fn rejoin(inbox: [Sms], links: [Link]) -> List<Message> {
  pieces = List.filled_by(inbox.size, id => read_piece(id, inbox[id]))
  var messages = pieces.filter(piece => piece.total == 1).map(piece => message_of([piece]))
  for _, series in pieces.filter(piece => piece.total > 1).group_by(series_of) {
    groups = linked(series, links)
    whole = groups.filter(group => is_whole(group))
    matched = match_up(groups.filter(group => not is_whole(group)))
    for group in whole + matched { messages.push(message_of(group)) }
  }

  messages.sorted_by(message => message.id())
}

fn series_of(piece: Piece) -> (Text, Int) { (unicode.lower(piece.sms.sender), piece.total) }

fn read_piece(id: Int, sms: Sms) -> Piece {
  if read_mark(sms.text.first_bytes(5)) is some((number, total)) and sms.text.starts_with("(") {
    return Piece { id, sms, number, total, words: sms.text.last_bytes(sms.text.size - 5).trim() }
  }

  (first, after_first) = sms.text.cut(' ')
  if read_mark(first) is some((number, total)) {
    return Piece { id, sms, number, total, words: (after_first else "").trim() }
  }

  (before_last, last) = sms.text.cut_last(' ')
  (number, total) = read_mark(last else "")
    else return Piece { id, sms, number: 1, total: 1, words: sms.text }
  Piece { id, sms, number, total, words: before_last.trim() }
}

fn read_mark(word: Str) -> (Int, Int)? {
  [above, '/', below] = word.trim_chars(ascii_set("()[]:")).bytes else return none
  (number, total) = (Int(try above.to_digit(10)), Int(try below.to_digit(10)))
  if 1 <= number <= total and total > 1 { (number, total) } else { none }
}

fn linked(pieces: [Piece], links: [Link]) -> List<List<Piece>> {
  var groups = pieces.map(piece => [piece].list())
  for link in links {
    one = groups.find_where(group => group.any(piece => piece.id == link.one)) else continue
    other = groups.find_where(group => group.any(piece => piece.id == link.other)) else continue
    if one == other or not agree(groups[one], groups[other]) { continue }
    later = groups.remove(max(one, other))
    groups[min(one, other)].append(later)
  }

  groups
}

// Pieces are joined only where there's just one way to join them. The rest wait for the clerk.
fn match_up(groups: [List<Piece>]) -> List<List<Piece>> {
  var done = List<List<Piece>>(), waiting = List<List<Piece>>()
  for burst in bursts_of(groups) {
    if is_whole(burst.flatten()) {
      done.push(burst.flatten())
      continue
    }

    done.append(waiting.filter(group => minutes_apart(group, burst[0]) > minutes_a_day))
    waiting.retain(group => minutes_apart(group, burst[0]) <= minutes_a_day)
    waiting.extend(burst)
    if is_whole(waiting.flatten()) {
      done.push(waiting.flatten())
      waiting.clear()
    }
  }

  done + waiting
}

// Each paste is taken in turn, so a later one can't take apart a message that has been acted on.
fn bursts_of(groups: [List<Piece>]) -> List<List<List<Piece>>> {
  var bursts = List<List<List<Piece>>>()
  for group in groups.sorted_by(it => (it[0].sms.paste, it[0].sms.arrived)) {
    if bursts.last()?.last() is some(previous)
        and previous[0].sms.paste == group[0].sms.paste
        and minutes_apart(previous, group) <= burst_minutes {
      bursts[bursts.size - 1].push(group)
    } else {
      bursts.push([group])
    }
  }

  bursts
}

fn minutes_apart(these: [Piece], those: [Piece]) -> Int {
  (these[0].sms.arrived - those[0].sms.arrived).abs()
}

fn is_whole(pieces: [Piece]) -> Bool {
  agree(pieces, pieces) and message_of(pieces).first_missing() is none
}

// A piece may have been delivered twice, as long as both copies say the same.
fn agree(these: [Piece], those: [Piece]) -> Bool {
  these.all(a => those.all(b => a.number != b.number or a.words == b.words))
}

fn message_of(pieces: [Piece]) -> Message {
  ordered = pieces.sorted_by(piece => (piece.number, piece.id))
  Message { pieces: ordered.chunks_by(piece => piece.number).map(copies => copies[0]) }
}
