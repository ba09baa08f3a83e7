// A message is a text as its crew wrote it, made of the pieces in which it arrived.
import unicode
import ./inbox { Sms }

// `id` is a position in the inbox. A text that wasn't split is piece 1 of 1.
pub data Piece { key id: Int, sms: Sms, number: Int, total: Int, words: Text }

// The pieces of one message that have arrived, in order, and any that were delivered again.
pub type Message { pub readonly pieces: List<Piece>, pub readonly repeats: List<Piece> }
  claim not @pieces.is_empty()
  claim every later in 0..@pieces.size {
    every earlier in 0..later { @pieces[earlier].number < @pieces[later].number }
  }
  // Nothing is lost by leaving a repeat unread.
  claim every repeat in @repeats {
    any piece in @pieces {
      piece.number == repeat.number and piece.words == repeat.words
    }
  }
  // One crew's words are never joined to another's.
  claim is_one_series(@pieces + @repeats)

pub spec fn is_one_series(pieces: [Piece]) -> Bool {
  every a in pieces {
    every b in pieces { series_of(a) == series_of(b) }
  }
}

// A series is all of one sender's pieces that have the same total.
pub fn series_of(piece: Piece) -> (Text, Int) {
  // Message's claim goes by this too, so a slip here would otherwise change both.
  claim result.0 == unicode.lower(piece.sms.sender) and result.1 == piece.total

  (unicode.lower(piece.sms.sender), piece.total)
}

// How often the message has this piece.
pub spec fn Message.count_of(self, piece: Piece) -> Int {
  @pieces.count_of(piece) + @repeats.count_of(piece)
}

pub fn Message.with_repeats(self) -> List<Piece> { @pieces + @repeats }

pub fn Message.id(self) -> Int { @pieces[0].id }

pub fn Message.sender(self) -> Text { @pieces[0].sms.sender }

// This changes when a missing piece turns up, so that answers about the fragment lapse.
pub fn Message.key(self) -> Text { key_of(@pieces.map(piece => piece.id)) }

pub fn key_of(ids: [Int]) -> Text { ids.map(id => "{id}").join("+") }

// The key that these pieces would have as one message.
pub fn key_if_joined(pieces: [Piece]) -> Text {
  by_number = pieces.sorted_by(it => (it.number, it.id)).group_by(it => it.number)
  key_of(by_number.map((_, copies) => copies[0].id))
}

pub fn ids_in_key(key: Str) -> List<Int> { key.split('+').list().filter_map(id => id.to_int()) }

// All of it had been written by the time that any of it arrived.
pub fn Message.arrived(self) -> Int {
  claim every piece in @pieces + @repeats { result <= piece.sms.arrived }
  claim any piece in @pieces + @repeats { result == piece.sms.arrived }

  var first = @pieces[0].sms.arrived
  for piece in @pieces { first = min(first, piece.sms.arrived) }
  for piece in @repeats { first = min(first, piece.sms.arrived) }
  first
}

pub fn Message.first_missing(self) -> Int? { first_gap(@pieces) }

pub fn first_gap(pieces: [Piece]) -> Int? {
  require not pieces.is_empty()
  claim (result is none) == every number in 1..=pieces[0].total {
    any piece in pieces { piece.number == number }
  }

  for number in 1..=pieces[0].total {
    if not pieces.any(piece => piece.number == number) { return number }
  }

  none
}

// A piece may have been delivered twice, as long as both copies say the same.
pub fn agree(these: [Piece], those: [Piece]) -> Bool {
  these.all(a => those.all(b => a.number != b.number or a.words == b.words))
}

pub fn is_whole(pieces: [Piece]) -> Bool { agree(pieces, pieces) and first_gap(pieces) is none }

pub spec fn is_joinable(group: [Piece]) -> Bool { not group.is_empty() and agree(group, group) }

pub spec fn times_in(groups: [List<Piece>], piece: Piece) -> Int {
  groups.sum(group => group.count_of(piece))
}

pub spec fn times_among(messages: [Message], piece: Piece) -> Int {
  messages.sum(message => message.count_of(piece))
}

spec fn is_made_of(message: Message, group: [Piece]) -> Bool {
  every piece in message.pieces + message.repeats { group.has(piece) }
}

pub fn messages_of(groups: [List<Piece>]) -> List<Message> {
  proved require every group in groups { is_joinable(group) and is_one_series(group) }
  claim every piece: Piece { times_among(result, piece) == times_in(groups, piece) }
  claim every message in result {
    any group in groups { is_made_of(message, group) }
  }

  var messages = List<Message>()
  for group in groups { messages.push(message_of(group)) }

  messages
}

fn message_of(group: [Piece]) -> Message {
  proved require is_joinable(group) and is_one_series(group)
  claim every piece: Piece { result.count_of(piece) == group.count_of(piece) }
  claim is_made_of(result, group)

  var pieces = List<Piece>(), repeats = List<Piece>()
  ordered = group.sorted_by(it => (it.number, it.id))
  for at, piece in ordered {
    invariant is_permutation(pieces + repeats, ordered[..at])

    if pieces.last()?.number == piece.number { repeats.push(piece) } else { pieces.push(piece) }
  }

  Message { pieces, repeats }
}
