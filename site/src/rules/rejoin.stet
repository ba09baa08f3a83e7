// The first stage. It puts together the pieces of texts that are marked "1/2", "(2/2)" and so on.
// The clerk's links are followed first, and matching.stet joins what it can of the rest.
import json { Json }
import ./clock { day_of }
import ./inbox { Sms }
import ./marks { mark_in }
import ./matching { is_prompt, match_up }
import ./messages {
  Message, Piece, agree, is_joinable, is_one_series, is_whole, messages_of, series_of, times_among,
  times_in,
}

// The clerk's word that two pieces belong together.
pub data Link { one: Int, other: Int }
pub Link is Json

// What the clerk has said about the pieces, by their ids. `apart` are from texts that were taken
// apart, and `answered` has a list for each text that was corrected or set aside.
pub data Choices { links: List<Link> = [], apart: List<Int> = [], answered: List<List<Int>> = [] }

pub spec fn is_pasted(piece: Piece, inbox: [Sms]) -> Bool {
  0 <= piece.id < inbox.size and piece == read_piece(piece.id, inbox[piece.id])
}

// Whether the clerk's links hold these pieces together. However the inbox is divided in two without
// cutting a link, they're all on the same side.
spec fn is_linked(pieces: [Piece], links: [Link]) -> Bool {
  every side: Set<Int> {
    if every link in links { side.has(link.one) == side.has(link.other) } {
      every a in pieces {
        every b in pieces { side.has(a.id) == side.has(b.id) }
      }
    }
  }
}

// Pieces that arrived over an hour apart, or that the clerk took apart, are one text only if the
// clerk joined them.
pub spec fn may_be_one_text(pieces: [Piece], choices: Choices) -> Bool {
  is_linked(pieces, choices.links) or every a in pieces {
    not choices.apart.has(a.id) and every b in pieces { a.sms.arrived - b.sms.arrived <= 60 }
  }
}

pub fn rejoin(inbox: [Sms], choices: Choices) -> List<Message> {
  // Each pasted piece is in exactly one message, once, and the messages have nothing else.
  claim every piece: Piece { times_among(result, piece) == Int(is_pasted(piece, inbox)) }
  claim every i in 1..result.size { result[i - 1].id() <= result[i].id() }
  claim every message in result { may_be_one_text(message.pieces + message.repeats, choices) }

  pieces = List.filled_by(inbox.size, id => read_piece(id, inbox[id]))
  prove every piece: Piece { pieces.count_of(piece) == Int(is_pasted(piece, inbox)) }
  unsplit = pieces.filter(piece => piece.total == 1)
  split = pieces.filter(piece => piece.total > 1)

  var messages = messages_of(each_alone(unsplit))
  all_series = by_series(split)
  for at, series in all_series {
    invariant every message in messages {
      may_be_one_text(message.pieces + message.repeats, choices)
    }

    invariant every piece: Piece {
      times_among(messages, piece) == unsplit.count_of(piece) + times_in(all_series[..at], piece)
    }

    messages.append(messages_of(join_series(series, choices)))
  }

  prove every piece: Piece { times_among(messages, piece) == pieces.count_of(piece) }
  messages.sorted_by(message => message.id())
}

fn each_alone(pieces: [Piece]) -> List<List<Piece>> {
  claim every piece: Piece { times_in(result, piece) == pieces.count_of(piece) }
  claim every group in result { group.size == 1 }

  pieces.map(piece => [piece].list())
}

fn by_series(pieces: [Piece]) -> List<List<Piece>> {
  claim every series in result { is_one_series(series) }
  claim every piece: Piece { times_in(result, piece) == pieces.count_of(piece) }

  groups = pieces.group_by(series_of)
  prove every piece: Piece { times_in(groups.values(), piece) == pieces.count_of(piece) } by {
    sum_by_groups(pieces, series_of, groups, it => Int(it == piece))
    count_is_sum(pieces, piece)
    prove every entry in groups.entry_list() {
      entry.value.count_of(piece) == entry.value.sum(it => Int(it == piece))
    } by {
      count_is_sum(entry.value, piece)
    }
  }

  groups.values()
}

proof fn count_is_sum(pieces: [Piece], piece: Piece) {
  claim pieces.count_of(piece) == pieces.sum(it => Int(it == piece))
}

fn join_series(series: [Piece], choices: Choices) -> List<List<Piece>> {
  proved require is_one_series(series)
  claim every piece: Piece { times_in(result, piece) == series.count_of(piece) }
  claim every group in result { is_joinable(group) and is_one_series(group) }
  claim every group in result { may_be_one_text(group, choices) }

  groups = linked(series, choices.links)
  placed = groups.filter(group => is_placed(group, choices.apart))
  loose = groups.filter(group => not is_placed(group, choices.apart))
  prove every piece: Piece {
    times_in(placed, piece) + times_in(loose, piece) == times_in(groups, piece)
  } by {
    filter_sum(groups, group => is_placed(group, choices.apart), group => group.count_of(piece))
  }

  matched = match_up(loose, placed, choices.answered)
  proof are_from(matched, loose)
  prove every group in loose {
    every piece in group { not choices.apart.has(piece.id) }
  }

  prove every group in matched {
    every piece in group { not choices.apart.has(piece.id) }
  }

  prove every group in matched { may_be_one_text(group, choices) }
  prove every group in placed { may_be_one_text(group, choices) }
  joined = placed + matched
  prove every group in joined { may_be_one_text(group, choices) }
  prove every piece: Piece { times_in(joined, piece) == series.count_of(piece) }
  prove every group in joined {
    every piece in group { times_in(joined, piece) > 0 }
  }

  prove every group in joined {
    every piece in group { series.has(piece) }
  }

  joined
}

proof fn are_from(regrouped: [List<Piece>], groups: [List<Piece>]) {
  require every piece: Piece { times_in(regrouped, piece) == times_in(groups, piece) }
  claim every group in regrouped {
    every piece in group {
      any source in groups { source.has(piece) }
    }
  }
}

// Whether the clerk has made this group whole, joined it across the hour, or taken one of its
// pieces out of a text.
fn is_placed(group: [Piece], apart: [Int]) -> Bool {
  is_whole(group) or not is_prompt(group) or group.any(piece => apart.has(piece.id))
}

fn read_piece(id: Int, sms: Sms) -> Piece {
  claim result.id == id and result.sms == sms and 1 <= result.number <= result.total

  mark = mark_in(sms.text, day_of(sms.arrived))
    else return Piece { id, sms, number: 1, total: 1, words: sms.text }
  Piece { id, sms, number: mark.number, total: mark.total, words: mark.words }
}

fn linked(pieces: [Piece], links: [Link]) -> List<List<Piece>> {
  claim every piece: Piece { times_in(result, piece) == pieces.count_of(piece) }
  claim every group in result { is_joinable(group) and is_linked(group, links) }

  var groups = each_alone(pieces)
  for link in links {
    invariant every group in groups { is_joinable(group) and is_linked(group, links) }

    one = groups.find_where(group => group.any(piece => piece.id == link.one)) else continue
    other = groups.find_where(group => group.any(piece => piece.id == link.other)) else continue
    if one == other or not agree(groups[one], groups[other]) { continue }
    later = groups.remove(max(one, other))
    groups[min(one, other)].append(later)
  }

  groups
}
