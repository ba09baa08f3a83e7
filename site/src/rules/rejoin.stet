// The first stage. It puts together the pieces of texts that are marked "1/2", "(2/2)" and so on.
import json { Json }
import ./clock { day_of, minutes_a_day }
import ./inbox { Sms }
import ./marks { mark_in }
import ./messages {
  Message, Piece, agree, first_gap, is_joinable, is_one_series, is_whole, messages_of, series_of,
  times_among, times_in,
}

// Pieces that arrive within this many minutes of each other were probably sent together.
const burst_minutes = 5

// Pieces that arrive further apart than this are joined only by the clerk.
const joining_minutes = 60

// The clerk's word that two pieces belong together.
pub data Link { one: Int, other: Int }
pub Link is Json

// What the clerk has said about the pieces, by their ids. `apart` are from texts that were taken
// apart, and `answered` has a list for each text that was corrected or set aside.
pub data Choices { links: List<Link> = [], apart: List<Int> = [], answered: List<List<Int>> = [] }

pub spec fn is_pasted(piece: Piece, inbox: [Sms]) -> Bool {
  0 <= piece.id < inbox.size and piece == read_piece(piece.id, inbox[piece.id])
}

// Whether the clerk's links hold these pieces together. However the inbox is divided in two without
// cutting a link, they're all on the same side.
spec fn is_linked(pieces: [Piece], links: [Link]) -> Bool {
  every side: Set<Int> {
    if every link in links { side.has(link.one) == side.has(link.other) } {
      every a in pieces {
        every b in pieces { side.has(a.id) == side.has(b.id) }
      }
    }
  }
}

// Pieces that arrived over an hour apart, or that the clerk took apart, are one text only if the
// clerk joined them.
pub spec fn may_be_one_text(pieces: [Piece], choices: Choices) -> Bool {
  is_linked(pieces, choices.links) or every a in pieces {
    not choices.apart.has(a.id) and every b in pieces { a.sms.arrived - b.sms.arrived <= 60 }
  }
}

pub fn rejoin(inbox: [Sms], choices: Choices) -> List<Message> {
  // Each pasted piece is in exactly one message, once, and the messages have nothing else.
  claim every piece: Piece { times_among(result, piece) == Int(is_pasted(piece, inbox)) }
  claim every i in 1..result.size { result[i - 1].id() <= result[i].id() }
  claim every message in result { may_be_one_text(message.pieces + message.repeats, choices) }

  pieces = List.filled_by(inbox.size, id => read_piece(id, inbox[id]))
  prove every piece: Piece { pieces.count_of(piece) == Int(is_pasted(piece, inbox)) }
  unsplit = pieces.filter(piece => piece.total == 1)
  split = pieces.filter(piece => piece.total > 1)

  var messages = messages_of(each_alone(unsplit))
  all_series = by_series(split)
  for at, series in all_series {
    invariant every message in messages {
      may_be_one_text(message.pieces + message.repeats, choices)
    }

    invariant every piece: Piece {
      times_among(messages, piece) == unsplit.count_of(piece) + times_in(all_series[..at], piece)
    }

    messages.append(messages_of(join_series(series, choices)))
  }

  prove every piece: Piece { times_among(messages, piece) == pieces.count_of(piece) }
  messages.sorted_by(message => message.id())
}

fn each_alone(pieces: [Piece]) -> List<List<Piece>> {
  claim every piece: Piece { times_in(result, piece) == pieces.count_of(piece) }
  claim every group in result { group.size == 1 }

  pieces.map(piece => [piece].list())
}

fn by_series(pieces: [Piece]) -> List<List<Piece>> {
  claim every series in result { is_one_series(series) }
  claim every piece: Piece { times_in(result, piece) == pieces.count_of(piece) }

  groups = pieces.group_by(series_of)
  prove every piece: Piece { times_in(groups.values(), piece) == pieces.count_of(piece) } by {
    sum_by_groups(pieces, series_of, groups, it => Int(it == piece))
    count_is_sum(pieces, piece)
    prove every entry in groups.entry_list() {
      entry.value.count_of(piece) == entry.value.sum(it => Int(it == piece))
    } by {
      count_is_sum(entry.value, piece)
    }
  }

  groups.values()
}

proof fn count_is_sum(pieces: [Piece], piece: Piece) {
  claim pieces.count_of(piece) == pieces.sum(it => Int(it == piece))
}

fn join_series(series: [Piece], choices: Choices) -> List<List<Piece>> {
  proved require is_one_series(series)
  claim every piece: Piece { times_in(result, piece) == series.count_of(piece) }
  claim every group in result { is_joinable(group) and is_one_series(group) }
  claim every group in result { may_be_one_text(group, choices) }

  groups = linked(series, choices.links)
  placed = groups.filter(group => is_placed(group, choices.apart))
  loose = groups.filter(group => not is_placed(group, choices.apart))
  prove every piece: Piece {
    times_in(placed, piece) + times_in(loose, piece) == times_in(groups, piece)
  } by {
    filter_sum(groups, group => is_placed(group, choices.apart), group => group.count_of(piece))
  }

  matched = match_up(loose, placed, choices.answered)
  proof are_from(matched, loose)
  prove every group in loose {
    every piece in group { not choices.apart.has(piece.id) }
  }

  prove every group in matched {
    every piece in group { not choices.apart.has(piece.id) }
  }

  prove every group in matched { may_be_one_text(group, choices) }
  prove every group in placed { may_be_one_text(group, choices) }
  joined = placed + matched
  prove every group in joined { may_be_one_text(group, choices) }
  prove every piece: Piece { times_in(joined, piece) == series.count_of(piece) }
  prove every group in joined {
    every piece in group { times_in(joined, piece) > 0 }
  }

  prove every group in joined {
    every piece in group { series.has(piece) }
  }

  joined
}

proof fn are_from(regrouped: [List<Piece>], groups: [List<Piece>]) {
  require every piece: Piece { times_in(regrouped, piece) == times_in(groups, piece) }
  claim every group in regrouped {
    every piece in group {
      any source in groups { source.has(piece) }
    }
  }
}

// Whether the clerk has made this group whole, joined it across the hour, or taken one of its
// pieces out of a text.
fn is_placed(group: [Piece], apart: [Int]) -> Bool {
  is_whole(group) or not is_prompt(group) or group.any(piece => apart.has(piece.id))
}

fn read_piece(id: Int, sms: Sms) -> Piece {
  claim result.id == id and result.sms == sms and 1 <= result.number <= result.total

  mark = mark_in(sms.text, day_of(sms.arrived))
    else return Piece { id, sms, number: 1, total: 1, words: sms.text }
  Piece { id, sms, number: mark.number, total: mark.total, words: mark.words }
}

fn linked(pieces: [Piece], links: [Link]) -> List<List<Piece>> {
  claim every piece: Piece { times_in(result, piece) == pieces.count_of(piece) }
  claim every group in result { is_joinable(group) and is_linked(group, links) }

  var groups = each_alone(pieces)
  for link in links {
    invariant every group in groups { is_joinable(group) and is_linked(group, links) }

    one = groups.find_where(group => group.any(piece => piece.id == link.one)) else continue
    other = groups.find_where(group => group.any(piece => piece.id == link.other)) else continue
    if one == other or not agree(groups[one], groups[other]) { continue }
    later = groups.remove(max(one, other))
    groups[min(one, other)].append(later)
  }

  groups
}

// Pieces are joined only where those that came within the hour can be joined in just one way.
// The rest wait for the clerk. `placed` are the groups that only the clerk can change.
fn match_up(
  groups: [List<Piece>],
  placed: [List<Piece>],
  answered: [List<Int>],
) -> List<List<Piece>> {
  proved require every group in groups { is_joinable(group) and is_prompt(group) }
  claim every piece: Piece { times_in(result, piece) == times_in(groups, piece) }
  claim every group in result { is_joinable(group) and is_prompt(group) }

  var done = List<List<Piece>>(), waiting = List<List<Piece>>()
  bursts = bursts_of(groups)
  for at, burst in bursts {
    invariant every group in done + waiting { is_joinable(group) and is_prompt(group) }
    invariant every piece: Piece {
      times_in(done, piece) + times_in(waiting, piece)
        == bursts[..at].sum(seen => times_in(seen, piece))
    }

    if as_whole(burst) is some(whole) {
      done.push(whole)
      continue
    }

    done.append(take_out(edit waiting, it => not is_prompt(it + burst[0])))
    done.append(take_out(edit waiting, it => is_echo(it, done)))
    var fresh = copy burst
    done.append(take_out(edit fresh, it => is_echo(it, done) or is_echo(it, placed)))
    if fresh.is_empty() { continue }
    gather(edit waiting, fresh, answered)

    // If the last to come has an answer of its own, the clerk has seen all of these apart.
    if not is_answered(fresh, answered) and as_whole(waiting) is some(whole) {
      done.push(whole)
      waiting.clear()
    }
  }

  done + waiting
}

// Adds a burst to the groups that are waiting. Parts that belong together but lack another become
// one group, unless that would make the clerk's answer about one of them lapse.
fn gather(edit waiting: List<List<Piece>>, burst: [List<Piece>], answered: [List<Int>]) {
  proved require every group in waiting + burst { is_joinable(group) and is_prompt(group) }
  claim every group in waiting { is_joinable(group) and is_prompt(group) }
  claim every piece: Piece {
    times_in(waiting, piece) == times_in(old waiting, piece) + times_in(burst, piece)
  }

  fresh = burst.flatten()
  groups = take_out(edit waiting, it => agree(it, fresh) and is_prompt(it + fresh)) + burst
  pieces = pieces_in(groups)
  if is_unfinished_text(pieces) and not is_answered(groups, answered) {
    waiting.push(pieces)
  } else {
    waiting.append(groups)
  }
}

fn pieces_in(groups: [List<Piece>]) -> List<Piece> {
  claim every piece: Piece { result.count_of(piece) == times_in(groups, piece) }

  groups.flatten()
}

fn is_answered(groups: [List<Piece>], answered: [List<Int>]) -> Bool {
  groups.any(group => answered.any(ids => ids.all(id => group.any(piece => piece.id == id))))
}

// Copies of a lone part don't count, since they may be the same ending to different texts.
fn is_unfinished_text(pieces: [Piece]) -> Bool {
  pieces.any(piece => piece.number != pieces[0].number)
    and agree(pieces, pieces)
    and is_prompt(pieces)
    and first_gap(pieces) is not none
}

// All of these groups' pieces, if together they make one whole message within the hour.
fn as_whole(groups: [List<Piece>]) -> List<Piece>? {
  claim if result is some(whole) { is_prompt(whole) }
  claim if result is some(whole) {
    is_joinable(whole) and every piece: Piece { whole.count_of(piece) == times_in(groups, piece) }
  }

  pieces = pieces_in(groups)
  if not pieces.is_empty() and is_whole(pieces) and is_prompt(pieces) { pieces } else { none }
}

// Whether it's a lone piece that says just what one in `earlier` did. That may only have been
// delivered again, so the clerk is left to say if it belongs to another text.
fn is_echo(group: [Piece], earlier: [List<Piece>]) -> Bool {
  [piece] = group else return false
  earlier.any(
    other => other.any(
      it => it.number == piece.number
        and it.words == piece.words
        and (it.sms.paste, it.sms.arrived) < (piece.sms.paste, piece.sms.arrived)
        and (it.sms.arrived - piece.sms.arrived).abs() <= minutes_a_day
    )
  )
}

fn take_out(
  edit groups: List<List<Piece>>,
  is_taken: pure fn([Piece]) -> Bool,
) -> List<List<Piece>> {
  claim every group in result + groups { (old groups).has(group) }
  claim every piece: Piece {
    times_in(result, piece) + times_in(groups, piece) == times_in(old groups, piece)
  }

  taken = groups.filter(group => is_taken(group))
  groups.retain(group => not is_taken(group))
  taken
}

// Each paste is taken in turn, so a later one can't take apart a message that has been acted on.
fn bursts_of(groups: [List<Piece>]) -> List<List<List<Piece>>> {
  claim every piece: Piece {
    result.sum(burst => times_in(burst, piece)) == times_in(groups, piece)
  }

  claim every burst in result {
    not burst.is_empty() and every group in burst { groups.has(group) }
  }

  var bursts = List<List<List<Piece>>>()
  ordered = groups.sorted_by(it => (it[0].sms.paste, it[0].sms.arrived))
  for at, group in ordered {
    invariant every piece: Piece {
      bursts.sum(burst => times_in(burst, piece)) == times_in(ordered[..at], piece)
    }

    if bursts.last()?.last() is some(previous)
        and previous[0].sms.paste == group[0].sms.paste
        and minutes_apart(previous, group) <= burst_minutes {
      bursts[bursts.size - 1].push(group)
    } else {
      bursts.push([group])
    }
  }

  bursts
}

fn minutes_apart(these: [Piece], those: [Piece]) -> Int {
  (these[0].sms.arrived - those[0].sms.arrived).abs()
}

fn is_prompt(pieces: [Piece]) -> Bool {
  pieces.all(a => pieces.all(b => a.sms.arrived - b.sms.arrived <= joining_minutes))
}
