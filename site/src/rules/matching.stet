// Joins one series' pieces without asking, where that's safe. A group is a list of pieces that are
// already taken to belong together. The tests are in rejoin.tests.
import ./clock { minutes_a_day }
import ./messages { Piece, agree, first_gap, is_joinable, is_whole, times_in }

// Pieces that arrive within this many minutes of each other were probably sent together.
const burst_minutes = 5

// Pieces that arrive further apart than this are joined only by the clerk.
const joining_minutes = 60

// Pieces are joined only where those that came within the hour can be joined in just one way.
// The rest wait for the clerk. `placed` are the groups that only the clerk can change.
pub fn match_up(
  groups: [List<Piece>],
  placed: [List<Piece>],
  answered: [List<Int>],
) -> List<List<Piece>> {
  proved require every group in groups { is_joinable(group) and is_prompt(group) }
  claim every piece: Piece { times_in(result, piece) == times_in(groups, piece) }
  claim every group in result { is_joinable(group) and is_prompt(group) }

  // Nothing more is joined to a group that's `done`. One that's `waiting` may yet be finished.
  var done = List<List<Piece>>(), waiting = List<List<Piece>>()
  bursts = bursts_of(groups)
  for at, burst in bursts {
    invariant every group in done + waiting { is_joinable(group) and is_prompt(group) }
    invariant every piece: Piece {
      times_in(done, piece) + times_in(waiting, piece)
        == bursts[..at].sum(seen => times_in(seen, piece))
    }

    // A burst that's whole by itself goes first, so that an older stray can't take its ending.
    if as_whole(burst) is some(whole) {
      done.push(whole)
      continue
    }

    // What came over an hour from this burst stops waiting, or it would hold up the next text.
    done.append(take_out(edit waiting, it => not is_prompt(it + burst[0])))

    // A piece that may only have been delivered again mustn't finish another text. That goes for
    // those that are waiting too, since what they repeat may only now be done.
    done.append(take_out(edit waiting, it => is_echo(it, done)))
    var fresh = copy burst
    done.append(take_out(edit fresh, it => is_echo(it, done) or is_echo(it, placed)))
    if fresh.is_empty() { continue }

    // The rest wait, and those of one unfinished text are grouped, so that they share a query.
    gather(edit waiting, fresh, answered)

    // There's just one way to join what's waiting if all of it makes one text. But if the last to
    // come has an answer of its own, the clerk has seen all of these apart, and they stay so.
    if not is_answered(fresh, answered) and as_whole(waiting) is some(whole) {
      done.push(whole)
      waiting.clear()
    }
  }

  done + waiting
}

// Adds a burst to the groups that are waiting. Parts that belong together but lack another become
// one group, unless that would make the clerk's answer about one of them lapse.
fn gather(edit waiting: List<List<Piece>>, burst: [List<Piece>], answered: [List<Int>]) {
  proved require every group in waiting + burst { is_joinable(group) and is_prompt(group) }
  claim every group in waiting { is_joinable(group) and is_prompt(group) }
  claim every piece: Piece {
    times_in(waiting, piece) == times_in(old waiting, piece) + times_in(burst, piece)
  }

  fresh = burst.flatten()
  groups = take_out(edit waiting, it => agree(it, fresh) and is_prompt(it + fresh)) + burst
  pieces = pieces_in(groups)
  if is_unfinished_text(pieces) and not is_answered(groups, answered) {
    waiting.push(pieces)
  } else {
    waiting.append(groups)
  }
}

fn pieces_in(groups: [List<Piece>]) -> List<Piece> {
  claim every piece: Piece { result.count_of(piece) == times_in(groups, piece) }

  groups.flatten()
}

fn is_answered(groups: [List<Piece>], answered: [List<Int>]) -> Bool {
  groups.any(group => answered.any(ids => ids.all(id => group.any(piece => piece.id == id))))
}

// Copies of a lone part don't count, since they may be the same ending to different texts.
fn is_unfinished_text(pieces: [Piece]) -> Bool {
  pieces.any(piece => piece.number != pieces[0].number)
    and agree(pieces, pieces)
    and is_prompt(pieces)
    and first_gap(pieces) is not none
}

// All of these groups' pieces, if together they make one whole message within the hour.
fn as_whole(groups: [List<Piece>]) -> List<Piece>? {
  claim if result is some(whole) { is_prompt(whole) }
  claim if result is some(whole) {
    is_joinable(whole) and every piece: Piece { whole.count_of(piece) == times_in(groups, piece) }
  }

  pieces = pieces_in(groups)
  if not pieces.is_empty() and is_whole(pieces) and is_prompt(pieces) { pieces } else { none }
}

// Whether it's a lone piece that says just what one in `earlier` did. That may only have been
// delivered again, so the clerk is left to say if it belongs to another text.
fn is_echo(group: [Piece], earlier: [List<Piece>]) -> Bool {
  [piece] = group else return false
  earlier.any(
    other => other.any(
      it => it.number == piece.number
        and it.words == piece.words
        and (it.sms.paste, it.sms.arrived) < (piece.sms.paste, piece.sms.arrived)
        and (it.sms.arrived - piece.sms.arrived).abs() <= minutes_a_day
    )
  )
}

fn take_out(
  edit groups: List<List<Piece>>,
  is_taken: pure fn([Piece]) -> Bool,
) -> List<List<Piece>> {
  claim every group in result + groups { (old groups).has(group) }
  claim every piece: Piece {
    times_in(result, piece) + times_in(groups, piece) == times_in(old groups, piece)
  }

  taken = groups.filter(group => is_taken(group))
  groups.retain(group => not is_taken(group))
  taken
}

// Each paste is taken in turn, so a later one can't take apart a message that has been acted on.
fn bursts_of(groups: [List<Piece>]) -> List<List<List<Piece>>> {
  claim every piece: Piece {
    result.sum(burst => times_in(burst, piece)) == times_in(groups, piece)
  }

  claim every burst in result {
    not burst.is_empty() and every group in burst { groups.has(group) }
  }

  var bursts = List<List<List<Piece>>>()
  ordered = groups.sorted_by(it => (it[0].sms.paste, it[0].sms.arrived))
  for at, group in ordered {
    invariant every piece: Piece {
      bursts.sum(burst => times_in(burst, piece)) == times_in(ordered[..at], piece)
    }

    if bursts.last()?.last() is some(previous)
        and previous[0].sms.paste == group[0].sms.paste
        and minutes_apart(previous, group) <= burst_minutes {
      bursts[bursts.size - 1].push(group)
    } else {
      bursts.push([group])
    }
  }

  bursts
}

fn minutes_apart(these: [Piece], those: [Piece]) -> Int {
  (these[0].sms.arrived - those[0].sms.arrived).abs()
}

// Whether they all arrived within the hour.
pub fn is_prompt(pieces: [Piece]) -> Bool {
  pieces.all(a => pieces.all(b => a.sms.arrived - b.sms.arrived <= joining_minutes))
}
