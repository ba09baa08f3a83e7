// All that the clerk has entered. The rest is worked out from this afresh after every change, so a
// text as it arrived is never altered, and any answer can be taken back.
import json { Json }
import ./clock { day_of, minutes_a_day }
import ./inbox { Row, Sms }
import ./messages { ids_in_key, key_of }
import ./rejoin { Choices, Link }
import ./timing { Dating }
import ./tokens { Taught }
import ./trucks { Truck }

pub data Desk {
  pole_list: Text = "",
  inbox: List<Sms> = [],
  links: List<Link> = [],
  // The positions of the pieces whose text the clerk has taken apart.
  apart: List<Int> = [],
  // These are by each message's key.
  notes: Map<Text, Note> = Map(),
  taught: List<Taught> = [],
  is_sample: Bool = false,
  trucks: List<Truck> = [],
  // This counts the deleted trucks too, so that no number is given out twice.
  trucks_sent: Int = 0,
}

pub Desk is Json

// What the clerk has decided about one message.
pub data Note {
  wording: Text? = none,
  // What not to ask again: queries' titles, and an `old_news_key` for each job that was called old
  // news. They're saved word for word, so rewording either brings those queries back on old desks.
  settled: List<Text> = [],
  is_set_aside: Bool = false,
  dating: Dating? = none,
}

pub Note is Json

spec fn is_repeat(row: Row, of: Sms) -> Bool {
  is_same_time = if row.has_date {
    row.arrived == of.arrived
  } else {
    row.arrived.floor_mod(minutes_a_day) == of.arrived.floor_mod(minutes_a_day)
  }

  row.sender == of.sender and row.text == of.text and is_same_time
}

spec fn is_news(inbox: [Sms], at: Int, pasted: [Row]) -> Bool {
  0 <= at < inbox.size and any row in pasted {
    inbox[at] == row.sms(inbox[at].paste)
      and every earlier in 0..at { not is_repeat(row, inbox[earlier]) }
  }
}

// Keeps only those that are new, since the clerk may well paste the whole inbox again.
pub fn Desk.receive(edit self, rows: [Row]) {
  // Links and notes go by positions in the inbox, so a paste never changes those.
  claim (old @inbox).is_prefix_of(@inbox)
  claim identical(self, Desk { ..old self, inbox: @inbox })

  // Each pasted text is in the inbox, and all that's added is a pasted text that wasn't there.
  claim every row in rows {
    any kept in @inbox { is_repeat(row, kept) }
  }

  claim every i in (old @inbox).size..@inbox.size { is_news(@inbox, i, rows) }

  paste = (@inbox.last()?.paste else -1) + 1
  var seen = Set.of(@inbox.flat_map(it => [fingerprint(it, true), fingerprint(it, false)]))
  for at, row in rows {
    invariant every kept in @inbox {
      seen.has(fingerprint(kept, true)) and seen.has(fingerprint(kept, false))
    }

    invariant every known in seen {
      any kept in @inbox { fingerprint(kept, known.0 is not none) == known }
    }

    invariant every earlier in rows[..at] {
      any kept in @inbox { is_repeat(earlier, kept) }
    }

    invariant every i in (old @inbox).size..@inbox.size { is_news(@inbox, i, rows) }

    sms = row.sms(paste)
    if seen.has(fingerprint(sms, row.has_date)) { continue }
    seen.add(fingerprint(sms, has_date: true))
    seen.add(fingerprint(sms, has_date: false))
    @inbox.push(sms)
  }
}

// A row with no date is known by its time of day alone. It would otherwise pass for news, if it
// were pasted again tomorrow.
fn fingerprint(sms: Sms, has_date: Bool) -> (Int?, Int, Text, Text) {
  day = if has_date { some(day_of(sms.arrived)) } else { none }
  (day, sms.arrived.floor_mod(minutes_a_day), sms.sender, sms.text)
}

// Removes the texts at these positions, and what the clerk has said about them. The other texts
// move up, and their links and notes move with them.
pub fn Desk.remove_texts(edit self, ids: [Int]) {
  claim identical(self, Desk {
    ..old self,
    inbox: @inbox,
    links: @links,
    apart: @apart,
    notes: @notes,
  })

  claim every id, sms in old @inbox { ids.has(id) or @inbox.has(sms) }

  kept = List.filled_by(@inbox.size, id => id).filter(id => not ids.has(id))
  @inbox = kept.map(id => @inbox[id])
  @links = @links.filter_map(link => Link {
    one: try kept.find(link.one),
    other: try kept.find(link.other),
  })

  @apart = @apart.filter_map(id => kept.find(id))
  var notes = Map<Text, Note>()
  for key, note in @notes {
    pieces = ids_in_key(key)
    moved = pieces.filter_map(id => kept.find(id))
    if moved.size == pieces.size { notes[key_of(moved)] = note }
  }

  @notes = notes
}

pub type Decision =
  | reword(Text)
  | settle(question: Text)
  | date(Dating)
  | link(Link)
  | teach(Taught)
  | set_aside
  | restore(piece_ids: List<Int>)

spec fn Desk.dating_of(self, message_key: Str) -> Dating? { @notes.get(message_key)?.dating }

pub fn Desk.decide(edit self, message_key: Str, decision: Decision) {
  claim @inbox == old @inbox and @pole_list == old @pole_list

  // The clerk's time is saved. Only another time, or "Restore", takes its place.
  claim @dating_of(message_key) == match decision {
    :date(dating) => some(dating)
    :restore(_) => none
    else => (old self).dating_of(message_key)
  }

  // A decision about one message leaves the notes on the others alone.
  claim every key: Text {
    key == message_key or @notes.get(key) == (old @notes).get(key)
  }

  match decision {
    :reword(wording) => {
      @note_on(message_key).wording = wording
      @note_on(message_key).is_set_aside = false
    }
    :settle(question) => @note_on(message_key).settled.push(question)
    :set_aside => @note_on(message_key).is_set_aside = true
    :date(dating) => @note_on(message_key).dating = dating
    :link(link) => @links.push(link)
    :teach(entry) => @teach(entry)
    :restore(piece_ids) => {
      @notes.swap_remove(message_key)
      @links.retain(link => not piece_ids.has(link.one))
    }
  }
}

// Earlier answers about these pieces go too, or one might count again, or not be asked about.
pub fn Desk.take_apart(edit self, piece_ids: [Int]) {
  claim identical(self, Desk { ..old self, links: @links, apart: @apart, notes: @notes })
  claim every id in piece_ids {
    @apart.has(id) and every link in @links { link.one != id and link.other != id }
  }

  @apart.extend(piece_ids)
  @links.retain(link => not piece_ids.has(link.one) and not piece_ids.has(link.other))
  @notes.retain((key, _) => not ids_in_key(key).any(id => piece_ids.has(id)))
}

pub fn Desk.choices(self) -> Choices {
  claim result.links == @links and result.apart == @apart

  answered = @notes.filter((_, note) => note.wording is not none or note.is_set_aside)
  Choices { links: @links, apart: @apart, answered: answered.keys().map(ids_in_key) }
}

fn Desk.note_on(edit self, message_key: Str) -> edit Note {
  @notes.get_or_insert(message_key, Note {})
}

pub fn Desk.teach(edit self, entry: Taught) {
  @forget(entry.word)
  @taught.push(entry)
}

pub fn Desk.forget(edit self, word: Str) { @taught.retain(entry => entry.word != word) }
