// Works out when a text was written, from the times and days in it.
import json { Json }
import ./clock { Stamp, clock_slack, minutes_a_day }
import ./expand { Expansion }
import ./inbox { latest_at }
import ./tokens { Kind, Token }

const half_day = minutes_a_day / 2

// A crew's watch may be up to this many minutes fast.
const most_fast = 120

// If it isn't exact, `minute` is the latest that the text can have been written.
pub data Written { minute: Int, is_exact: Bool }
pub Written is Json

// While it's `queried`, all that's known is that the text was written by the time it arrived. An
// `exact` time is needed to reopen a repair, and `Reading.trust` says whether it's enough.
pub type Timing = exact | latest | queried(choices: List<Written>)

// The clerk's word on when a text was written. It lapses if the `time_words` are corrected.
pub type Dating {
  pub readonly time_words: Text,
  pub readonly written: Written,
  // Saved desks have this name. Its default is just for the answers that were saved without it,
  // which could all reopen a repair, and so count as "New damage".
  is_only_time: Bool = false,
}

pub Dating is Json

// An answer that says when the text was written, and no more.
pub fn Dating.time_only(take time_words: Text, written: Written) -> Dating {
  Dating { time_words, written, is_only_time: true }
}

// The answer "New damage".
pub fn Dating.new_damage(take time_words: Text, written: Written) -> Dating {
  Dating { time_words, written, is_only_time: false }
}

pub fn Dating.is_new_damage(self) -> Bool {
  // The claims about strange words go by this too, so a slip here would otherwise change both.
  claim result != @is_only_time

  not @is_only_time
}

// All that a text says of when it was written.
pub fn time_words_of(time_text: Str, tokens: [Token]) -> Text {
  later = tokens.filter(token => token.kind.tells_when()).map(token => token.key)
  "{time_text} {later.join(" ")}".trim()
}

// A text's times, each with the day that's beside it, and the days that are beside none.
pub type Clues { stamps: List<Stamp>, stray_days: List<Int>, has_unsure_time: Bool }

// `opening` was read from `time_text`, and `expansion` is of the rest of the text.
pub fn clues_in(opening: Stamp?, time_text: Str, expansion: Expansion) -> Clues {
  var kinds = List<Kind>()
  if opening is some(stamp) {
    if stamp.day is some(day) { kinds.push(:day(day)) }
    kinds.push(:time(stamp.of_day, stamp.lacks_half))
    if time_text.ends_with(".") { kinds.push(:stop) }
  }

  kinds.append(expansion.tokens.map(token => token.kind).filter(kind => kind is not :comma | :dash))

  var stamps = List<Stamp>(), stray_days = List<Int>()
  for at, kind in kinds {
    if not kind.tells_when() { continue }
    beside = [kinds.get(at - 1) else :stop, kinds.get(at + 1) else :stop]
    match kind {
      :time(of_day, lacks_half) => {
        stamp = Stamp { of_day, lacks_half, rest: "" }
        days = beside.filter_map(it => if it is :day(day) { some(day) } else { none })
        if days.is_empty() { stamps.push(stamp) }
        for day in days { stamps.push(Stamp { ..stamp, day }) }
      }
      :day(day) if beside.all(it => it is not :time(_, _)) => stray_days.push(day)
      :maybe_day(day) => stray_days.push(day)
      else => continue
    }
  }

  has_unsure_time = expansion.has_unsure_time and not kinds[0].tells_when()
  Clues { stamps, stray_days: stray_days.group_by(day => day).keys(), has_unsure_time }
}

// Whether a stamp can only mean `minute`, in a text that came at `arrived`. The clock showed
// that time then, on the stamp's day or else in the last 22 hours. If it could be am or pm, it
// needs a day, and that day's pm was still to come.
spec fn means_exactly(stamp: Stamp, arrived: Int, minute: Int) -> Bool {
  limit = arrived + clock_slack
  of_day = minute.floor_mod(minutes_a_day)
  is_on_its_day = match stamp.day {
    some(day) => minute.floor_div(minutes_a_day) == day
    none => minute > arrived - 22 * 60
  }

  is_its_time = if stamp.lacks_half {
    stamp.day is not none and of_day == stamp.of_day % half_day and minute + half_day > limit
  } else {
    of_day == stamp.of_day
  }

  minute <= arrived and is_on_its_day and is_its_time
}

// Whether a watch would show the stamp's time at that minute.
spec fn can_show(stamp: Stamp, minute: Int) -> Bool {
  (minute - stamp.of_day).floor_mod(if stamp.lacks_half { half_day } else { minutes_a_day }) == 0
}

spec fn Clues.leave_no_doubt(self) -> Bool { @stray_days.is_empty() and not @has_unsure_time }

spec fn Clues.give_only(self, minute: Int, arrived: Int) -> Bool {
  @leave_no_doubt()
    and not @stamps.is_empty()
    and every stamp in @stamps { means_exactly(stamp, arrived, minute) }
}

pub fn when_written(clues: Clues, arrived: Int, answer: Written?) -> (Int, Timing) {
  // A time that isn't certain is still the latest that it can be, which the replay relies on.
  claim result.0 <= arrived

  // Unless the clerk is asked, or has been, no day is left over and each time is the one used.
  claim if answer is none and result.1 is not :queried(_) {
    clues.stray_days.is_empty() and not clues.has_unsure_time and every stamp in clues.stamps {
      written_at(stamp, arrived) is some(written) and result.0 == min(written.minute, arrived)
    }
  }

  // The clerk's answer is the time used. An exact one stays so, unless it's after the arrival.
  claim if answer is some(given) {
    result.0 == min(given.minute, arrived)
      and result.1 is not :queried(_)
      and (result.1 == :exact) == (given.is_exact and given.minute <= arrived)
  }

  // Otherwise a time is exact just when each time in the text can only mean that minute.
  claim if answer is none and result.1 == :exact { clues.give_only(result.0, arrived) }
  claim every minute: Int {
    if answer is none and clues.give_only(minute, arrived) { result == (minute, Timing.exact) }
  }

  // However late a text is, a time that could be am or pm is exact only if it has a day, and
  // the other half of that day was still to come.
  claim if answer is none and result.1 == :exact {
    every stamp in clues.stamps {
      if stamp.lacks_half {
        stamp.day is some(day)
          and day * minutes_a_day + half_day + stamp.of_day % half_day > arrived
      }
    }
  }

  // A text from a watch that's up to two hours fast is never dated the day before unasked.
  claim every stamp in clues.stamps {
    every minute in arrived + 16..=arrived + 120 {
      if answer is none and stamp.day is none and can_show(stamp, minute) {
        result.1 is :queried(choices) and choices.has(Written { minute: arrived, is_exact: true })
      }
    }
  }

  // A text that says nothing of when it was written isn't asked about.
  claim if answer is none and clues.stamps.is_empty() and clues.leave_no_doubt() {
    result == (arrived, Timing.latest)
  }

  written =
    answer else clues.only_time(arrived) else return (arrived, :queried(clues.choices(arrived)))
  is_exact = written.is_exact and written.minute <= arrived
  (min(written.minute, arrived), if is_exact { :exact } else { :latest })
}

// This is none if the clerk has to be asked.
fn Clues.only_time(self, arrived: Int) -> Written? {
  if @has_unsure_time or not @stray_days.is_empty() { return none }
  if @stamps.is_empty() { return Written { minute: arrived, is_exact: false } }
  first = written_at(@stamps[0], arrived)
  if @stamps.all(stamp => written_at(stamp, arrived) == first) { first } else { none }
}

fn Clues.choices(self, arrived: Int) -> List<Written> {
  var choices = List<Written>()
  for stamp in @stamps {
    for possible in @stray_days.map(day => Stamp { ..stamp, day }) + [stamp] {
      for minute in minutes_of(possible, arrived) {
        choices.push(Written { minute, is_exact: true })
      }
    }
  }

  if @stamps.any(stamp => may_be_fast(stamp, arrived)) {
    choices.push(Written { minute: arrived, is_exact: true })
  }

  // With only a day to go by, the text was written by the end of it.
  for day in @stray_days {
    minute = (day + 1) * minutes_a_day - 1
    if @stamps.is_empty() and minute < arrived { choices.push(Written { minute, is_exact: false }) }
  }

  choices.group_by(choice => choice).keys()
}

// The minutes that a stamp can mean, earliest first. "2:30" may be either morning or afternoon.
fn minutes_of(stamp: Stamp, arrived: Int) -> List<Int> {
  limit = arrived + clock_slack
  var times: List<Int> = [stamp.of_day]
  if stamp.lacks_half { times.push((stamp.of_day + half_day) % minutes_a_day) }
  times
    .map(of_day => stamp.day.map(day => day * minutes_a_day + of_day) else latest_at(of_day, limit))
    .filter(minute => minute <= limit)
    .sorted()
}

// Whether a time that would be taken for the day before may be from a watch that's fast.
fn may_be_fast(stamp: Stamp, arrived: Int) -> Bool {
  claim every minute in arrived + 16..=arrived + 120 {
    if stamp.day is none and can_show(stamp, minute) { result }
  }

  stamp.day is none
    and minutes_of(stamp, arrived).any(minute => minute + minutes_a_day <= arrived + most_fast)
}

// A time just after the text arrived isn't exact. Either the crew's watch is fast, or the text is
// nearly a day old. Nor is one that can mean two minutes, which is taken for the later. This is
// none if the clerk has to be asked: for a date that was yet to come, or a watch that's well ahead.
fn written_at(stamp: Stamp, arrived: Int) -> Written? {
  claim every minute: Int {
    means_exactly(stamp, arrived, minute) == (result == Written { minute, is_exact: true })
  }

  if may_be_fast(stamp, arrived) { return none }
  minutes = minutes_of(stamp, arrived)
  minute = try minutes.max()
  Written { minute, is_exact: minutes.size == 1 and minute <= arrived }
}
