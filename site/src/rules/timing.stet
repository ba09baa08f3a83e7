// Works out when a text was written, from the times in it.
import json { Json }
import ./clock { Stamp, clock_slack, minutes_a_day }
import ./expand { Expansion }
import ./inbox { latest_at }
import ./tokens { Token }

// If it isn't exact, `minute` is the latest that the text can have been written.
pub data Written { minute: Int, is_exact: Bool }
pub Written is Json

// While it's `queried`, all that's known is that the text was written by the time it arrived.
pub type Timing = exact | latest | queried(choices: List<Written>)

// The clerk's word on when a text was written. It lapses if the `time_words` are corrected.
pub data Dating { time_words: Text, written: Written }
pub Dating is Json

// All that a text says of when it was written.
pub fn time_words_of(time_text: Str, tokens: [Token]) -> Text {
  later = tokens.filter(token => token.kind.tells_when()).map(token => token.key)
  "{time_text} {later.join(" ")}".trim()
}

// `opening` is the time that came before the text's body, and `expansion` is of that body.
pub fn when_written(
  opening: Stamp?,
  expansion: Expansion,
  arrived: Int,
  answer: Written?,
) -> (Int, Timing) {
  // A time that isn't certain is still the latest that it can be, which the replay relies on.
  claim result.0 <= arrived

  stamps = stamps_in(opening, expansion.tokens)
  times = stamps.map(stamp => written_at(stamp, arrived))
  own = times.first() else Written { minute: arrived, is_exact: false }
  opens_text = opening is not none or (expansion.tokens.first()?.kind.tells_when() else false)
  is_in_doubt = times.any(time => time != own) or (expansion.may_tell_of_return and not opens_text)
  if answer is some(written) and (is_in_doubt or not own.is_exact) {
    return written.by_arrival(arrived)
  }

  if not is_in_doubt { return own.by_arrival(arrived) }
  minutes = stamps.flat_map(stamp => minutes_of(stamp, arrived)).group_by(minute => minute).keys()
  (arrived, :queried(minutes.map(minute => Written { minute, is_exact: true })))
}

fn Written.by_arrival(self, arrived: Int) -> (Int, Timing) {
  (min(@minute, arrived), if @is_exact and @minute <= arrived { :exact } else { :latest })
}

fn stamps_in(opening: Stamp?, tokens: [Token]) -> List<Stamp> {
  var stamps = List<Stamp>()
  if opening is some(stamp) { stamps.push(stamp) }
  for token in tokens {
    if token.kind is :time(of_day, may_be_pm) { stamps.push(Stamp { of_day, may_be_pm, rest: "" }) }
  }

  stamps
}

// The minutes that a stamp can mean, earliest first. "2:30" may be either morning or afternoon.
fn minutes_of(stamp: Stamp, arrived: Int) -> List<Int> {
  limit = arrived + clock_slack
  var times: List<Int> = [stamp.of_day]
  if stamp.may_be_pm { times.push(stamp.of_day + minutes_a_day / 2) }
  times
    .map(of_day => stamp.day.map(day => day * minutes_a_day + of_day) else latest_at(of_day, limit))
    .filter(minute => minute <= limit)
    .sorted()
}

// A time just after the text arrived isn't trusted. Either the crew's watch is fast, or the text is
// nearly a day old. Nor is one that has to be taken for the afternoon.
fn written_at(stamp: Stamp, arrived: Int) -> Written {
  minute = minutes_of(stamp, arrived).max() else return Written { minute: arrived, is_exact: false }
  Written {
    minute,
    is_exact: minute <= arrived and minute.floor_mod(minutes_a_day) == stamp.of_day,
  }
}
