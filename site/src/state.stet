// The saved desk, and all that follows from it.
import locale
import storage
import ./rules/history { history_of }
import ./rules/pipeline
import ./rules/sample { sample_desk }

var opened_at = now()

live saved = storage.slot("desk", sample_desk(@opened_at))

pub live desk = @saved.value
pub live storm = pipeline.run(@desk)
pub live events = history_of(@storm)

// The minute on this device's wall clock.
pub fn now() -> Int {
  moment = Clock.now()
  (moment + (locale.utc_offset(moment) else 0s)).ms() / 60_000
}
