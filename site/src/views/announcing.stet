// Tells the clerk what a change to the desk did to the load.
import widgets/toasts
import ../rules/wording { change_text }
import ../state

// Makes the change, and shows a toast such as "Noted. Poles 1 → 2."
pub fn announce(opening: Str, make_change: fn()) {
  toasts.show("{opening} {effect_on_load(make_change)}")
}

// Makes the change, and gives the "Poles 1 → 2." for a toast whose other words depend on it.
pub fn effect_on_load<E>(make_change: fn() fails E) -> Text fails E {
  before = state.storm.work.total
  make_change()
  change_text(before, state.storm.work.total)
}
