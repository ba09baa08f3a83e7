// The saved desk, and all that follows from it.
import locale
import storage
import extra/undo
import ./rules/cover { Cargo }
import ./rules/desk { Decision, Desk }
import ./rules/dispatch
import ./rules/history { history_of }
import ./rules/manifests { spare_queries_for, stranded_poles }
import ./rules/named_jobs { NamedJob }
import ./rules/pipeline
import ./rules/queries { queries_for }
import ./rules/sample { made_up_in, sample_desk }
import ./rules/trucks { Trip, Whereabouts }

pub table Screen | label: Str {
  lines          | "Lines"
  orders         | "Work orders"
  trucks         | "Trucks"
  texts          | "Texts"
  pole_lists     | "Pole lists"
  shorthand      | "Shorthand"
}

pub var screen = Screen.lines
var opened_at = now()
pub var changes = undo.History<Desk>.new(max_steps: 50)

// Undo forgets its steps when another tab saves, or it would erase that tab's work.
live saved = storage.slot("desk", sample_desk(@opened_at), on.outside_change: @changes.clear())

pub live entered = @saved.value
pub live made_up = made_up_in(@entered.inbox)
pub live storm = pipeline.run(@entered)
pub live events = history_of(@storm)

// There are three kinds of open query.
pub live text_queries = queries_for(@storm, @events)
pub live spare_queries = spare_queries_for(@storm.work.cover)
pub live stranded = stranded_poles(@storm.work, @storm.lines)
pub live query_count = @text_queries.size + @spare_queries.size + @stranded.size
pub live queried_jobs = @text_queries.flat_map(query => query.question.jobs)

pub fn show(next: Screen) { @screen = next }

// Makes a change to the desk, and saves it as one step that Undo can take back.
pub fn change(make_change: fn(edit Desk)) {
  var next = copy @entered
  @changes.change(edit next, make_change)
  @saved.set(next)
}

pub fn decide(message_key: Str, decisions: [Decision]) {
  change(desk => {
    for decision in decisions { desk.decide(message_key, decision) }
  })
}

// A tab that was asleep may not have heard yet what another has done, so each change to the trucks
// begins by reading the desk again.
pub fn send_truck(ticked: [NamedJob], crew: Str, left: Moment?) {
  @saved.read_again()
  var next = copy @entered
  minute = now()
  dispatch.send(edit next, @storm, ticked, crew, left.map(wall_minute) else minute, minute)
  change(desk => desk = copy next)
}

pub fn take_off(cargo: Cargo, whereabouts: Whereabouts) {
  @saved.read_again()
  current = @storm
  change(desk => dispatch.take_off(edit desk, current, cargo, whereabouts))
}

pub fn delete_truck(trip: Trip) {
  @saved.read_again()
  change(desk => dispatch.delete_truck(edit desk, trip))
}

pub fn undo_change() {
  var next = copy @entered
  if @changes.undo(edit next) { @saved.set(next) }
}

pub fn redo_change() {
  var next = copy @entered
  if @changes.redo(edit next) { @saved.set(next) }
}

pub fn now() -> Int { wall_minute(Clock.now()) }

// The minute on this device's wall clock.
fn wall_minute(moment: Moment) -> Int {
  (moment + (locale.utc_offset(moment) else 0s)).ms() / 60_000
}
