import ./clock { minutes_a_day }
import ./cover { Fate }
import ./desk { Desk }
import ./dispatch { send, take_off }
import ./helpers { asked, plain_desk, tonight }
import ./manifests { spare_queries_for, stranded_poles, stranded_title }
import ./named_jobs { NamedJob }
import ./pipeline { run }
import ./reports { Fault }
import ./trucks { Whereabouts }

pub const first_text =
  "Jan 7 06:05 Ana: 0600H bato 3-5 tumba. bato xarm 9 bali. bato putol kawad 3-5. bato 12 tagilid"

pub fn on_jan_7(hour: Int) -> Int { tonight + 1 - 2 * minutes_a_day + hour * 60 }

// A span is the one that starts at this pole.
pub fn job_at(pole: Int, fault: Fault = :down) -> NamedJob {
  other_pole = if fault == :wire { some("{pole + 1}") } else { none }
  NamedJob { line: "Bato", pole: "{pole}", other_pole, fault }
}

pub fn sent(take desk: Desk, ticked: [NamedJob], hour: Int) -> Desk {
  storm = run(desk)
  send(edit desk, storm, ticked, "Ben", on_jan_7(hour), tonight) catch _ { panic("it was refused") }
  desk
}

// The desk after poles 3, 4 and 5 and span 4–5 have left with Ben, at 08:00.
pub fn with_first_truck() -> Desk {
  sent(plain_desk(first_text), [job_at(3), job_at(4), job_at(5), job_at(4, fault: :wire)], 8)
}

// Takes the job off the first truck that has it.
pub fn taken_off(take desk: Desk, job: NamedJob, whereabouts: Whereabouts) -> Desk {
  storm = run(desk)
  found = storm.work.cover.tracked.first_where(it => it.cargo.item.job == job) else panic("no job")
  take_off(edit desk, storm, found.cargo, whereabouts)
  desk
}

// The poles, crossarms and meters of wire.
pub fn to_load(desk: Desk) -> (Int, Int, Int) {
  total = run(desk).work.total
  (total.poles, total.crossarms, total.wire_meters)
}

// The load, and then every query, of all three kinds. One about spares is followed by their places.
pub fn load_and_queries(desk: Desk) -> Text {
  (poles, crossarms, wire) = to_load(desk)
  storm = run(desk)
  stranded = stranded_poles(storm.work, storm.lines).map(stranded_title)
  spares = spare_queries_for(storm.work.cover).map(query => {
    places = query.spares.map(it => it.cargo.item.job.place())
    "{query.title()} at {places.join(", ")}"
  })

  (["{poles} / {crossarms} / {wire}"].list() + stranded + spares + asked(desk)).join("; ")
}

// What became of this pole on each truck that has it.
pub fn fates_of(desk: Desk, pole: Int) -> List<Fate> {
  run(desk).work.cover.tracked.filter(it => it.cargo.item.job == job_at(pole)).map(it => it.fate)
}
