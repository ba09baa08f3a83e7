// Everything that was said about one pole and the wire beside it, in the order written, and the
// trucks that went out for them.
import icons { Icon }
import widgets/dialog
import ../rules/clock { stamp_text }
import ../rules/cover { Tracked }
import ../rules/history { Event }
import ../rules/lines { Line }
import ../rules/trucks { Trip }
import ../rules/wording { goes_without_saying, place_of }
import ../state
import ./pole { PoleDrawing, condition_of }
import ./trucks_tab { FateBadge }

pub view PoleHistory(line: Line, index: Int, at: Int, on.close) {
  live name = "{line.name} {line.poles[at]}"
  live condition = condition_of(state.storm.work, index, line, at, state.queried_jobs)
  live by_message =
    state.events.filter(it => it.report.job.touches(index, at)).group_by(it => it.report.message_id)
  live by_truck = state.storm.work.cover.tracked
    .filter(it => it.cargo.item.job.touches(state.storm.lines, index, line.poles[at]))
    .group_by(it => it.cargo.trip)

  <dialog.Sheet side={:right} aria-label={@name} on.close={on.close()}>
    <div class="stack">
      <header class="row">
        <div class="portrait"><PoleDrawing condition={@condition}/></div>
        <hgroup><h2>{@name}</h2><p>"Now: {@condition.words()}"</p></hgroup>
        <button class="ghost icon end" aria-label="Close" on.click={on.close()}>
          <Icon name={icons.x}/>
        </button>
      </header>
      if @by_message.is_empty() {
        <p class="muted">"No report has been counted for this pole."</p>
      }
      <ol class="timeline">
        for message_id, events in @by_message key message_id {
          <Entry line={line} events={events}/>
        }
      </ol>
      if not @by_truck.is_empty() {
        <h2>"Trucks"</h2>
        <ol class="timeline">
          for trip, jobs in @by_truck key trip.number { <TruckEntry trip={trip} jobs={jobs}/> }
        </ol>
      }
    </div>
  </dialog.Sheet>
}

view TruckEntry(trip: Trip, jobs: [Tracked]) {
  <li class="trip">
    <h3>"{stamp_text(trip.left)} · {trip.name()}"</h3>
    for it in jobs key it.cargo.slot {
      job = it.cargo.item.job
      <p><strong>"{job.fault.job} {job.place()}:"</strong> " " <FateBadge tracked={it}/></p>
    }
  </li>
}

view Entry(line: Line, events: [Event]) {
  reading = state.storm.reading_of(events[0].report)
  reports = events.map(it => it.report)

  <li class.repair={reports.all(report => report.is_repair)}>
    <h3>"{reading.written_text()} · {reading.message.sender()}"</h3>
    <small class="muted">"Arrived {stamp_text(reading.message.arrived())}"</small>
    <p class="typed">{reading.text()}</p>
    for i, it in events key i {
      if goes_without_saying(it.report, reports) { continue }
      job = it.report.job
      <p class="outcome">
        <strong>"At {place_of(line, job)}, {it.report.state()}:"</strong>
        " {it.effect.label}"
      </p>
    }
  </li>
}
