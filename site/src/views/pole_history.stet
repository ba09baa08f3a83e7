// Everything that was said about one pole and the wire beside it, in the order written.
import icons { Icon }
import widgets/dialog
import ../rules/clock { stamp_text }
import ../rules/history { Event }
import ../rules/lines { Line }
import ../rules/wording { goes_without_saying, place_of }
import ../state
import ./pole { PoleDrawing, condition_of }

pub view PoleHistory(line: Line, index: Int, at: Int, on.close) {
  live name = "{line.name} {line.poles[at]}"
  live condition = condition_of(state.storm.work, index, at, state.queried_jobs)
  live by_message =
    state.events.filter(it => it.report.job.touches(index, at)).group_by(it => it.report.message_id)

  <dialog.Sheet side={:right} aria-label={@name} on.close={on.close()}>
    <div class="stack">
      <header class="row">
        <div class="portrait"><PoleDrawing condition={@condition}/></div>
        <hgroup><h2>{@name}</h2><p>"Now: {@condition.words()}"</p></hgroup>
        <button class="ghost icon end" aria-label="Close" on.click={on.close()}>
          <Icon name={icons.x}/>
        </button>
      </header>
      if @by_message.is_empty() {
        <p class="muted">"No report has been counted for this pole."</p>
      }
      <ol class="timeline">
        for message_id, events in @by_message key message_id {
          <Entry line={line} events={events}/>
        }
      </ol>
    </div>
  </dialog.Sheet>
}

view Entry(line: Line, events: [Event]) {
  reading = state.storm.reading_of(events[0].report)
  reports = events.map(it => it.report)

  <li class.repair={reports.all(report => report.is_repair)}>
    <h3>"{reading.written_text()} · {reading.message.sender()}"</h3>
    <small class="muted">"Arrived {stamp_text(reading.message.arrived())}"</small>
    <p class="typed">{reading.text()}</p>
    for i, it in events key i {
      if goes_without_saying(it.report, reports) { continue }
      job = it.report.job
      <p class="outcome">
        <strong>"At {place_of(line, job)}, {it.report.state()}:"</strong>
        " {it.effect.label}"
      </p>
    }
  </li>
}
