// Every message, with what each stage made of it.
import icons { Icon }
import text_search
import ../rules/clock { clock_text, delay_text }
import ../rules/history { Effect, Event }
import ../rules/reading { Reading }
import ../rules/work { jobs_on }
import ../state
import ./glossed { Findings, Glossed }
import ./text_editor

pub view TextsTab() {
  var search = ""
  var is_by_arrival = false
  live events = state.events.group_by(it => it.report.message_id)
  live shown = state.storm.readings
    .filter(it => text_search.contains("{it.message.sender()} {it.text()}", @search))
    .sorted_by(it => if @is_by_arrival { it.message.arrived() } else { it.written })

  <div class="stack">
    <Stages/>
    <div class="row">
      <div class="segmented" role="group" aria-label="Order">
        <button aria-pressed={not @is_by_arrival} on.click={@is_by_arrival = false}>
          "As written"
        </button>
        <button aria-pressed={@is_by_arrival} on.click={@is_by_arrival = true}>
          "As they arrived"
        </button>
      </div>
      <input
        class="end"
        type="search"
        aria-label="Search texts"
        placeholder="Search texts"
        value={edit @search}
      />
    </div>
    if @shown.is_empty() {
      <p class="empty">
        if @search.is_blank() {
          "No texts have been added yet."
        } else {
          "No text has those words."
        }
      </p>
    } else {
      <div class="messages">
        for reading in @shown row_height 130 {
          <MessageRow reading={reading} events={@events.get(reading.id) else []}/>
        }
      </div>
    }
  </div>
}

view Stages() {
  live jobs = List
    .filled_by(state.storm.lines.size, i => jobs_on(state.storm.work, i, state.storm.lines[i]).size)
    .sum()

  <ol class="stages">
    <li>"Pasted " <strong>{state.entered.inbox.size.with_noun("text", "texts")}</strong></li>
    <li>
      "Rejoined as " <strong>{state.storm.readings.size.with_noun("message", "messages")}</strong>
    </li>
    <li>
      "Expanded to " <strong>{state.storm.reports.size.with_noun("report", "reports")}</strong>
    </li>
    <li>"Replayed, leaving " <strong>{@jobs.with_noun("job", "jobs")}</strong></li>
  </ol>
}

view MessageRow(reading: Reading, events: [Event]) {
  <article class="message">
    <header class="row">
      <h3>"{reading.message.sender()} " <span class="muted">{reading.written_text()}</span></h3>
      for remark in remarks_on(reading, events) { <span class="badge">{remark}</span> }
      <button
        class="small ghost icon end"
        aria-label="Correct {reading.message.sender()}'s text of {clock_text(reading.written)}"
        data-tip="Correct"
        on.click={text_editor.open(reading)}
      >
        <Icon name={icons.pencil}/>
      </button>
    </header>
    if reading.message.pieces.size > 1 or reading.note.wording is not none {
      <div class="originals">
        for piece in reading.message.pieces {
          <small>"Arrived {clock_text(piece.sms.arrived)} as “{piece.sms.text}”"</small>
        }
      </div>
    }
    <Glossed reading={reading}/>
    <Findings reading={reading}/>
  </article>
}

// A text that took less than this many minutes isn't called late.
const usual_delay = 30

fn remarks_on(reading: Reading, events: [Event]) -> List<Text> {
  var remarks = List<Text>()
  delay = reading.message.arrived() - reading.written
  if delay >= usual_delay { remarks.push("{delay_text(delay)} late") }
  if reading.note.wording is not none { remarks.push("corrected") }
  if reading.timing is :queried(_) {
    remarks.push("time in doubt")
  } else if reading.note.dating is not none {
    remarks.push("time set by hand")
  }

  if not reading.note.settled.is_empty() { remarks.push("query closed") }
  if reading.hold is some(hold) {
    remarks.push(if hold is :set_aside { "set aside" } else { "held" })
  }

  for effect in [Effect.repeated, :outdated, :reopened, :doubted] {
    if events.any(it => it.effect == effect) { remarks.push(effect.label) }
  }

  remarks
}
