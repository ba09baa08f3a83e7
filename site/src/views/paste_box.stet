// Where the clerk pastes the crews' texts.
import widgets/toasts
import ../rules/clock { stamp_text }
import ../rules/inbox { Row, read_paste, stamped }
import ../rules/sample { Trial }
import ../state
import ./announcing { effect_on_load }

var draft = ""

// Whether the draft is just the rows that couldn't be read.
var is_unread = false

fn add_texts() {
  pasted = read_paste(@draft, state.now())
  @draft = pasted.unread.join("\n")
  @is_unread = not pasted.unread.is_empty()
  if not pasted.texts.is_empty() { receive(pasted.texts) }
}

// Adds the texts, and says what came of them.
fn receive(texts: [Row]) {
  (size_before, queries_before) = (state.entered.inbox.size, state.query_count)
  effect = effect_on_load(() => state.change(desk => desk.receive(texts)))

  added = state.entered.inbox.size - size_before
  queried = state.query_count - queries_before
  var news = "Added {added.with_noun("text", "texts")}"
  if added < texts.size { news.add(", and skipped {texts.size - added} already here") }
  news.add(". {effect}")
  if queried > 0 {
    news.add(" {queried.with_noun("more query", "more queries")} to answer.")
  }

  toasts.show(news, duration: 8s)
}

fn add_as_just_arrived() {
  now = state.now()
  @draft = @draft.lines().map(row => stamped(row, now)).join("\n")
  add_texts()
}

fn suggest(trial: Trial) {
  @draft = "{@draft}\n{stamp_text(state.now())} {trial.row}".trim()
  @is_unread = false
}

// A trial that was left in the box would otherwise pass for a real text.
task drop_trials {
  run while state.made_up.is_empty()

  @draft = @draft.lines().filter(row => not Trial.all.any(it => row.ends_with(it.row))).join("\n")
}

pub view PasteBox() {
  <form class="panel" on.submit={add_texts()}>
    <h2>"Texts from the crews"</h2>
    <textarea
      class="typed"
      aria-label="Texts to add"
      aria-describedby="paste-hint"
      placeholder="Nov 12 14:05 Ben: 0930H bato 5-7 tumba"
      spellcheck="false"
      value={edit @draft}
      on.input={@is_unread = false}
    ></textarea>
    if @is_unread {
      <div class="alert warning" role="alert">
        <p>
          "What's left in the box wasn't added. "
          "Each row needs a time that has passed by this device's clock, a sender and a colon."
        </p>
        <button type="button" class="small" on.click={add_as_just_arrived()}>
          "Add as just arrived"
        </button>
      </div>
    }
    <div class="send">
      <small id="paste-hint" class="muted">
        "One to a row: when it arrived, who sent it, and the text."
      </small>
      <button class="primary" disabled={@draft.is_blank()}>"Add texts"</button>
    </div>
    if state.entered.is_sample {
      <div class="trials">
        <span class="muted">"Try:"</span>
        for trial in Trial.all {
          <button type="button" class="link" on.click={suggest(trial)}>{trial.label}</button>
        }
      </div>
    }
  </form>
}
