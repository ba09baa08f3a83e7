// Where the clerk pastes each line's poles, in the order in which they stand.
import extra/code_view
import ../rules/pole_list { read_pole_list, usual_span_meters }
import ../state
import ./announcing { announce }

// This outlasts the tab, so that a look at another one doesn't lose a half-typed list.
var draft = ""

task follow_saved_list {
  restart on state.entered.pole_list

  @draft = state.entered.pole_list
}

fn save(text: Text) {
  announce("Saved.", () => state.change(desk => (desk.pole_list, desk.is_sample) = (text, false)))
}

pub view PoleListsTab() {
  live list = read_pole_list(@draft)
  live is_changed = @draft != state.entered.pole_list

  <div class="stack">
    <form class="panel" on.submit={save(@draft)}>
      <h2>"Lines and their poles, in order"</h2>
      <p class="muted">
        "Give each line's name, what else the crews call it, the length of a span and the wires in one. "
        "After the colon, list its poles in the order they stand, in a row or in a column. "
        "Only the name and the poles are needed: "
        "a span is otherwise {usual_span_meters} m of one wire."
      </p>
      <p class="muted">
        "If every pole on a line carries a crossarm, add " <code>"with crossarms"</code>
        " after a comma, among its measures. Each new pole for that line then goes out with one."
      </p>
      <code_view.CodeField aria-label="Lines and their poles" value={edit @draft}/>
      <small class="muted">
        "For example: " <code>"Bato (BT), 60 m, 2 wires, with crossarms: 1-12, 12A, 13-20"</code>
      </small>
      for problem in @list.problems key problem.row {
        <p class="danger problem">"Row {problem.row}: {problem.message}"</p>
      }
      <footer>
        <button
          type="button"
          disabled={not @is_changed}
          on.click={@draft = state.entered.pole_list}
        >
          "Discard changes"
        </button>
        <button class="primary" disabled={not @is_changed or not @list.problems.is_empty()}>
          "Save pole lists"
        </button>
      </footer>
    </form>
    for line in @list.lines key line.name {
      <section class="panel listed">
        <header class="row">
          <h2>{line.name}</h2>
          <span class="muted">
            "{line.poles.size.with_noun("pole", "poles")}, and {line.wire_per_span} m of wire to a span"
          </span>
          if line.has_crossarms { <span class="badge primary">"with crossarms"</span> }
        </header>
        <p class="typed">{line.poles.join(" › ")}</p>
      </section>
    }
  </div>
}
