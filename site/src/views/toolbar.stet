// The buttons that act on the whole desk.
import icons { Icon }
import widgets/dialog
import widgets/menus
import ../rules/desk { Desk }
import ../rules/sample { sample_desk }
import ../state

table Start  | title: Str               | detail: Str {
  own        | "Clear the sample?"      | "Its lines and texts go, with any that you've added, and any trucks."
  next_storm | "Start a new storm?"     | "Every text and truck is cleared. The pole lists and your words stay."
  sample     | "Go back to the sample?" | "It replaces your texts, your trucks, your pole lists and your words."
}

action start_over(start: Start) {
  skip if running

  if not await dialog.confirm(start.title, start.detail, accept: "Clear", is_destructive: true) {
    return
  }

  next = match start {
    :own => Desk {}
    :next_storm => Desk { pole_list: state.entered.pole_list, taught: state.entered.taught }
    :sample => sample_desk(state.now())
  }

  state.change(desk => desk = next)
  state.show(if start == :own { :pole_lists } else { :lines })
}

pub view Toolbar() {
  <div class="row">
    <button
      class="ghost icon"
      aria-label="Undo"
      data-tip="Undo"
      disabled={not state.changes.can_undo()}
      on.click={state.undo_change()}
    >
      <Icon name={icons.undo_2}/>
    </button>
    <button
      class="ghost icon"
      aria-label="Redo"
      data-tip="Redo"
      disabled={not state.changes.can_redo()}
      on.click={state.redo_change()}
    >
      <Icon name={icons.redo_2}/>
    </button>
    if state.entered.is_sample {
      <span class="muted">"This is a sample."</span>
      <button on.click={start_over(:own)}>"Start your own"</button>
    } else {
      <menus.Menu>
        view label() { "Start over" <Icon name={icons.chevron_down}/> }
        <menus.MenuItem on.click={start_over(:next_storm)}>"With a new storm"</menus.MenuItem>
        <menus.MenuItem on.click={start_over(:sample)}>"With the sample"</menus.MenuItem>
      </menus.Menu>
    }
  </div>
}
