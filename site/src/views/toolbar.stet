// The buttons that act on the whole desk.
import icons { Icon }
import ../state

pub view Toolbar() {
  <div class="row">
    <button
      class="ghost icon"
      aria-label="Undo"
      data-tip="Undo"
      disabled={not state.changes.can_undo()}
      on.click={state.undo_change()}
    >
      <Icon name={icons.undo_2}/>
    </button>
    <button
      class="ghost icon"
      aria-label="Redo"
      data-tip="Redo"
      disabled={not state.changes.can_redo()}
      on.click={state.redo_change()}
    >
      <Icon name={icons.redo_2}/>
    </button>
  </div>
}
