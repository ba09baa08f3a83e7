// The dialog in which the clerk corrects a message, and sees how it would be read.
import widgets/dialog
import ../rules/desk { Decision, Note }
import ../rules/queries { questions_about }
import ../rules/reading { Reading, read_message }
import ../rules/tokens { Vocabulary }
import ../state
import ./glossed { Findings, Glossed }

var editing: Reading? = none

pub fn open(reading: Reading) { @editing = reading }

// Another tab may remove texts, and a different one would then have this one's key.
task close_if_gone {
  restart on state.entered

  if @editing is some(open) and not state.storm.readings.any(it => it.message == open.message) {
    @editing = none
  }
}

pub view TextEditor() {
  if @editing is some(reading) {
    <dialog.AlertDialog aria-label="Correct a text" on.close={@editing = none}>
      <Form key={reading.id} reading={reading}/>
    </dialog.AlertDialog>
  }
}

view Form(reading: Reading) {
  var typed = reading.text()
  live wording = @typed.replace("\n", " ")
  live vocabulary = Vocabulary(state.storm.lines, state.entered.taught)
  live note = Note { wording: @wording, dating: reading.note.dating }
  live preview = read_message(reading.message, @note, state.storm.lines, @vocabulary)
  live piece_ids = reading.message.pieces.map(piece => piece.id)
  live is_altered =
    reading.note != Note {} or state.entered.links.any(link => @piece_ids.has(link.one))

  fn finish(decision: Decision) {
    state.decide(reading.message.key(), [decision])
    @editing = none
  }

  fn take_apart() {
    state.change(desk => desk.take_apart(reading.message.with_repeats().map(piece => piece.id)))
    @editing = none
  }

  <form on.submit={finish(:reword(@wording))}>
    <h2>"Correct {reading.message.sender()}'s text"</h2>
    <label>
      "What it should say"
      <textarea class="typed" spellcheck="false" autofocus value={edit @typed}></textarea>
    </label>
    <Glossed reading={@preview}/>
    <Findings reading={@preview}/>
    for i, question in questions_about(@preview, state.storm.lines) key i {
      <small class="warning">"{question.title} — {question.detail}"</small>
    }
    <footer>
      if @is_altered {
        <button type="button" class="ghost" on.click={finish(:restore(@piece_ids))}>
          "Restore"
        </button>
      }
      if reading.message.pieces.size > 1 {
        <button type="button" class="ghost" on.click={take_apart()}>"Take apart"</button>
      }
      if not reading.note.is_set_aside {
        <button type="button" class="ghost" on.click={finish(:set_aside)}>"Set aside"</button>
      }
      <button type="button" on.click={@editing = none}>"Cancel"</button>
      <button class="primary" disabled={@wording.is_blank()}>"Save"</button>
    </footer>
  </form>
}
