// Says that some of the load comes from the sample's texts, on paper too.
import widgets/toasts
import ../rules/sample { remove_made_up }
import ../rules/wording { change_text }
import ../state

fn remove() {
  before = state.storm.work.total
  state.change(desk => remove_made_up(edit desk))
  toasts.show("Removed. {change_text(before, state.storm.work.total)}")
}

pub view MadeUpNotice() {
  live count = state.made_up.size

  if @count > 0 {
    <div class="made-up alert warning">
      <p>"This desk has {@count} made-up texts from the sample, and they count toward the load."</p>
      <button class="small screen-only" on.click={remove()}>"Remove the made-up texts"</button>
    </div>
  }
}
