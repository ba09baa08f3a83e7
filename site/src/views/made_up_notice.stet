// Says that some of the load comes from the sample's texts, on paper too.
import ../rules/sample { remove_made_up }
import ../state
import ./announcing { announce }

fn remove() {
  announce("Removed.", () => state.change(desk => remove_made_up(edit desk)))
}

pub view MadeUpNotice() {
  live count = state.made_up.size

  if @count > 0 {
    <div class="made-up alert warning">
      <p>"This desk has {@count} made-up texts from the sample, and they count toward the load."</p>
      <button class="small screen-only" on.click={remove()}>"Remove the made-up texts"</button>
    </div>
  }
}
