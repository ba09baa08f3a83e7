// Says that some of the load comes from the sample's texts, on paper too.
import ../state

pub view MadeUpNotice() {
  live count = state.made_up.size

  if @count > 0 {
    <div class="made-up alert warning">
      <p>"This desk has {@count} made-up texts from the sample, and they count toward the load."</p>
    </div>
  }
}
