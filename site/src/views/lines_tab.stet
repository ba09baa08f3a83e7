// The state of every pole.
import ../state
import ./line_card { LineCard }
import ./pole { Condition, PoleDrawing }

pub view LinesTab() {
  <div class="stack">
    for index, line in state.storm.lines key line.name {
      <LineCard line={line} index={index} work={state.storm.work}/>
    }
    <Legend/>
  </div>
}

const pictured = [
  Condition {}, Condition { faults: [:down] }, Condition { faults: [:leaning] },
  Condition { faults: [:crossarm] }, Condition { is_repaired: true },
]

view Legend() {
  <ul class="legend" aria-label="Key">
    for i, condition in pictured key i {
      <li><span><PoleDrawing condition={condition}/></span>{condition.words()}</li>
    }
    <li><span><PoleDrawing condition={Condition {}} after={:open}/></span>"wire down"</li>
  </ul>
}
