// The state of every pole.
import ../rules/work { work_for }
import ../state
import ./line_card { LineCard }
import ./pole { Condition, PoleDrawing }
import ./replay_bar { ReplayBar }

pub view LinesTab() {
  var rewound = 0
  live told =
    state.storm.readings.filter(it => not it.reports().is_empty()).sorted_by(it => it.written)
  live replayed = @told.first_items(max(@told.size - @rewound, 0)).flat_map(it => it.reports())
  live shown = if @rewound == 0 { state.storm.work } else { work_for(state.storm.lines, @replayed, []) }

  // Whoever adds or corrects a text wants to see what it did.
  task return_to_now {
    restart on state.entered

    @rewound = 0
  }

  <div class="stack">
    if not @told.is_empty() { <ReplayBar told={@told} rewound={edit @rewound}/> }
    for index, line in state.storm.lines key index {
      <LineCard line={line} index={index} work={@shown}/>
    }
    if state.storm.lines.is_empty() {
      <div class="empty">
        <p>
          "There are no lines yet. The page needs each one's poles, to know what a range covers."
        </p>
        <button on.click={state.show(:pole_lists)}>"Enter the pole lists"</button>
      </div>
    } else {
      <Legend/>
      <small class="hint muted screen-only">"Choose a pole to see every report about it."</small>
    }
  </div>
}

const pictured = [
  Condition {}, Condition { faults: [:down] }, Condition { faults: [:leaning] },
  Condition { faults: [:crossarm] }, Condition { is_repaired: true },
]

view Legend() {
  <ul class="legend" aria-label="Key">
    for i, condition in pictured key i {
      <li><span><PoleDrawing condition={condition}/></span>{condition.words()}</li>
    }
    <li><span><PoleDrawing condition={Condition {}} after={:open}/></span>"wire down"</li>
  </ul>
}
