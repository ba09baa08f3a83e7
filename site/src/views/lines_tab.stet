// The state of every pole.
import ../rules/crossarms { with_crossarms_up }
import ../rules/work { work_for }
import ../state
import ./line_card { LineCard }
import ./pole { Condition, Damage, PoleDrawing, Span }
import ./replay_bar { ReplayBar }

pub view LinesTab() {
  var rewound = 0
  live told =
    state.storm.readings.filter(it => not it.reports().is_empty()).sorted_by(it => it.written)
  live replayed = @told.first_items(max(@told.size - @rewound, 0))
  live gone = state.entered.trucks.filter(
    truck => @replayed.last() is some(latest) and truck.trip.left <= latest.written
  )
  live shown = if @rewound == 0 {
    state.storm.work
  } else {
    reports = with_crossarms_up(@replayed.flat_map(it => it.reports()), state.storm.lines)
    work_for(state.storm.lines, reports, @gone)
  }

  // Whoever adds or corrects a text wants to see what it did.
  task return_to_now {
    restart on state.entered

    @rewound = 0
  }

  <div class="stack">
    if not @told.is_empty() { <ReplayBar told={@told} rewound={edit @rewound}/> }
    for index, line in state.storm.lines key index {
      <LineCard line={line} index={index} work={@shown}/>
    }
    if state.storm.lines.is_empty() {
      <div class="empty">
        <p>
          "There are no lines yet. The page needs each one's poles, to know what a range covers."
        </p>
        <button on.click={state.show(:pole_lists)}>"Enter the pole lists"</button>
      </div>
    } else {
      <Legend/>
      <small class="hint muted screen-only">"Choose a pole to see every report about it."</small>
    }
  </div>
}

const pictured = [
  Condition {},
  Condition { damage: [Damage { fault: :down }] },
  Condition { damage: [Damage { fault: :leaning }] },
  Condition { damage: [Damage { fault: :crossarm }] },
  Condition { is_repaired: true },
]

const covered = Condition { damage: [Damage { fault: :down, truck: 1 }] }

view Legend() {
  <ul class="legend" aria-label="Key">
    for i, condition in pictured key i {
      <li><span><PoleDrawing condition={condition}/></span>{condition.words()}</li>
    }
    <li>
      <span><PoleDrawing condition={Condition {}} after={Span { status: :open }}/></span>"wire down"
    </li>
    <li><span><PoleDrawing condition={covered}/></span>"covered by a truck"</li>
  </ul>
}
