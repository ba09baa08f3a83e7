// The drawing of one pole. Each has half of the wire on either side, so that a row of them joins
// up.
import ../rules/replay { Board, Status }
import ../rules/reports { Fault, Job }
import ../rules/work { faults_at }

pub data Condition { faults: List<Fault> = [], is_repaired: Bool = false, is_doubted: Bool = false }

// A pole's condition leaves out its wire, which belongs to a span.
pub fn condition_of(board: Board, line: Int, at: Int, queried: [Job]) -> Condition {
  jobs = Fault.all.filter(fault => fault != :wire).map(fault => Job { line, at, fault })
  faults = faults_at(board, line, at).filter(fault => fault != :wire)
  Condition {
    faults,
    is_repaired: faults.is_empty() and jobs.any(job => board.status(job).is_repaired()),
    is_doubted: jobs.any(job => board.status(job) == :doubted and queried.has(job)),
  }
}

pub fn Condition.words(self) -> Text {
  if not @faults.is_empty() { return @faults.map(fault => "{fault.damage}").join(", ") }
  if @is_doubted {
    "repaired, but queried"
  } else if @is_repaired {
    "repaired or OK"
  } else {
    "no report"
  }
}

// `before` and `after` are the spans beside it, which are none at the ends of a line.
pub view PoleDrawing(condition: Condition, before: Status? = none, after: Status? = none) {
  live is_down = condition.faults.has(:down)

  <svg
    viewBox="0 0 40 64"
    aria-hidden="true"
    class.down={@is_down}
    class.leaning={condition.faults.has(:leaning)}
    class.repaired={condition.is_repaired}
  >
    <path class="ground" d="M0 61H40"/>
    if before is some(status) {
      <g transform="matrix(-1 0 0 1 40 0)"><HalfSpan status={status} is_held_up={not @is_down}/></g>
    }
    if after is some(status) {
      <g class="onward"><HalfSpan status={status} is_held_up={not @is_down}/></g>
    }
    if @is_down { <path class="stump" d="M8 60V53"/> }
    <g class="pole">
      <path d="M20 60V10"/>
      if condition.faults.has(:crossarm) {
        <path class="arm snapped" d="M10 27L18 17M22 17L30 27"/>
      } else {
        <path class="arm" d="M11 15V18H29V15"/>
      }
    </g>
    if condition.is_doubted {
      <circle cx="31" cy="42" r="7"/>
      <text x="31" y="46">"?"</text>
    } else if condition.is_repaired {
      <path class="tick" d="M26 43l3 3l6 -7"/>
    }
  </svg>
}

view HalfSpan(status: Status, is_held_up: Bool) {
  if status == :open and not is_held_up {
    <path class="wire cut" d="M20 55Q25 55 30 56.5T40 58"/>
  } else if status == :open {
    <path class="wire cut" d="M20 10Q33 14 34 36T40 58"/>
  } else {
    <path class="wire" class.restrung={status.is_repaired()} d="M20 10Q30 14 40 14"/>
  }
}
