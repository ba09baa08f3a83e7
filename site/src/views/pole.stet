// The drawing of one pole. Each has half of the wire on either side, so that a row of them joins
// up.
import ../rules/lines { Line }
import ../rules/replay { Status }
import ../rules/reports { Fault, Job }
import ../rules/work { Work, faults_at }

// A fault, and the number of the truck that covers it, if one does.
pub data Damage { fault: Fault, truck: Int? = none }

pub data Condition {
  damage: List<Damage> = [],
  is_repaired: Bool = false,
  is_doubted: Bool = false,
}

pub data Span { status: Status, truck: Int? = none }

// A pole's condition leaves out its wire, which belongs to a span.
pub fn condition_of(work: Work, index: Int, line: Line, at: Int, queried: [Job]) -> Condition {
  board = work.board
  jobs = Fault.all.filter(fault => fault != :wire).map(fault => Job { line: index, at, fault })
  faults = faults_at(work, index, line, at).filter(fault => fault != :wire)
  Condition {
    damage: faults.map(fault => Damage {
      fault,
      truck: work.cover.trip_for(Job { line: index, at, fault })?.number,
    }),
    is_repaired: faults.is_empty() and jobs.any(job => board.status(job).is_repaired()),
    is_doubted: jobs.any(job => board.status(job) == :doubted and queried.has(job)),
  }
}

fn Condition.has(self, fault: Fault) -> Bool { @damage.any(it => it.fault == fault) }

fn Condition.is_covered(self, fault: Fault) -> Bool {
  @damage.any(it => it.fault == fault and it.truck is not none)
}

pub fn cover_words(truck: Int?) -> Text {
  truck.map(number => " (covered by truck {number})") else ""
}

pub fn Condition.words(self) -> Text {
  if not @damage.is_empty() {
    return @damage.map(it => "{it.fault.damage}{cover_words(it.truck)}").join(", ")
  }

  if @is_doubted {
    "repaired, but queried"
  } else if @is_repaired {
    "repaired or OK"
  } else {
    "no report"
  }
}

// `before` and `after` are the spans beside it, which are none at the ends of a line.
pub view PoleDrawing(condition: Condition, before: Span? = none, after: Span? = none) {
  live is_down = condition.has(:down)
  live is_covered = condition.is_covered(:down) or condition.is_covered(:leaning)

  <svg
    viewBox="0 0 40 64"
    aria-hidden="true"
    class.down={@is_down}
    class.leaning={condition.has(:leaning)}
    class.covered={@is_covered}
    class.repaired={condition.is_repaired}
  >
    <path class="ground" d="M0 61H40"/>
    if before is some(span) {
      <g transform="matrix(-1 0 0 1 40 0)"><HalfSpan span={span} is_held_up={not @is_down}/></g>
    }
    if after is some(span) {
      <g class="onward"><HalfSpan span={span} is_held_up={not @is_down}/></g>
    }
    if @is_down { <path class="stump" d="M8 60V53"/> }
    <g class="pole">
      <path d="M20 60V10"/>
      if condition.has(:crossarm) {
        <path
          class="arm snapped"
          class.covered={condition.is_covered(:crossarm)}
          d="M10 27L18 17M22 17L30 27"
        />
      } else {
        <path class="arm" d="M11 15V18H29V15"/>
      }
    </g>
    if @is_covered {
      <TruckMark x={if @is_down { 18 } else { 10 }} y={if @is_down { 27 } else { 37 }}/>
    }
    if condition.is_covered(:crossarm) { <TruckMark x={20} y={6}/> }
    if after?.truck is not none {
      <TruckMark x={if @is_down { 35 } else { 40 }} y={if @is_down { 51 } else { 26 }}/>
    }
    if condition.is_doubted {
      <circle cx="31" cy="42" r="7"/>
      <text x="31" y="46">"?"</text>
    } else if condition.is_repaired {
      <path class="tick" d="M26 43l3 3l6 -7"/>
    }
  </svg>
}

view TruckMark(x: Int, y: Int) {
  <g transform="translate({x} {y})">
    <path class="truck-mark" d="M-8 -5H2V-2H5.5L8 1V4H6.5a2 2 0 0 1 -4 0H-2.5a2 2 0 0 1 -4 0H-8Z"/>
  </g>
}

view HalfSpan(span: Span, is_held_up: Bool) {
  status = span.status

  if status == :open and not is_held_up {
    <path class="wire cut" class.covered={span.truck is not none} d="M20 55Q25 55 30 56.5T40 58"/>
  } else if status == :open {
    <path class="wire cut" class.covered={span.truck is not none} d="M20 10Q33 14 34 36T40 58"/>
  } else {
    <path class="wire" class.restrung={status.is_repaired()} d="M20 10Q30 14 40 14"/>
  }
}
