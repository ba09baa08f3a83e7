// One power line, drawn pole by pole.
import ../rules/lines { Line }
import ../rules/replay { Board, Status }
import ../rules/reports { Job }
import ../rules/wording { load_text }
import ../rules/work { Work, jobs_on }
import ../state
import ./pole { PoleDrawing, condition_of }
import ./pole_history { PoleHistory }

pub view LineCard(line: Line, index: Int, work: Work) {
  var chosen: Int? = none
  live jobs = jobs_on(work.board, index, line).size

  <section class="panel line" aria-label={line.name}>
    <header class="row">
      <h2>{line.name}</h2>
      <span class="badge" class.danger={@jobs > 0}>{@jobs.with_noun("job", "jobs")}</span>
      <span class="end muted">{load_text(work.by_line[index])}</span>
    </header>
    <div class="poles">
      for at in 0..line.poles.size {
        <Pole line={line} index={index} at={at} board={work.board} on.choose={@chosen = at}/>
      }
    </div>
  </section>
  if @chosen is some(at) and at < line.poles.size {
    <PoleHistory line={line} index={index} at={at} on.close={@chosen = none}/>
  }
}

fn span_from(board: Board, line: Line, index: Int, at: Int) -> Status? {
  if not (0 <= at < line.poles.size - 1) { return none }
  board.status(Job { line: index, at, fault: :wire })
}

view Pole(line: Line, index: Int, at: Int, board: Board, on.choose) {
  live condition = condition_of(board, index, at, state.queried_jobs)
  live onward = span_from(board, line, index, at)
  live wire = if @onward is some(:open) { "; wire down to {line.poles[at + 1]}" } else { "" }
  live label = "{line.name} {line.poles[at]}: {@condition.words()}{@wire}"

  <button
    class="plain spot"
    data-tip={@label}
    on.click={on.choose()}
    aria-label={@label}
    class.damaged={not @condition.faults.is_empty()}
  >
    <PoleDrawing
      condition={@condition}
      before={span_from(board, line, index, at - 1)}
      after={@onward}
    />
    <span>{line.poles[at]}</span>
  </button>
}
