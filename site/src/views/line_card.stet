// One power line, drawn pole by pole.
import ../rules/lines { Line }
import ../rules/reports { Job }
import ../rules/wording { load_text }
import ../rules/work { Work, jobs_on }
import ../state
import ./pole { PoleDrawing, Span, condition_of, cover_words }
import ./pole_history { PoleHistory }

pub view LineCard(line: Line, index: Int, work: Work) {
  var chosen: Int? = none
  live jobs = jobs_on(work, index, line).size

  <section class="panel line" aria-label={line.name}>
    <header class="row">
      <h2>{line.name}</h2>
      <span class="badge" class.danger={@jobs > 0}>{@jobs.with_noun("job", "jobs")}</span>
      <span class="end muted">{load_text(work.by_line[index])}</span>
    </header>
    <div class="poles">
      for at in 0..line.poles.size {
        <Pole line={line} index={index} at={at} work={work} on.choose={@chosen = at}/>
      }
    </div>
  </section>
  if @chosen is some(at) and at < line.poles.size {
    <PoleHistory line={line} index={index} at={at} on.close={@chosen = none}/>
  }
}

fn span_from(work: Work, line: Line, index: Int, at: Int) -> Span? {
  if not (0 <= at < line.poles.size - 1) { return none }
  job = Job { line: index, at, fault: :wire }
  Span { status: work.board.status(job), truck: work.cover.trip_for(job)?.number }
}

view Pole(line: Line, index: Int, at: Int, work: Work, on.choose) {
  live condition = condition_of(work, index, line, at, state.queried_jobs)
  live onward = span_from(work, line, index, at)
  live wire = if @onward?.status == :open {
    "; wire down to {line.poles[at + 1]}{cover_words(@onward?.truck)}"
  } else {
    ""
  }

  live label = "{line.name} {line.poles[at]}: {@condition.words()}{@wire}"

  <button
    class="plain spot"
    data-tip={@label}
    on.click={on.choose()}
    aria-label={@label}
    class.damaged={not @condition.damage.is_empty()}
  >
    <PoleDrawing
      condition={@condition}
      before={span_from(work, line, index, at - 1)}
      after={@onward}
    />
    <span>{line.poles[at]}</span>
  </button>
}
