// The questions that are waiting for the clerk.
import icons { Icon }
import widgets/menus
import ../rules/clock { stamp_text }
import ../rules/cover { Cargo }
import ../rules/desk { Decision }
import ../rules/manifests { SpareQuery, job_text, stranded_title }
import ../rules/queries { Query }
import ../rules/shorthand { Meaning, Role }
import ../rules/tokens { Taught }
import ../rules/trucks { Whereabouts }
import ../state
import ./announcing { announce }
import ./clipboard
import ./text_editor

pub view QueryList() {
  live count = state.query_count

  <section class="panel" aria-label="Queries" tabindex="-1">
    <header class="row">
      <h2>"Queries"</h2>
      <span class="badge" class.warning={@count > 0}>"{@count} open"</span>
    </header>
    if @count == 0 {
      <p class="muted">"Nothing to ask. Whatever can't be read for sure will wait here."</p>
    } else {
      <div class="queries">
        for pole in state.stranded key "{pole.trip.number} {pole.slot}" {
          <StrandedCard pole={pole}/>
        }
        for query in state.spare_queries key query.trip.number { <SpareCard query={query}/> }
        for query in state.text_queries { <QueryCard query={query}/> }
      </div>
    }
  </section>
}

view StrandedCard(pole: Cargo) {
  <article class="query">
    <h3>{stranded_title(pole)}</h3>
    <small class="muted detail">
      "That pole was to get a crossarm that was already on a truck, but that one has been used or is spare. "
      "Ask the crew, and send one by hand if they need it. This stays until the pole is put up or taken off."
    </small>
  </article>
}

view SpareCard(query: SpareQuery) {
  <article class="query">
    <h3>{query.title()}</h3>
    <small class="muted detail">
      "This hasn't been used, and covers no job. If it's still on the truck, it can wait there."
    </small>
    for it in query.spares key it.cargo.slot {
      job = job_text(it.cargo.item)
      <p class="spare">{job}</p>
      <div class="row">
        for whereabouts in Whereabouts.all {
          <button
            class="small"
            aria-label="{whereabouts.label}, from truck {query.trip.number}: {job}"
            on.click={announce("Noted.", () => state.take_off(it.cargo, whereabouts))}
          >
            {whereabouts.label}
          </button>
        }
      </div>
    }
  </article>
}

view QueryCard(query: Query) {
  fn decide(decisions: [Decision]) {
    announce("Noted.", () => state.decide(query.reading.message.key(), decisions))
  }

  <article class="query">
    <h3>{query.question.title}</h3>
    <Quote query={query}/>
    <small class="muted detail">{query.question.detail}</small>
    <div class="row">
      for word in query.question.words {
        <MeaningMenu word={word} on.pick={decide([:teach(Taught { word, meaning: value })])}/>
      }
      for i, answer in query.question.answers key i {
        <button class="small" on.click={decide(answer.decisions)}>{answer.label}</button>
      }
      if query.question.answers.is_empty() {
        <button class="small" on.click={text_editor.open(query.reading)}>"Correct it"</button>
      }
      <menus.Menu class="small ghost icon end" aria-label="More answers: {query.question.title}">
        view label() { <Icon name={icons.ellipsis}/> }
        <menus.MenuItem on.click={text_editor.open(query.reading)}>
          "Correct the text"
        </menus.MenuItem>
        <menus.MenuItem on.click={clipboard.copy_text(reply_to(query))}>
          "Copy the question, to text back"
        </menus.MenuItem>
        <menus.MenuItem on.click={decide([:settle(query.question.title)])}>
          "Dismiss"
        </menus.MenuItem>
      </menus.Menu>
    </div>
  </article>
}

view Quote(query: Query) {
  body = query.reading.body

  <blockquote>
    <small class="muted">
      "{query.reading.message.sender()} · arrived {stamp_text(query.reading.message.arrived())}"
    </small>
    <p class="typed">
      {query.reading.time_text}
      if query.question.about is some(part) {
        {body[..part.start]}
        <mark>{part.of(body)}</mark>
        {body[part.end..]}
      } else {
        {body}
      }
    </p>
  </blockquote>
}

view MeaningMenu(word: Str, on.pick: Meaning) {
  <menus.Menu class="small">
    view label() { "“{word}” means…" }
    for role in Role.all {
      <menus.Submenu>
        view label() { {role.label} }
        for meaning in Meaning.all.filter(it => it.role == role) {
          <menus.MenuItem on.click={on.pick(meaning)}>{meaning.gloss}</menus.MenuItem>
        }
      </menus.Submenu>
    }
  </menus.Menu>
}

fn reply_to(query: Query) -> Text {
  "Paki-check po: {query.question.title} (re: {query.reading.text()})"
}
