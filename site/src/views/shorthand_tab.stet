// What the page understands, and the words that the clerk has taught it.
import icons { Icon }
import ../rules/checks/asides { address_words, near_words }
import ../rules/shorthand { Meaning }
import ../rules/tokens { Taught, Vocabulary }
import ../rules/words { phrase_key }
import ../state

pub view ShorthandTab() {
  <div class="stack">
    <section class="panel">
      <h2>"What to ask of the crews"</h2>
      <ul>
        <li>"Start with the time, and name the line: " <code>"0930H bato 5-7 tumba"</code></li>
        <li>"Give wire by the poles at its ends: " <code>"putol kawad 4-8"</code></li>
        <li>"Number the parts of a long text: " <code>"1/2"</code> ", " <code>"2/2"</code></li>
        <li>"Add the date if there may be no signal for a day: " <code>"Nov 12 0930H"</code></li>
      </ul>
    </section>
    <OwnWords/>
    <section class="panel">
      <h2>"Words that it knows"</h2>
      <dl>
        for meaning in Meaning.all {
          <dt>{meaning.gloss}</dt>
          <dd class="typed">{meaning.spellings().join(", ")}</dd>
        }
        <dt>"an address, before a number"</dt>
        <dd class="typed">{address_words.join(", ")}</dd>
        <dt>"a landmark, before a pole"</dt>
        <dd class="typed">{near_words.join(", ")}</dd>
      </dl>
    </section>
  </div>
}

view OwnWords() {
  var typed = ""
  var meaning = Meaning.filler
  live vocabulary = Vocabulary(state.storm.lines, [])
  live is_taken = @vocabulary.is_name_or_number(@typed)

  fn teach() {
    entry = Taught { word: phrase_key(@typed), meaning: @meaning }
    state.change(desk => desk.teach(entry))
    @typed = ""
  }

  <section class="panel">
    <h2>"Your words"</h2>
    <form on.submit={teach()}>
      <label>"Word or phrase" <input value={edit @typed}/></label>
      <label>
        "Means"
        <select value={edit @meaning}>
          for choice in Meaning.all { <option value={choice.name}>{choice.gloss}</option> }
        </select>
      </label>
      <button disabled={phrase_key(@typed).is_empty() or @is_taken}>"Teach it"</button>
    </form>
    if @is_taken { <p class="danger">"That would hide a line or a pole."</p> }
    <ul class="taught">
      for entry in state.entered.taught {
        <li class="row">
          <span><code>{entry.word}</code>" means {entry.meaning.gloss}"</span>
          <button
            class="small ghost icon"
            aria-label="Forget {entry.word}"
            on.click={state.change(desk => desk.forget(entry.word))}
          >
            <Icon name={icons.x}/>
          </button>
        </li>
      }
    </ul>
  </section>
}
