// Shows how a message was understood.
import ../rules/reading { Reading }
import ../rules/tokens { Kind }
import ../rules/wording { statements_of }
import ../state

// The message's words, each with its meaning below it.
pub view Glossed(reading: Reading) {
  <p class="glossed">
    if not reading.time_text.is_empty() {
      <span class="token">
        <span class="typed">{reading.time_text}</span>
        <small>{time_gloss(reading)}</small>
      </span>
    }
    for i, token in reading.expansion.tokens key i {
      <span class="token {class_of(token.kind)}">
        <span class="typed">{token.extent.of(reading.body)}</span>
        if gloss_of(token.kind, reading) is some(gloss) { <small>{gloss}</small> }
      </span>
    }
  </p>
}

pub view Findings(reading: Reading) {
  <ul class="findings">
    for statement in statements_of(reading.reports(), state.storm.lines) key statement.text {
      <li class="badge" class.success={statement.is_repair} class.danger={not statement.is_repair}>
        {statement.text}
      </li>
    }
  </ul>
}

// If the clerk had to say when it was written, that may not be the crew's time.
fn time_gloss(reading: Reading) -> Text {
  if reading.timing != :exact {
    "unsure"
  } else if reading.note.dating is none {
    "written"
  } else {
    "time"
  }
}

fn gloss_of(kind: Kind, reading: Reading) -> Text? {
  match kind {
    _ if kind.tells_when() => time_gloss(reading)
    :word(meaning) if meaning != :filler => "{meaning.gloss}"
    :line(line) => state.storm.lines.get(line)?.name
    :count(_) => "a quantity"
    :address => "address"
    :landmark(_) => "landmark"
    :unknown => "?"
    else => none
  }
}

fn class_of(kind: Kind) -> Literal {
  match kind {
    :word(meaning) if meaning.role == :damage => "damage"
    :word(meaning) if meaning.role == :repair => "repair"
    :line(_) | :pole(_) => "place"
    :unknown => "unknown"
    else => "other"
  }
}
