// Boils a sentence down to the places, parts and states that it names.
import ./checks/counts { may_be_count, may_end_in_count }
import ./issues { Issue }
import ./shorthand { Meaning, Role }
import ./tokens { Kind, Token, extent_of, has_pole, kind_at }
import ./words { Extent, phrase_key }

pub data End { label: Text, extent: Extent }

// One pole, if its ends are the same, or else a range. In "pole 12 xarm broken", 12
// `is_called_pole`, which doesn't say that the pole itself is damaged.
pub data Place { extent: Extent, from: End, to: End, is_called_pole: Bool, line: Int? = none }

pub spec fn Place.ends_at(self, label: Text) -> Bool { @from.label == label or @to.label == label }

pub type Sense = place(Place) | part(Meaning) | state(Meaning) | line(Int)
pub data Term { sense: Sense, extent: Extent, follows_comma: Bool }

pub spec fn names_pole(terms: [Term], label: Text) -> Bool {
  any term in terms { term.sense is :place(place) and place.ends_at(label) }
}

// `tokens` are just those that bear on what the sentence reports. `text` is the whole message.
pub data Sentence { as_written: [Token], tokens: List<Token>, extent: Extent, text: Str }

pub fn Sentence.new(as_written: [Token], text: Str) -> Sentence {
  claim every label: Text {
    if has_pole(as_written, label) { has_pole(result.tokens, label) }
  }

  names_line = as_written.any(token => token.kind is :line(_))
  var tokens = List<Token>()
  for token in as_written {
    // In "4 tumba malapit sa bato 5", only the landmark says which line 4 is on.
    if token.kind is :landmark(some(line)) and not names_line {
      tokens.push(Token { ..token, kind: :line(line) })
    } else if not token.kind.is_idle() and not token.kind.is_aside() {
      tokens.push(token)
    }
  }

  Sentence { as_written, tokens, extent: extent_of(as_written), text }
}

pub fn Sentence.kind(self, at: Int) -> Kind { kind_at(@tokens, at) }

pub fn Sentence.has(self, kind: Kind) -> Bool { @tokens.any(token => token.kind == kind) }

pub fn Sentence.has_role(self, role: Role) -> Bool {
  @tokens.any(token => token.kind is :word(meaning) and meaning.role == role)
}

pub fn Sentence.names_line(self) -> Bool { @tokens.any(token => token.kind is :line(_)) }

pub fn Sentence.unknown_words(self) -> List<Text> {
  unknown = @tokens.filter(token => token.kind == :unknown)
  unknown.group_by(token => phrase_key(token.extent.of(@text))).keys()
}

pub fn Sentence.terms(self) -> List<Term> fails Issue {
  claim if succeeds {
    every label: Text {
      if has_pole(@tokens, label) { names_pole(result, label) }
    }
  }

  claim if fails issue { issue.holds_sentence() }

  var terms = List<Term>(), next = 0
  for at, token in @tokens {
    invariant at <= next
    invariant every i, seen in @tokens {
      if i < next and seen.kind is :pole(label) { names_pole(terms, label) }
    }

    if at < next { continue }
    (senses, size) = @read_at(at)
    extent = Extent { start: token.extent.start, end: @tokens[at + size - 1].extent.end }
    for sense in senses {
      terms.push(Term { sense, extent, follows_comma: @kind(at - 1) == :comma })
    }

    next = at + size
  }

  terms
}

// Returns what the tokens from `at` on say, and how many of them it took to say it.
fn Sentence.read_at(self, at: Int) -> (List<Sense>, Int) {
  claim if succeeds {
    result.1 >= 1 and every i in at..at + result.1 {
      if @kind(i) is :pole(label) { result.0 is [:place(place)] and place.ends_at(label) }
    }
  }

  claim if fails issue { issue.holds_sentence() }

  match @kind(at) {
    :pole(label) => @read_place(at, label)
    :line(line) => ([:line(line)], 1)
    :word(:pole) if @kind(at + 1) is :pole(_) => ([], 1)
    :word(:through) if @leads_to_far_end(at) => fail Issue.unclear(@extent, :open_range)
    :word(:negation) => ([:state(@negated(at + 1))], 2)
    :word(part) if part.role == :part and @adds_to_pole(at) => ([:part(:pole), :part(part)], 1)
    :word(part) if part.role == :part => ([:part(part)], 1)
    :word(state) if state.role != :other => ([:state(state)], 1)
    else => ([], 1)
  }
}

fn Sentence.read_place(self, at: Int, label: Str) -> (List<Sense>, Int) {
  from = End { label, extent: @tokens[at].extent }
  extent = Extent { start: @tokens[@lead_in(at)].extent.start, end: from.extent.end }
  var place = Place { extent, from, to: from, is_called_pole: @kind(at - 1) == :word(:pole) }
  far = @next_pole(at)
  if @starts_range(at) and @kind(far) is :pole(far_label) {
    goes_on = @starts_range(far) and @kind(@next_pole(far)) is :pole(_)
    if goes_on { fail Issue.unclear(@extent, :open_range) }
    if may_end_in_count(self, at, far) { fail Issue.maybe_quantity(@tokens[far].extent) }
    place.to = End { label: far_label, extent: @tokens[far].extent }
    place.extent.end = place.to.extent.end
    return ([:place(place)], far - at + 1)
  }

  leaves_line = @starts_range(at) and @kind(far) is :line(_) and @kind(far + 1) is :pole(_)
  if leaves_line or @kind(at + 1) == :word(:through) { fail Issue.unclear(@extent, :open_range) }
  if may_be_count(self, at) { fail Issue.maybe_quantity(from.extent) }
  ([:place(place)], 1)
}

// Where the far end of a range that starts here would be.
fn Sentence.next_pole(self, at: Int) -> Int {
  if @kind(at + 2) == :word(:pole) { at + 3 } else { at + 2 }
}

// Where the words that introduce a number start, as in "between poles 3".
fn Sentence.lead_in(self, at: Int) -> Int {
  label = if @kind(at - 1) == :word(:pole) { at - 1 } else { at }
  if @kind(label - 1) == :word(:between) { label - 1 } else { label }
}

fn Sentence.starts_range(self, at: Int) -> Bool {
  @kind(at + 1) is :dash | :word(:through)
    or (@kind(at + 1) == :word(:also) and @kind(@lead_in(at)) == :word(:between))
}

// The far end of each range.
pub fn Sentence.range_ends(self) -> List<Extent> {
  var ends = List<Extent>()
  for at, token in @tokens {
    far = @next_pole(at)
    if token.kind is :pole(_) and @starts_range(at) and @kind(far) is :pole(_) {
      ends.push(@tokens[far].extent)
    }
  }

  ends
}

// The "hanggang" in "3, hanggang 7", but not the "to" in "damage to pole 7".
fn Sentence.leads_to_far_end(self, at: Int) -> Bool {
  if @spelling(at) == "to" and not @tokens[..at].any(it => it.kind is :pole(_)) { return false }
  next = @tokens[at + 1..].first_where(
    it => it.kind is not :dash | :comma | :line(_) | :word(:pole | :crossarm | :wire)
  )
  next?.kind is some(:pole(_))
}

pub fn Sentence.spelling(self, at: Int) -> Text { @tokens[at].extent.of(@text).lower_ascii() }

// In "pole 12 and xarm broken", the pole is broken too.
fn Sentence.adds_to_pole(self, at: Int) -> Bool {
  (@kind(at - 3), @kind(at - 2), @kind(at - 1)) is (:word(:pole), :pole(_), :word(:also))
    and not @tokens[at..].any(token => token.kind is :pole(_))
}

// "Di pa naitayo" says that a pole is still down. Any other "not" is left to the clerk.
fn Sentence.negated(self, at: Int) -> Meaning {
  match @kind(at) {
    :word(:erected) => :fallen
    :word(:straightened) => :leaning
    :word(:restrung) => :snapped
    :word(repair) if repair.role == :repair => :needed
    else => fail Issue.unclear(@extent, :negated)
  }
}

// Puts each place on a line, and drops the lines' names. `current` is the line named last.
pub fn put_on_lines(terms: [Term], edit current: Int?) -> List<Term> {
  claim every label: Text {
    if names_pole(terms, label) { names_pole(result, label) }
  }

  var placed = List<Term>(), follows_comma = false
  phrases = phrases_of(terms)
  for done, phrase in phrases {
    invariant every label: Text {
      every seen in phrases[..done] {
        if names_pole(seen, label) { names_pole(placed, label) }
      }
    }

    spec before = placed

    // A name comes before its poles, as in "Bato 3 tumba", or after them, as in "3 tumba sa Bato".
    named = phrase.filter(term => term.sense is :place(_) | :line(_)).map(term => term.sense)
    names_follow = named.first() is some(:place(_)) and named.last() is some(:line(_))
    for at, term in phrase {
      invariant every label: Text {
        if names_pole(before, label) or names_pole(phrase[..at], label) {
          names_pole(placed, label)
        }
      }

      follows_comma = follows_comma or term.follows_comma
      ahead = if names_follow { first_line_in(phrase[at..]) } else { none }
      sense: Sense = match term.sense {
        :line(line) => {
          current = line
          continue
        }
        :place(place) => :place(Place { ..place, line: ahead else current })
        else => term.sense
      }

      placed.push(Term { sense, extent: term.extent, follows_comma })
      follows_comma = false
    }
  }

  placed
}

fn first_line_in(terms: [Term]) -> Int? {
  for term in terms {
    if term.sense is :line(line) { return line }
  }

  none
}

pub fn Term.is_place(self) -> Bool { @sense is :place(_) }

// Cuts at the commas that have places on both sides, other than those in a list of poles.
fn phrases_of(terms: [Term]) -> List<[Term]> {
  claim every term in terms {
    any phrase in result { phrase.has(term) }
  }

  var phrases = List<[Term]>(), start = 0
  for at in 1..terms.size {
    if not terms[at].follows_comma or (terms[at - 1].is_place() and terms[at].is_place()) {
      continue
    }

    if terms[start..at].any(term => term.is_place()) and terms[at..].any(term => term.is_place()) {
      phrases.push(terms[start..at])
      start = at
    }
  }

  phrases.push(terms[start..])
  phrases
}
