// The start of the second stage. It looks up what each word of a message stands for.
import json { Json }
import ./clock { is_time_unit, read_time }
import ./lines { Line }
import ./pole_list { names_of }
import ./pole_numbers { PoleNumber, pole_label }
import ./shorthand { Meaning }
import ./words { Extent, Word, is_fraction_sign, phrase_key, words_of }

pub type Kind =
  | word(Meaning)
  | line(Int)
  | pole(Text)
  | count(Int)
  | address
  | landmark(line: Int?)
  | time(of_day: Int, lacks_half: Bool)
  | day(Int)
  | maybe_day(Int)
  | comma
  | dash
  | stop
  | question
  | unknown

pub fn Kind.tells_when(self) -> Bool { self is :time(_, _) | :day(_) | :maybe_day(_) }

// Whether it can come between any two words of a report, and leave them as they were.
pub fn Kind.is_idle(self) -> Bool { self is :word(:filler) | :count(_) or @tells_when() }

pub fn Kind.is_aside(self) -> Bool { self is :address | :landmark(_) }

// `key` has the keys of the token's words, with spaces between them.
pub data Token { kind: Kind, key: Text, extent: Extent }

// Unlike "P7", which is always a pole.
pub fn is_number(token: Token) -> Bool { token.kind is :pole(_) and token.key[0].is_digit() }

pub fn means_but(token: Token) -> Bool { token.key is "pero" | "but" }

pub fn is_state(token: Token) -> Bool {
  token.kind is :word(meaning) and meaning.role is :damage | :repair
}

// Whether it may stand just before a pole, as part of saying which pole is meant.
pub fn leads_to_pole(kind: Kind) -> Bool {
  kind is :line(_) | :word(:pole | :crossarm | :wire | :between | :through)
}

pub spec fn has_pole(tokens: [Token], label: Text) -> Bool {
  any token in tokens { token.kind == :pole(label) }
}

pub fn kind_at(tokens: [Token], at: Int) -> Kind { tokens.get(at)?.kind else :stop }

// Makes one token of each run that `run_at` finds, which gives the run's kind and its size.
pub fn merge_runs(tokens: [Token], run_at: fn(Int) -> (Kind, Int)?) -> List<Token> {
  var merged = List<Token>(), next = 0
  for at, token in tokens {
    if at < next { continue }
    if run_at(at) is some((kind, size)) {
      next = at + size
      key = tokens[at..next].map(it => it.key).join(" ")
      merged.push(Token { kind, key, extent: extent_of(tokens[at..next]) })
    } else {
      merged.push(token)
    }
  }

  merged
}

pub fn extent_of(tokens: [Token]) -> Extent {
  Extent { start: tokens[0].extent.start, end: tokens[tokens.size - 1].extent.end }
}

// A word that the clerk has explained.
pub data Taught { key word: Text, meaning: Meaning }
pub Taught is Json

pub type Vocabulary {
  phrases: Map<Text, Kind>,
  // The most words that any phrase has.
  longest: Int,
  poles: Set<Text>,
  pole_prefixes: Set<Text>,
  // Whether a number such as 1030 might be a pole, and not a time.
  pub readonly has_long_numbers: Bool,
}

pub fn Vocabulary.new(lines: [Line], taught: [Taught]) -> Vocabulary {
  poles = Set.of(lines.flat_map(line => line.poles))
  pole_prefixes =
    Set.of(lines.flat_map(line => line.poles.filter_map(it => PoleNumber.read(it)?.prefix)))
  has_long_numbers =
    lines.any(line => line.poles.any(pole => pole.bytes.count(c => c.is_digit()) > 3))
  var vocabulary = Vocabulary { phrases: Map(), longest: 1, poles, pole_prefixes, has_long_numbers }
  for meaning in Meaning.all {
    for spelling in meaning.spellings() { vocabulary.add(spelling, :word(meaning)) }
  }

  for entry in taught { vocabulary.add(entry.word, :word(entry.meaning)) }
  for index, line in lines {
    for name in names_of(line) { vocabulary.add(name, :line(index)) }
    for pole in line.poles {
      // Otherwise "12-A" would be read as pole 12.
      if PoleNumber.read(pole) is some(parts) and not parts.suffix.is_empty() {
        vocabulary.add("{parts.prefix}{parts.number} {parts.suffix}", :pole(pole))
        vocabulary.add("P{parts.prefix}{parts.number} {parts.suffix}", :pole(pole))
      }
    }
  }

  vocabulary
}

// This has no lines, and none of the clerk's words.
pub const plain_vocabulary = Vocabulary([], [])

// A phrase is known with its punctuation, without it, and with hyphens.
fn Vocabulary.add(edit self, phrase: Str, kind: Kind) {
  words = words_of(phrase)
  @phrases[key_of(words)] = kind
  @phrases[phrase_key(phrase)] = kind
  @phrases[phrase_key(phrase).replace(" ", " - ")] = kind
  @longest = max(@longest, 2 * words.size - 1)
}

fn key_of(words: [Word]) -> Text { words.map(word => word.key).join(" ") }

pub fn Vocabulary.tokens_of(self, text: Str) -> List<Token> {
  words = words_of(text).flat_map(word => @pull_apart(word, text))
  var tokens = List<Token>(), at = 0
  while at < words.size {
    (kind, size) =
      @longest_phrase(words[at..]) else @time_at(words[at..]) else (@kind_of(words[at].key), 1)
    extent = Extent { start: words[at].extent.start, end: words[at + size - 1].extent.end }
    tokens.push(Token { kind, key: key_of(words[at..at + size]), extent })
    at += size
  }

  tokens
}

fn Vocabulary.longest_phrase(self, words: [Word]) -> (Kind, Int)? {
  for size in reverse 1..=min(@longest, words.size) {
    if @phrases.get(key_of(words[..size])) is some(kind) { return (kind, size) }
  }

  none
}

// Reads "1400H" or "2 pm", unless that's a listed pole, or a pole and then a line's name.
fn Vocabulary.time_at(self, words: [Word]) -> (Kind, Int)? {
  if not words[0].key[0].is_digit() { return none }
  has_unit = words is [_, unit, ..]
    and is_time_unit(unit.key)
    and @phrases.get(unit.key) is not some(:line(_))
  if has_unit and time_in(key_of(words[..2])) is some(time) { return (time, 2) }
  if words[0].key.to_int() is not none or @is_listed(words[0].key) { return none }
  (try time_in(words[0].key), 1)
}

fn time_in(key: Str) -> Kind? {
  stamp = try read_time(key, allows_bare: false)
  if stamp.rest.is_empty() { :time(stamp.of_day, stamp.lacks_half) } else { none }
}

fn Vocabulary.kind_of(self, key: Str) -> Kind {
  match key {
    "," => :comma
    "-" => :dash
    "." | ";" | "!" => :stop
    "?" => :question
    "/" | "&" | "+" => :word(:also)
    _ if key == "%" or is_fraction_sign(key) => :word(:filler)
    else => pole_label(key).map(label => Kind.pole(label)) else :unknown
  }
}

pub fn Vocabulary.is_listed(self, word: Str) -> Bool {
  pole_label(word) is some(label) and @poles.has(label)
}

pub fn Vocabulary.has_pole_prefix(self, prefix: Str) -> Bool {
  @pole_prefixes.has(prefix.upper_ascii())
}

pub fn Vocabulary.knows(self, word: Str) -> Bool { @phrases.has(phrase_key(word)) }

// The clerk can't give these another meaning, or reports about them would be dropped unasked.
pub fn Vocabulary.is_name_or_number(self, phrase: Str) -> Bool {
  @phrases.get(phrase_key(phrase)) is some(:line(_))
    or words_of(phrase).any(
      word => @is_listed(word.key)
        or (pole_label(word.key) is some(label) and label.to_int() is not none)
    )
}

// Separates a known word from a number that it's stuck to, as in "bato12" and "12tumba".
fn Vocabulary.pull_apart(self, word: Word, text: Str) -> List<Word> {
  if @phrases.has(word.key) or @is_listed(word.key) { return [word] }
  written = word.extent.of(text)
  first_digit = written.bytes.find_where(c => c.is_digit()) else return [word]
  last_digit = written.bytes.find_last_where(c => c.is_digit()) else return [word]
  cut = if first_digit > 1 and @knows(written[..first_digit]) {
    first_digit
  } else if written.size - last_digit > 2 and @knows(written[last_digit + 1..]) {
    last_digit + 1
  } else {
    return [word]
  }

  middle = word.extent.start + cut
  [Extent { ..word.extent, end: middle }, Extent { ..word.extent, start: middle }].map(
    extent => Word { key: phrase_key(extent.of(text)), extent }
  )
}
