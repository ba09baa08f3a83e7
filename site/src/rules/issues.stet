// The things that the page won't guess at. Each becomes a query for the clerk.
import ./reports { Job }
import ./words { Extent }

// Why a sentence couldn't be read.
pub table Muddle | reason: Str {
  no_pole        | "It gives no pole number."
  only_landmark  | "It names a pole that's nearby, but not the one that it's about."
  no_state       | "It doesn't say what happened."
  tangled        | "Its words and its poles don't pair up."
  two_ways       | "It can be read in two ways. A full stop between its reports would settle it."
  two_lines      | "It isn't clear which line each pole is on. A full stop between them would settle it."
  open_range     | "One of its ranges doesn't have just two ends."
  negated        | "It has a “not” or an “except”."
  left_over      | "A pole or a part with “na lang”, “pa” or “naman” after it may be still to do."
  mixed_aside    | "It isn't clear how much of it is about its landmark or address."
  split_time     | "One of its numbers may be a part of a time."
  loose_part     | "It isn't clear whether it's about the poles, or something on them, or both."
  half_mended    | "It tells of a repair, but its damage may still be there."
  share          | "It gives a fraction or a percentage, and doesn't say which ones are meant."
  unsure         | "It sounds like a plan or a question."
  too_long       | "It's too long for one sentence."
}

// An Extent is a part of the message's text.
pub type Issue =
  | unclear(sentence: Extent, muddle: Muddle)
  | unknown_words(words: List<Text>, is_held: Bool)
  | unknown_pole(number: Extent, label: Text, line: Int?)
  | maybe_quantity(number: Extent)
  | which_ones(sentence: Extent)
  | which_line(place: Extent, candidates: List<Int>)
  | which_part(clause: Extent)
  | which_span(from_pole: Job, is_repair: Bool)

// Whether it tells the clerk that a whole sentence isn't counted.
pub spec fn Issue.holds_sentence(self) -> Bool {
  self is :unclear(_, _) | :maybe_quantity(_) | :which_ones(_) | :unknown_words(_, true)
}
