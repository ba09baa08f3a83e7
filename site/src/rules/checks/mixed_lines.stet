// Checks a sentence for a pole that may have been put on the wrong line.
import ../terms { Place }
import ../tokens { Token, means_but }

// The sign of a pole on the wrong line is a name that got no pole, or a "sa SM" that didn't get the
// pole before it.
pub fn may_mix_lines(tokens: [Token], places: [Place]) -> Bool {
  for at, token in tokens {
    :line(line) = token.kind else continue
    if not places.any(place => place.line == line) { return true }
    last = places.last_where(place => place.extent.end <= token.extent.start) else continue
    if last.line is some(other) and other != line and looks_back(tokens[..at]) { return true }
  }

  false
}

// Whether these end as in "5 tumba sa", and not as in "5 tumba, sa".
fn looks_back(tokens: [Token]) -> Bool {
  tokens is [.., before, link]
    and link.key is "sa" | "ng" | "in" | "on" | "of"
    and before.kind is not :comma | :word(:also)
    and not means_but(before)
}
