// Guesses which pole a crew meant, for the clerk to choose from.

const most_guesses = 3

// The likeliest slips come first: a key that bounced, two that were swapped, then any one mistake.
pub fn likely_poles(typed: Str, poles: [Text]) -> List<Text> {
  near = poles.group_by(pole => pole).keys().filter(pole => slip_rank(typed, pole) is not none)
  near.sorted_by(pole => slip_rank(typed, pole) else 0).first_items(most_guesses)
}

fn slip_rank(typed: [u8], pole: [u8]) -> Int? {
  start = typed.common_prefix(pole).size
  end = typed[start..].common_suffix(pole[start..]).size
  match (typed[start..typed.size - end], pole[start..pole.size - end]) {
    ([extra], []) if typed.get(start - 1) == extra => 0
    ([a, b], [c, d]) if a == d and b == c => 1
    ([_], []) | ([], [_]) => 2
    ([_], [_]) => 3
    else => none
  }
}

expect likely_poles("41", ["3", "4", "11", "14", "14", "21"]) == ["14", "4", "11"]
expect likely_poles("144", ["44", "14", "7"]) == ["14", "44"]
