import ../helpers { asked, desk_after, five_down, is_open_at, poles_down }
import ../reports { Fault }

test "a pole that's still down isn't closed because its wire was spliced" {
  desk = desk_after(five_down, "bato 4-6 tumba pa pero naidugtong na")
  expect (poles_down(desk), asked(desk).size) == ([5], 1)
}

table Damage | word: Str | fault: Fault {
  fallen     | "tumba"   | :down
  leaning    | "tagilid" | :leaning
  snapped    | "lagot"   | :wire
}

table Repair   | word: Str       | mends: List<Fault> {
  erected      | "naitayo na"    | [:down, :leaning]
  straightened | "naituwid"      | [:leaning]
  restrung     | "naidugtong na" | [:wire]
  fixed        | "ayos na"       | [:down, :leaning, :wire]
}

// In these, D stands for the damage, and R for the repair.
table Pairing | words: Str               | is_contrast: Bool {
  plain       | "bato 4-6 D R"           | false
  described   | "yung D sa bato 4-6 R"   | false
  contrasted  | "bato 4-6 D pero R"      | true
  lasting     | "bato 4-6 D pa R"        | true
  english     | "bato 4-6 still D but R" | true
}

test "damage is closed only by a repair that mends it, and not if it's said to last" {
  (damage, repair, pairing) = (each(Damage.all), each(Repair.all), each(Pairing.all))
  text = pairing.words.replace("D", damage.word).replace("R", repair.word)
  desk = desk_after("Jan 8 09:00 Ben: bato 4-6 {damage.word}", text)
  is_mended = repair.mends.has(damage.fault) and not pairing.is_contrast
  expect (is_open_at(desk, 4, damage.fault), asked(desk).is_empty()) == (not is_mended, is_mended)
}
