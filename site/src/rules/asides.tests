import ./desk { Desk }
import ./helpers { asked, desk_after, five_down, poles_down, poles_up }

// The poles that are down, those that are up, and how many queries there are.
fn outcome(desk: Desk) -> (List<Int>, List<Int>, Int) {
  (poles_down(desk), poles_up(desk), asked(desk).size)
}

test "an address isn't ordered" {
  text = each("bato brgy 7 poste 3 tumba", "bato purok 2 p3 tumba", "bato km 45 poste 3 tumba")
  expect outcome(desk_after("", text)) == ([3], [], 0)
}

test "a landmark isn't repaired or ordered" {
  expect outcome(desk_after(five_down, "1450H naitayo na bato 4 malapit sa 5")) == ([5], [4], 0)
  expect outcome(desk_after("", "bato tumba poste malapit sa 7")) == ([], [], 1)
}

test "the pole that's left isn't repaired" {
  text = each("naitayo na bato 4, 5 na lang", "naitayo na bato 4 pero 5 pa")
  desk = desk_after(five_down, "1450H {text}")
  expect outcome(desk) == ([5], [], 1) and asked(desk) == ["What does “{text}” report?"]
}
