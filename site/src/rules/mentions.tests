import ./helpers { asked, desk_after, five_down, poles_down }

test "a pole that's still down isn't closed because its wire was spliced" {
  desk = desk_after(five_down, "bato 4-6 tumba pa pero naidugtong na")
  expect (poles_down(desk), asked(desk).size) == ([5], 1)
}
