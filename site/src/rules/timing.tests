import ./clock { stamp_text }
import ./desk { Desk }
import ./helpers { asked, desk_after, five_down, five_up, poles_down }
import ./pipeline { run }

fn written(desk: Desk) -> Text {
  run(desk).readings.last()?.written_text() else panic("no texts")
}

test "a patrol's OK closes only what fell before it, wherever its time stands" {
  text = each("bato 1-20 ok 0600H", "sir 0600H bato 1-20 ok", "bato 0600H 1-20 ok")
  early = desk_after(five_down, text)
  expect (written(early), poles_down(early), asked(early)) == ("Jan 8 06:00", [5], [])
  late = desk_after(five_down, text.replace("0600H", "1400H"))
  expect (written(late), poles_down(late), asked(late)) == ("Jan 8 14:00", [], [])
}

test "newer damage reopens a repair, though its time comes last" {
  desk = desk_after(five_up, "bato 5 tumba ulit 1400H")
  expect (poles_down(desk), asked(desk)) == ([5], [])
}
