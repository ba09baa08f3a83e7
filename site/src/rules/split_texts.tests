// Follows split texts from the paste box to the load, with the clerk's answers on the way.
import ./helpers { asked, plain_desk, poles_down }

test "halves that arrive hours apart load nothing, and are queried" {
  desk = plain_desk("""
    Jan 7 08:00 Ben: 1/2 0755H bato 3-5
    Jan 7 11:00 Ben: 2/2 ok na
    Jan 7 14:00 Ben: 2/2 tumba
    Jan 7 16:00 Ben: 1/2 1055H bato 9
    """)
  expect (poles_down(desk), asked(desk))
    == ([], [2, 1, 1, 2].map(part => "Where is part {part} of 2?"))
}
