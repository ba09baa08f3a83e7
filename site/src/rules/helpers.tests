import ./clock { minutes_a_day }
import ./desk { Desk }
import ./inbox { read_paste }

// This is 2027-01-08 at 23:59.
pub const tonight = 20_827 * minutes_a_day - 1

pub fn desk_with(pasted: Str) -> Desk {
  var desk = Desk { pole_list: "Bato, 60 m: 1-4, 4A, 5-12\nSM: 9-1" }
  desk.receive(read_paste(pasted, tonight).texts)
  desk
}
