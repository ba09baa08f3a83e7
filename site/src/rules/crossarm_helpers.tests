import ./desk { Desk }
import ./helpers { plain_desk }
import ./history { history_of }
import ./orders { work_orders }
import ./pipeline { run }
import ./truck_helpers { first_text }
import ./wording { load_text }

pub const crossarm_lists = "Bato, 60 m, with crossarms: 1-20\nVirac, 50 m: 101-110"

pub const nine_down = "Jan 7 07:05 Jun: 0700H bato 9 tumba"

pub fn with_crossarms(take desk: Desk) -> Desk { Desk { ..desk, pole_list: crossarm_lists } }

pub fn without_crossarms(take desk: Desk) -> Desk {
  Desk { ..desk, pole_list: "Bato, 60 m: 1-20\nVirac, 50 m: 101-110" }
}

// Bato 3 to 5 and Virac 102 are down, and the crossarm of Bato 9 is broken.
pub fn crossarm_desk() -> Desk { with_crossarms(plain_desk("{first_text}. virac 102 tumba")) }

// Bato's rows in the work orders, at one pole.
pub fn rows_at(desk: Desk, pole: Int) -> List<Text> {
  storm = run(desk)
  work_orders(storm, history_of(storm)).sheets[0].orders
    .filter(it => it.at == pole - 1)
    .map(it => "{it.job}: {if it.truck.is_empty() { load_text(it.load) } else { it.truck }}")
}
