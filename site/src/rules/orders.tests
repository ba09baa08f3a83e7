import csv
import ./desk { Desk }
import ./helpers { plain_desk, tonight }
import ./history { history_of }
import ./pipeline { run }
import ./spreadsheet { as_csv }
import ./trucks { Item, Truck }

fn pole(number: Int) -> Item {
  Item { job: NamedJob { line: "Bato", pole: "{number}", fault: :down } }
}

const span = Item {
  job: NamedJob { line: "Bato", pole: "4", other_pole: "5", fault: :wire },
  wire_meters: 60,
}

fn orders_with(trucks: List<Truck>) -> WorkOrders {
  desk = plain_desk("Jan 7 06:05 Ana: 0600H bato 3-6 tumba. bato putol kawad 3-5")
  storm = run(Desk { ..desk, trucks })
  work_orders(storm, history_of(storm))
}

fn two_trucks() -> List<Truck> {
  [
    Truck { trip: Trip { number: 1, crew: "Ben", left: tonight }, items: [pole(5), pole(6), span] },
    Truck { trip: Trip { number: 2, crew: "Jun, Sr.", left: tonight }, items: [pole(3)] },
  ]
}

test "a covered job keeps its row, which names its truck and has no materials" {
  rows = csv.rows(as_csv(orders_with(two_trucks()), 0), ',')
  expect rows.map(row => "{row[1..6].join("|")}|{row[8]}") == [
    "Pole|Job|Poles|Crossarms|Wire (m)|Truck",
    "3|Replace pole|0|0|0|Truck 2 (Jun, Sr.)",
    "3–4|Restring wire|0|0|60|",
    "4|Replace pole|1|0|0|",
    "4–5|Restring wire|0|0|0|Truck 1 (Ben)",
    "5|Replace pole|0|0|0|Truck 1 (Ben)",
    "6|Replace pole|0|0|0|Truck 1 (Ben)",
    "|Subtotal|1|0|60|",
    "|Total|1|0|60|",
  ]
}

test "a line's text has the jobs to load, and then each truck's" {
  expect orders_with(two_trucks()).sheets[0].summary == """
    Bato
    Replace pole: 4
    Restring wire: 3-4
    Load: 1 pole, 60 m of wire
    On Truck 1 (Ben):
    Replace pole: 5-6
    Restring wire: 4-5
    On Truck 2 (Jun, Sr.):
    Replace pole: 3
    """
}
