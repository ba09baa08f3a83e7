import ./desk { Desk }
import ./pole_list { read_pole_list }
import ./truck_helpers { load_and_queries, with_first_truck }

// Where a job that was named on "Bato: 1-20" is under another list.
fn moved(at: Int, fault: Fault, pole_list: Str) -> (Int, Int)? {
  named = name_job(read_pole_list("Bato: 1-20").lines[0], Job { line: 0, at, fault })
  named.job_in(read_pole_list(pole_list).lines).map(job => (job.line, job.at))
}

test "a job stays with its poles, however the lists are reordered or added to" {
  for (pole_list, pole, span) in [
    ("Bato: 1-20", (0, 3), (0, 3)),
    ("Virac: 1-20\nBato: 20-1", (1, 16), (1, 15)),
    ("Bato: 1-3, 3A, 4-20", (0, 4), (0, 4)),
    ("Bato Norte (BN, bato): 4-5", (0, 0), (0, 0)),
  ] {
    expect moved(3, :down, pole_list) == pole and moved(3, :wire, pole_list) == span
  }
}

test "a job is nowhere once its line, its pole or its span isn't listed" {
  for pole_list in ["", "Bato Norte: 1-20", "Bato: 1-3, 5-20\nVirac: 1-20"] {
    expect moved(3, :crossarm, pole_list) is none and moved(3, :wire, pole_list) is none
  }

  expect moved(3, :wire, "Bato: 1-4, 4A, 5-20") is none
  expect moved(3, :wire, "Bato: 1-4") is none
}

test "a truck's jobs stay with their poles when the lists change" {
  for (pole_list, expected) in [
    ("Virac, 50 m: 101-110\nBato Norte (Bato), 60 m: 20-1", "0 / 1 / 60"),
    ("Bato, 60 m: 1-4, 4A, 5-20", "1 / 1 / 180; Truck 1 (Ben) has 60 m of wire spare at 4–5"),
    ("Bato, 60 m, 2 wires: 1-20", "0 / 1 / 240; Truck 1 (Ben) has 60 m of wire spare at 4–5"),
    ("Bato, 50 m: 1-20", "0 / 1 / 50"),
  ] {
    expect load_and_queries(Desk { ..with_first_truck(), pole_list }) == expected
  }
}
