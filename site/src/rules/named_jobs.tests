import ./pole_list { read_pole_list }

// Where a job that was named on "Bato: 1-20" is under another list.
fn moved(at: Int, fault: Fault, pole_list: Str) -> (Int, Int)? {
  named = name_job(read_pole_list("Bato: 1-20").lines[0], Job { line: 0, at, fault })
  named.job_in(read_pole_list(pole_list).lines).map(job => (job.line, job.at))
}

test "a job stays with its poles, however the lists are reordered or added to" {
  for (pole_list, pole, span) in [
    ("Bato: 1-20", (0, 3), (0, 3)),
    ("Virac: 1-20\nBato: 20-1", (1, 16), (1, 15)),
    ("Bato: 1-3, 3A, 4-20", (0, 4), (0, 4)),
    ("Bato Norte (BN, bato): 4-5", (0, 0), (0, 0)),
  ] {
    expect moved(3, :down, pole_list) == pole and moved(3, :wire, pole_list) == span
  }
}

test "a job is nowhere once its line, its pole or its span isn't listed" {
  for pole_list in ["", "Bato Norte: 1-20", "Bato: 1-3, 5-20\nVirac: 1-20"] {
    expect moved(3, :crossarm, pole_list) is none and moved(3, :wire, pole_list) is none
  }

  expect moved(3, :wire, "Bato: 1-4, 4A, 5-20") is none
  expect moved(3, :wire, "Bato: 1-4") is none
}
