import ./desk { Desk }
import ./helpers { pasted }
import ./pipeline { run }
import ./truck_helpers { job_at, sent, taken_off, with_first_truck }

fn manifests(desk: Desk) -> List<Manifest> { manifests_of(run(desk).work.cover) }

fn titles(desk: Desk) -> List<Text> {
  spare_queries_for(run(desk).work.cover).map(query => query.title())
}

test "the truck that left last is listed first, or else the higher number" {
  var desk = sent(with_first_truck(), [job_at(3, fault: :wire)], 7)
  desk = sent(desk, [job_at(9, fault: :crossarm)], 8)
  expect manifests(desk).map(it => it.trip.number) == [3, 1, 2]
}

test "a truck's text has all that was sent, and marks what's no longer out" {
  var desk = taken_off(with_first_truck(), job_at(4), :depot)
  desk = pasted(desk, """
    Jan 7 12:00 Lito: 0700H bato 3 naitayo na
    Jan 7 12:05 Ben: 1200H bato 5 naitayo na
    """)
  expect manifests(desk)[0].text() == """
    Truck 1 (Ben), left Jan 7 08:00
    Bato
    Replace pole: 3 (spare), 4 (taken off: back at the depot), 5 (used)
    Restring wire: 4-5
    Load as sent: 3 poles, 60 m of wire
    """
}

test "each truck has one query, however much it has spare" {
  desk = sent(with_first_truck(), [job_at(9, fault: :crossarm)], 9)
  expect titles(desk).is_empty()
  expect titles(Desk { ..desk, pole_list: "Virac: 1-20" })
    == ["Truck 1 (Ben) has 3 poles, 60 m of wire spare", "Truck 2 (Ben) has 1 crossarm spare"]
}

test "a straightening that's no longer needed isn't queried" {
  var desk = sent(with_first_truck(), [job_at(12, fault: :leaning)], 9)
  desk = pasted(desk, "Jan 7 12:00 Lito: 0700H bato 12 naituwid na")
  expect manifests(desk)[0].jobs[0].fate == :spare and titles(desk).is_empty()
}
