import ../desk { Desk }
import ../helpers { answered, asked, desk_after, ignoring }
import ../pipeline { run }
import ../reports { Fault }

const quantity = "It's a quantity"

test "a count of poles isn't ordered as one more pole, or as the end of a range" {
  text = each(
    "bato tumba 3 poste mula 5 hanggang 7",
    "bato feeder 1 pole 5 down",
    "bato p12 - 2 pcs xarm sira",
  )
  desk = desk_after("", text)
  expect run(desk).reports.is_empty() and asked(desk).size == 1
}

type Digit = Int where 1 <= it <= 9

// In these, N stands for a number that isn't a pole, and S for the state.
table Counting | words: Str {
  poles_from   | "bato S N poste mula 12 hanggang 14"
  poles_at     | "bato N poste sa 12-14 S"
  poles_plural | "bato N poles at 12-14 S"
  pieces       | "bato p12 - N pcs xarm S"
  bare_pieces  | "bato 12 - N pcs xarm S"
  parts        | "bato p12 - N xarms S"
  called_pole  | "bato pole 12 - N xarm S"
  feeder       | "bato feeder N pole 12 S"
  feeder_list  | "bato feeder N, 12 S"
  line         | "bato line N 12-14 S"
}

test "a number that counts something, or names a feeder, opens and closes nothing" (count: Digit) {
  (counting, state) = (each(Counting.all), each("bali", "napalitan"))
  desk = desk_after("", counting.words.replace("N", "{count}").replace("S", state))
  expect run(desk).reports.is_empty()
  expect asked(desk) == ["Is {count} a pole or a quantity?"]
  reports = copy run(answered(desk, quantity)).reports
  is_too_few = count < 3 and counting is :poles_from | :poles_at | :poles_plural
  expect reports.is_empty() == is_too_few and reports.all(report => 11 <= report.job.at <= 13)
}

type Count = Int where 0 <= it <= 7
type Length = Int where 2 <= it <= 6

// In these, N stands for the count, and # for the poles. `fault` is that of what's counted.
table Counted  | words: Str                               | fault: Fault {
  erected      | "bato #, N poles erected"                | :down
  fallen       | "bato # N poste tumba"                   | :down
  count_first  | "bato naitayo na N poste sa #"           | :down
  labeled      | "bato N poles # replaced"                | :down
  after_line   | "bato line N poles erected #"            | :down
  needed       | "bato # need N xarms"                    | :crossarm
  stuck        | "bato # need Nxarms"                     | :crossarm
  continued    | "bato # tagilid, need N xarms"           | :crossarm
  trailing     | "bato xarm # bali, N pcs"                | :crossarm
  before_other | "bato # xarm napalitan N pcs 19 tagilid" | :crossarm
  after_other  | "bato 12-20 tagilid, N xarms bali sa #"  | :crossarm
  spans        | "bato wire # cut N spans"                | :wire
  spans_mended | "bato #, N spans restrung"               | :wire
  span_pieces  | "bato # restrung N pcs"                  | :wire
}

fn asks_which_ones(desk: Desk) -> Bool {
  asked(desk) is [title] and title.starts_with("Which ones") and run(desk).reports.is_empty()
}

test "a count opens or closes no more than it says, and counts if it takes in all of them" (
  count: Count,
  length: Length,
  is_listed: Bool,
) {
  counted = each(Counted.all)
  poles = if is_listed {
    List.filled_by(length, at => "p{at + 3}").join(", ")
  } else {
    "3-{length + 2}"
  }

  text = counted.words.replace("N", "{count}").replace("#", poles)
  desk = answered(desk_after("", text), quantity)
  named = if counted.fault == :wire { length - 1 } else { length }
  if count < named {
    expect asks_which_ones(desk)
  } else {
    expect (run(desk).reports.count(it => it.job.fault == counted.fault), asked(desk))
      == (named, [])
  }
}

test "a count is still checked after the text's other queries are answered" {
  unplaced = Desk { ..desk_after("", "1-10, 3 poles erected"), pole_list: "Bato: 1-20\nSM: 1-20" }
  expect asks_which_ones(answered(answered(unplaced, quantity), "On Bato"))
  mistyped = answered(desk_after("", "bato 1-100, 3 poles erected"), quantity)
  expect asks_which_ones(answered(mistyped, "It's 10"))
  twice = answered(desk_after("", "bato 3-5 need 3 poles, 2 xarms"), quantity)
  expect asks_which_ones(answered(twice, quantity))
}

test "a count is checked against today's lists and words, and takes in a pole that isn't listed" {
  desk = answered(desk_after("", "bato 1-3, 3 poles erected"), quantity)
  expect asks_which_ones(ignoring(Desk { ..desk, pole_list: "Bato: 1, 2, 2A, 3" }, "qty"))
  expect asks_which_ones(answered(desk_after("", "bato 3, 50, 1 pole erected"), quantity))
}

test "a count holds only its own sentence, even once its query is dismissed" {
  var desk = answered(desk_after("", "bato 1-10, 3 poles erected. 12 tumba"), quantity)
  desk.decide("0", :settle(asked(desk)[0]))
  expect run(desk).reports.map(it => (it.job.at, it.is_repair)) == [(11, false)]
}

test "a length of wire closes no more than it says, and damage is still loaded by the span" {
  expect asks_which_ones(answered(desk_after("", "bato wire 3-5 restrung 119 m"), quantity))
  text = each("bato wire 3-5 restrung 120 m", "bato wire 3-5 cut, need 50 meters")
  desk = answered(desk_after("", text), quantity)
  expect (run(desk).reports.size, asked(desk)) == (2, [])
}

test "a feeder's number counts nothing" {
  text = each("bato feeder 1 poles 5-7 down", "bato feeder 1 tumba 5-7", "bato line 1, 5-7 down")
  desk = answered(desk_after("", text), quantity)
  expect (run(desk).work.total.poles, asked(desk)) == (3, [])
}
