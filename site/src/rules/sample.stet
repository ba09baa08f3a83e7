// A made-up day after a typhoon on Catanduanes, for the first visit.
import ./desk { Desk }
import ./inbox { Sms, read_paste }

const pole_list = """
  Bato (BT, F1), 60 m, 2 wires: 1-12, 12A, 13-20
  San Miguel (SM, F2), 50 m, 3 wires: 1-9, 24-21, 10-16
  Baras (BR, F3), 45 m: 101-118
  """

// Saved desks are searched for these, and for the trials below, so their words mustn't change.
const texts = """
  yesterday 06:52 Mang Ben: 0645H bato p11-14 tumba lahat, lagot kawad 10-15
  07:20 Lito: 2/2 bali xarm 6, 7 at 24. 15 tgld
  07:41 Ana: 0735 BR 103 & 104 dwn, wire 102-105 cut. 110 xarm brkn
  08:05 Lito: 1/2 0710H SM n2mba poste 2 hanggang 4,
  09:30 Jun: 0915 bt 13-14 bagsak, 18 tagilid
  11:45 Ana: 1140 baras 103 erected
  12:29 Lito: 1000H sm putol kwad 22-10
  12:30 Lito: 1225H sm 2-3 naitayo na, xarm 6 npalitan na
  13:15 Jun: 1310 bato xarm 3, 61 bali
  14:20 Mang Ben: 1415H bato 10-12 ok na po
  15:05 Kap Rosa: 0730H san miguel p2 p3 tumba
  15:40 Ana: 1530 br 114 hapay
  16:10 Kap Rosa: baras 103 tumba
  """

pub fn sample_desk(now: Int) -> Desk {
  var desk = Desk { pole_list, is_sample: true }
  desk.receive(read_paste(texts, now).texts)
  desk
}

// Texts that put the rules to the test, if they're added to the sample.
pub table Trial | label: Str     | row: Str {
  repeat        | "A repeat"     | "Jun: bato 12A-14 poles down"
  late          | "A late one"   | "Jun: kahapon 0800H bato 11-12 tumba"
  repair        | "A repair"     | "Mang Ben: naitayo na bato 12A hanggang 14"
  unknown       | "A wrong pole" | "Lito: sm 19 tumba"
}

// The positions of the made-up texts. The sample's are the first in the inbox, if they're there at
// all, and the trials are only offered while they are.
pub fn made_up_in(inbox: [Sms]) -> List<Int> {
  rows = inbox.map(sms => "{sms.sender}: {sms.text}")
  sample = texts.lines()
  for at, row in sample {
    if at >= rows.size or not row.ends_with(rows[at]) { return [] }
  }

  List
    .filled_by(rows.size, at => at)
    .filter(at => at < sample.size or Trial.all.any(trial => trial.row == rows[at]))
}

pub fn remove_made_up(edit desk: Desk) {
  desk.remove_texts(made_up_in(desk.inbox))
  desk.is_sample = false
}
