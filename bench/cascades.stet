// Damaged records in which ruling out one tie brings the next fault to light, day after day.

import fragments { Evidence, Fact, Past }

// The rows repeat every `period` days, and each period has this many gaps.
pub table Cascade | period: Int | gaps: Int {
  lost_resets     | 2           | 1
}

data Row { facts: List<Fact>, sequence: Int? = none }

fn changed(before: Int, after: Int) -> Fact { :changed(:number(before), :number(after)) }

fn set(value: Int) -> Fact { :set(:number(value)) }

fn Cascade.rows(self, day: Int) -> List<Row> {
  (up, down) = (changed(0, 1), changed(1, 0))
  match self {
    :lost_resets if day % 2 == 0 => [
      Row { facts: [up, up] },
      Row { facts: [set(0), changed(1, 1)] },
    ]
    :lost_resets => [Row { facts: [up, up] }, Row { facts: [down, down] }]
  }
}

// The fields are f, g and so on. A second stands for a day.
pub fn Cascade.gather(self, last_day: Int) -> Evidence {
  var evidence = Evidence()
  for day in 0..=last_day {
    for index, row in @rows(day) {
      entries =
        List.filled_by(row.facts.size, field => ("{Char(u8('f' + field))}", row.facts[field]))
      evidence.add_row("{day} {index}", Moment.from_seconds(day), "record", entries, row.sequence)
    }
  }

  evidence.declare_complete(Moment.epoch(), Moment.from_seconds(last_day))
  evidence
}

pub fn Cascade.check(self, past: Past, last_day: Int) {
  if past.gaps.size != (last_day + 1) / @period * @gaps { panic("wrong number of gaps") }
}
