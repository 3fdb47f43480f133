// Damaged records in which ruling out one tie brings the next fault to light, day after day.

import fragments { Evidence, Fact, Past }
import ./shorthand { at, changed, set }

// The rows repeat every `period` days, and each period has this many gaps. The faults are lent
// orders that don't fit, orders that oppose, or ties whose search can't be put off any longer. They
// come to light going forward in time, or backward.
pub table Cascade      | period: Int | gaps: Int {
  lost_resets          | 2           | 1
  opposed_forward      | 1           | 2
  opposed_backward     | 1           | 2
  opposed_and_searched | 1           | 2
}

data Row { facts: List<Fact>, sequence: Int? }

fn Row.new(facts: [Fact], sequence: Int? = none) -> Row { Row { facts, sequence } }

fn Cascade.rows(self, day: Int) -> List<Row> {
  (up, down, stay) = (changed(0, 1), changed(1, 0), changed(1, 1))
  match self {
    :lost_resets if day % 2 == 0 => [Row([up, up]), Row([set(0), stay])]
    :lost_resets => [Row([up, up]), Row([down, down])]
    :opposed_forward => [
      Row([:added(2), set(1)], 1),
      Row([changed(2, 1), set(2)], 2),
      Row([set(1), changed(1, 2)], 2),
    ]
    :opposed_backward => [Row([stay, stay], 1), Row([down, up], 2), Row([changed(0, 0), down])]
    :opposed_and_searched => [
      Row([stay, down, stay], 1),
      Row([stay, down, down], 2),
      Row([:added(0), up, up], 2),
    ]
  }
}

// The fields are f, g and so on. A second stands for a day.
pub fn Cascade.gather(self, last_day: Int) -> Evidence {
  var evidence = Evidence()
  for day in 0..=last_day {
    for index, row in @rows(day) {
      entries =
        List.filled_by(row.facts.size, field => ("{Char(u8('f' + field))}", row.facts[field]))
      evidence.add_row("{day} {index}", at(day), "record", entries, row.sequence)
    }
  }

  evidence.declare_complete(Moment.epoch(), at(last_day))
  evidence
}

pub fn Cascade.check(self, past: Past, last_day: Int) {
  require last_day % @period == 0

  if past.gaps.size != (last_day + 1) / @period * @gaps { panic("wrong number of gaps") }
}
