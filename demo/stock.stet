// The first example in README.md.

import fragments { Evidence, Field }

fn day(number: Int) -> Moment { Moment.epoch() + 24h * number }

fn main() {
  stock = Field { record: "bolts", name: "stock" }
  var evidence = Evidence()
  evidence.add("backup", day(1), stock, :held(:number(100)))
  evidence.add("row 1", day(3), stock, :added(20))
  evidence.add("row 2", day(8), stock, :added(-5))
  evidence.add("today", day(9), stock, :held(:number(145)))

  // Logging was off between days 4 and 6.
  evidence.declare_complete(day(1), day(4))
  evidence.declare_complete(day(6), day(9))

  past = evidence.reconstruct()
  for number in [3, 5, 7] {
    answer = past.value_at(stock, day(number))
    ids = answer.evidence.map(fragment => fragment.id).join(", ")
    match answer.verdict {
      :known(value) => Console.print("day {number}: {value}, from {ids}")
      :unknown(_) | :contradicted(_) => Console.print("day {number}: {answer.verdict}")
    }
  }

  for gap in past.gaps {
    if gap.missing is :amount(amount) { Console.print("{gap.field} is missing {amount}") }
  }
}
