// The example of rows in README.md.

import fragments { Evidence, Fact, Field }

fn day(number: Int) -> Moment { Moment.epoch() + 24h * number }

fn entries(before: Int, after: Int, status: Str) -> List<(Text, Fact)> {
  [("balance", :changed(:number(before), :number(after))), ("status", :set(:text(status)))]
}

fn main() {
  var evidence = Evidence()

  // The balances put these two rows in order, and sequence numbers the next two.
  evidence.add_row("a", day(3), "account 7", entries(110, 120, "late"))
  evidence.add_row("b", day(3), "account 7", entries(100, 110, "held"))
  evidence.add_row("c", day(4), "account 7", entries(120, 120, "open"), sequence: 19)
  evidence.add_row("d", day(4), "account 7", entries(120, 120, "shut"), sequence: 12)
  evidence.declare_complete(day(1), day(5))

  past = evidence.reconstruct()
  status = Field { record: "account 7", name: "status" }
  for number in [3, 4] {
    answer = past.value_at(status, day(number))
    Console.print("day {number}: {answer.verdict}")
    for fragment in answer.evidence { Console.print("  status, {fragment}") }
    for excerpt in answer.ordered_by {
      for fragment in past.fragments_in(excerpt) {
        Console.print("  {excerpt.field.name}, {fragment}")
      }
    }
  }
}
