// The example of a statement in README.md.

import fragments { Evidence, Field }

fn day(number: Int) -> Moment { Moment.epoch() + 24h * number }

fn main() {
  balance = Field { record: "account 7", name: "balance" }
  var evidence = Evidence()
  evidence.add_row("pay", day(2), "account 7", [("balance", :added(50))], sequence: 1)
  evidence.add_row("fee", day(2), "account 7", [("balance", :added(-3))], sequence: 2)

  // Nothing says which of these came first.
  evidence.add("tea", day(3), balance, :added(-2))
  evidence.add("bus", day(3), balance, :added(-5))

  evidence.add("today", day(5), balance, :held(:number(140)))
  evidence.declare_complete(day(1), day(5))

  past = evidence.reconstruct()
  for line in past.statement(balance, day(1), day(3)) { Console.print("{line}") }
  Console.print("closing balance: {past.value_at(balance, day(3)).verdict}")
}
