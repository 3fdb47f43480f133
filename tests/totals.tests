// A counter's gaps account for all that's missing from it.

import fragments { Fact, Missing, Past }
import ./accounts { Row, balance, row, undeclared }
import ./helpers { at, changed, held }

// The balance is 100 on day 1 and `closing` on day 5, and the trail is complete up to `last_day`.
fn between_backups(rows: [Row], closing: Int, last_day: Int) -> Past {
  var evidence = undeclared(rows)
  evidence.add("today", at(5), balance, held(closing))
  evidence.declare_complete(at(1), at(last_day))
  evidence.reconstruct()
}

fn losses(past: Past) -> List<(Int, Int, Missing)> {
  expect past.gaps.all(gap => gap.field == balance)
  past.gaps.map(gap => (gap.stretch.from.seconds(), gap.stretch.to.seconds(), gap.missing))
}

// 10 is missing after the first of these rows.
fn third_day(last_number: Int = 2) -> List<Row> {
  [
    row("a", [("balance", changed(100, 110))], 1),
    row("b", [("balance", changed(120, 130))], 2),
    row("c", [("balance", changed(130, 180))], last_number),
  ]
}

test "a loss between two ties that each have one is counted, however much of them is in order" {
  fourth_day = [
    row("d", [("balance", changed(130, 140))], 1, 4),
    row("e", [("balance", changed(160, 170))], each(2, 1), 4),
  ]
  past = between_backups(third_day(each(2, 3)) + fourth_day, 170, 5)
  expect losses(past) == [(3, 4, :amount(-20))]
}

test "a loss in the hole after a partly numbered tie is counted" {
  expect losses(between_backups(third_day(), 130, 3)) == [(3, 5, :amount(-40))]
}

test "a loss in the hole after a tie that's lent part of its order is counted" {
  rows = [
    row("a", [("balance", changed(100, 110)), ("g", changed(0, 1)), ("h", changed(0, 1))]),
    row("b", [("balance", changed(120, 130)), ("g", changed(1, 2))]),
    row("c", [("balance", changed(130, 180)), ("h", changed(1, 2))]),
  ]
  expect losses(between_backups(rows, 130, 3)) == [(3, 5, :amount(-40))]
}

test "a gap stays inside a partly numbered tie if that accounts for everything" {
  expect losses(between_backups(third_day(), 180, 3)) == [(3, 3, :amount(10))]
  expect losses(between_backups(third_day(), 130, 5)) == [(3, 3, :amount(-40))]
}
