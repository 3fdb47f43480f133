// What the search limit may leave undecided among a record's fields, and what it may not make up.

import fragments { Evidence, Fact }
import ./accounts { Row, account, balance, on_day, orders_of, known_as, row, status, went }
import ./helpers { at, changed, known }

// On day 2, the balance has this change and the amounts 10, 20 and so on, given singly.
fn after_busy_day(change: Fact, amounts: Int, rows: [Row]) -> Evidence {
  var evidence = account(rows)
  evidence.add("change", at(2), balance, change)
  for number in 1..=amounts {
    evidence.add("{number}", at(2), balance, :added(10 * number))
  }

  evidence
}

// The statuses put a first, and so do the balances if they start from `opening`.
fn round_trip(opening: Int) -> List<Row> {
  [
    row("a", [("balance", changed(opening, opening + 5)), ("status", went("open", "held"))]),
    row("b", [("balance", changed(opening + 5, opening)), ("status", went("held", "late"))]),
  ]
}

test "a loss in an undecided tie isn't blamed on another day or another field" {
  (amounts, opening, limit) = each((16, 1456, fragments.default_search_limit), (2, 126, 0))
  past = after_busy_day(changed(95, 96), amounts, round_trip(opening)).reconstruct(limit)
  expect orders_of(past, status) == [:settled(["a", "b"])]
  expect on_day(past, status, 3) == :unknown(:if_consistent(:text("late")))
  expect past.gaps.map(gap => (gap.field, gap.stretch.from, gap.stretch.to, gap.missing))
    == [(balance, at(1), at(3), :amount(-5))]
}

test "a full search finds just that loss" {
  past = after_busy_day(changed(95, 96), 2, round_trip(126)).reconstruct()
  expect on_day(past, balance, 3) == known(126) and on_day(past, status, 3) == known_as("late")
  expect past.gaps.map(gap => (gap.field, gap.stretch.from, gap.stretch.to, gap.missing))
    == [(balance, at(1), at(2), :amount(-5))]
}
