// Rows that have sequence numbers.

import fragments { Fact, Order }
import ../bench/shorthand { at, changed, held, set }
import ./accounts {
  Row, account, balance, known_as, late_and_held, on_day, orders_of, row, set_to, status,
  undeclared, went,
}
import ./helpers { if_consistent, known }

fn numbered(facts: [Fact]) -> List<Row> {
  List.filled_by(facts.size, index => row("{index}", [("balance", facts[index])], index))
}

fn add_and_reset() -> List<Row> {
  [row("a", [("balance", :added(5))], 1), row("b", [("balance", set(50))], 2)]
}

test "a lower number comes first, and a skipped number is no gap" {
  last = row("c", [("balance", :added(7))], each(9, Int.max_value()))
  past = account(add_and_reset() + [last]).reconstruct(each(0, fragments.default_search_limit))
  expect on_day(past, balance, 3) == known(57) and past.gaps.is_empty()
  expect orders_of(past, balance) == [:settled(["a", "b", "c"])]
}

test "an equal number, no number and a single entry leave the order open" {
  var evidence = account(add_and_reset())
  match each(0..3) {
    0 => evidence.add_row("c", at(3), "account", [("balance", :added(7))], 2)
    1 => evidence.add_row("c", at(3), "account", [("balance", :added(7))])
    else => evidence.add("c", at(3), balance, :added(7))
  }

  past = evidence.reconstruct()
  expect on_day(past, balance, 3) == :unknown(:depends_on_order([:number(50), :number(57)]))
  expect orders_of(past, balance) == [:ambiguous]
}

test "numbers say nothing across timestamps" {
  past = account(add_and_reset() + [row("c", [("balance", :added(7))], Int.min_value(), 4)])
    .reconstruct()
  expect on_day(past, balance, 3) == known(50) and on_day(past, balance, 4) == known(57)
}

test "numbers are believed before declarations" {
  past = account(late_and_held(1, 2)).reconstruct()
  expect orders_of(past, balance) == [:none_fits] and on_day(past, balance, 3) is :contradicted(_)
  expect past.gaps.map(gap => (gap.field, gap.is_contradiction)) == [(balance, true)]
  expect on_day(past, status, 3) == known_as("held")
}

test "consecutive numbers declare nothing complete" {
  past = undeclared(late_and_held(1, 2)).reconstruct()
  expect past.ties.map(tie => tie.order) == [:none_fits, :settled_if_complete(["a", "b"])]
  expect on_day(past, each(balance, status), each(2, 3, 4)) == :unknown(:out_of_reach)
  expect past.gaps.map(gap => (gap.field, gap.is_contradiction)) == [(balance, false)]
  expect past.gaps[0].missing == :amount(-10)
}

test "ten thousand numbered rows need no search" {
  var rows = List<Row>(), total = 100
  for number in 1..=10_000 {
    fact: Fact = if number % 4 == 0 { changed(total, total + number) } else { :added(number) }
    rows.push(row("{number}", [("balance", fact), ("status", set_to("s{number}"))], number))
    total += number
  }

  past = account(rows.reversed()).reconstruct(0)
  expect past.ties.map(tie => tie.order) == List.filled(2, Order.settled(rows.map(each => each.id)))
  expect on_day(past, balance, 3) == known(50_005_100)
    and on_day(past, status, 3) == known_as("s10000")
}

test "a long chain still needs no search if only some of its rows have numbers" {
  var rows = numbered(List.filled_by(3000, index => changed(100 + index, 101 + index)))
  for index in 0..3000 by 2 { rows[index].sequence = none }
  expect orders_of(account(rows).reconstruct(0), balance) == [:settled(rows.map(each => each.id))]

  rows[1].sequence = 5000
  expect orders_of(account(rows).reconstruct(0), balance) == [:none_fits]
}

test "a large tie is only decided by an order that keeps to its numbers" {
  // The change needs the amounts of 2 and 8 before it, and no others.
  var rows = List.filled_by(16, index => row("{index}", [("balance", :added(2 << index))]))
  rows.push(row("change", [("balance", changed(110, 111))], 2))
  rows[0].sequence = 1
  expect on_day(account(rows).reconstruct(100_000), balance, 3) == known(131_171)

  rows[1].sequence = 1
  expect on_day(account(rows).reconstruct(100_000), balance, 3) == if_consistent(131_171)
}

test "numbers settle a tie beside one that's undecided" {
  undecided = [row("c", [("balance", :added(1))], day: 4), row("d", [("balance", set(0))], day: 4)]
  past = account(add_and_reset() + undecided).reconstruct(0)
  expect orders_of(past, balance) == [:settled(["a", "b"]), :search_limit_reached]
}

test "a row that's lost from among numbered rows has its exact amount" {
  opening = each(changed(105, 110), set(110))
  rows = numbered([:added(5), opening, :added(2), changed(119, 120), set(3), :added(1)])
  past = each(account(rows), undeclared(rows)).reconstruct(0)
  expect past.gaps.map(gap => (gap.stretch.from, gap.stretch.to, gap.missing))
    == [(at(3), at(3), :amount(7))]
  expect past.gaps[0].before == :number(110) and past.gaps[0].after == :number(119)
}

test "a loss among numbered rows doesn't hide one on either side of them" {
  var evidence = undeclared(numbered([:added(5), changed(115, 120), changed(127, 130), :added(1)]))
  evidence.add("today", at(5), balance, held(231))
  expect evidence.reconstruct().gaps.map(gap => gap.missing) == [:amount(10 + 7 + 100)]
}

test "a gap among numbered texts gives the values on each side" {
  rows = [
    row("a", [("status", went("open", "held"))], 1),
    row("b", [("status", went("late", "shut"))], 2),
  ]
  gaps = account(rows).reconstruct().gaps
  expect gaps.map(gap => gap.missing) == [:not_a_counter]
  expect gaps[0].before == :text("held") and gaps[0].after == :text("late")
}
