// What the search limit may leave undecided among a record's fields, and what it may not make up.

import fragments { Evidence, Fact, Value }
import ../bench/shorthand { at, changed, held, set }
import ./accounts {
  Row, account, balance, branch, set_to, on_day, orders_of, known_as, row, status, went,
  without_backups,
}
import ./helpers { if_consistent, known }

// On day 2, the balance has this change and the amounts 10, 20 and so on, given singly.
fn after_busy_day(change: Fact, amounts: Int, rows: [Row]) -> Evidence {
  var evidence = account(rows)
  evidence.add("change", at(2), balance, change)
  for number in 1..=amounts {
    evidence.add("{number}", at(2), balance, :added(10 * number))
  }

  evidence
}

// The statuses put a first, and so do the balances if they start from `opening`.
fn round_trip(opening: Int) -> List<Row> {
  [
    row("a", [("balance", changed(opening, opening + 5)), ("status", went("open", "held"))]),
    row("b", [("balance", changed(opening + 5, opening)), ("status", went("held", "late"))]),
  ]
}

test "a loss in an undecided tie isn't blamed on another day or another field" {
  (amounts, opening, limit) = each((16, 1456, fragments.default_search_limit), (2, 126, 0))
  past = after_busy_day(changed(95, 96), amounts, round_trip(opening)).reconstruct(limit)
  expect orders_of(past, status) == [:settled(["a", "b"])]
  expect on_day(past, status, 3) == :unknown(:if_consistent(:text("late")))
  expect past.gaps.map(gap => (gap.field, gap.stretch.from, gap.stretch.to, gap.missing))
    == [(balance, at(1), at(3), :amount(-5))]
}

test "a full search finds just that loss" {
  past = after_busy_day(changed(95, 96), 2, round_trip(126)).reconstruct()
  expect on_day(past, balance, 3) == known(126) and on_day(past, status, 3) == known_as("late")
  expect past.gaps.map(gap => (gap.field, gap.stretch.from, gap.stretch.to, gap.missing))
    == [(balance, at(1), at(2), :amount(-5))]
}

// The statuses put a first. The balances fit either way, and the branches are these.
fn with_branches(first: Fact, second: Fact) -> List<Row> {
  var rows = round_trip(126)
  rows[0].entries.push(("branch", first))
  rows[1].entries.push(("branch", second))
  rows
}

test "no gap rests on a lent order that an undecided tie may oppose" {
  var evidence = account([
    row("a", [
      ("balance", :added(5)),
      ("status", went("open", "held")),
      ("branch", set_to("north")),
    ]),
    row("b", [
      ("balance", changed(100, 110)),
      ("status", went("held", "late")),
      ("branch", set_to("south")),
    ]),
    row("c", [("status", went("late", "shut")), ("branch", set_to("east"))]),
  ])
  evidence.add("today", at(each(5, 9)), branch, :held(:text("north")))
  expect evidence.reconstruct().gaps.map(gap => gap.field) == [balance, status]

  past = evidence.reconstruct(0)
  expect past.gaps.all(gap => gap.field == balance)
  expect orders_of(past, branch) == [:search_limit_reached]
}

test "an undecided tie doesn't hide a conflict between two other fields of its rows" {
  rows = with_branches(went("east", "west"), went("north", "east"))
  past = after_busy_day(changed(95, 96), 2, rows).reconstruct(0)
  expect past.gaps.map(gap => gap.field) == [branch, status]
}

test "a tie that's past the limit doesn't hide a conflict once it's decided, or beyond a backup" {
  var evidence = after_busy_day(changed(100, 101), 16, round_trip(1456))
  if each(false, true) {
    evidence = after_busy_day(changed(95, 96), 16, round_trip(1456))
    evidence.add("nightly", at(2), balance, held(1461))
  }

  past = evidence.reconstruct()
  expect orders_of(past, balance) == [:search_limit_reached, :none_fits]
  expect orders_of(past, status) == [:none_fits]
}

test "a lent order still shows a loss among busy days that are all past the limit" {
  var rows = List<Row>(), total = 100
  for number in 1..=120 {
    amount = 7919 * number * number % 10_007 - 5000
    fact: Fact = if number % 4 == 0 { changed(total, total + amount) } else { :added(amount) }
    before = if number == 1 { "open" } else { "s{number - 1}" }
    day = 2 + (number - 1) / 40
    rows.push(
      row(
        "{number}",
        [
          ("balance", fact),
          ("status", went(before, "s{number}")),
          ("flag", changed(number % 2, 1 - number % 2)),
        ],
        day: day,
      )
    )
    total += amount + if number == 62 { 7 } else { 0 }
  }

  expect account(rows).reconstruct().gaps.map(gap => (gap.field, gap.stretch.to, gap.missing))
    == [(balance, at(3), :amount(7))]
}

// With every field but the branch declared complete, checks that no limit gives the branch a gap.
fn expect_sound_branch(rows: [Row]) {
  var evidence = Evidence()
  for each in rows {
    evidence.add_row(each.id, at(each.day), "account", each.entries)
  }

  for name in ["balance", "status", "count"] {
    evidence.declare_complete(at(1), at(5), :fields_named(name))
  }

  for limit in [0, 8, 20, 60, fragments.default_search_limit] {
    expect evidence.reconstruct(limit).gaps.all(gap => gap.field != branch)
  }
}

test "no gap rests on an order that a tie which couldn't follow it might have opposed" {
  (up, down, back) = (changed(0, 1), changed(1, 5), changed(5, 0))
  expect_sound_branch([
    row("a", [("balance", :added(4)), ("status", changed(0, 3))]),
    row("b", [("balance", changed(1, 0)), ("status", changed(3, 1))]),
    row("c", [("balance", :added(-4)), ("status", changed(1, 2))]),
    row("d", [("balance", up), ("status", changed(2, 5)), ("branch", changed(4, 4))], day: 4),
    row("e", [("balance", down), ("status", changed(0, 3)), ("branch", changed(4, 1))], day: 4),
    row("f", [("balance", back), ("status", changed(5, 0)), ("branch", changed(1, 3))], day: 4),
  ])
}

test "no gap rests on an order whose tie a neighbor's break might take in" {
  (stay, up) = (changed(0, 0), changed(0, 1))
  expect_sound_branch([
    row("a", [("balance", changed(0, 2)), ("status", changed(2, 2))]),
    row("b", [("balance", :added(0)), ("status", set(1))]),
    row("c", [("balance", changed(1, 2)), ("status", changed(1, 0))]),
    row("d", [("balance", changed(2, 1)), ("status", up)]),
    row("e", [("balance", stay), ("branch", stay)], day: 4),
    row("f", [("balance", :added(-2)), ("branch", up)], day: 4),
    row("g", [("balance", up)], day: 5),
  ])
}

test "no gap rests on an order that its borrower might have come to object to" {
  (stay, down) = (changed(1, 1), changed(1, 0))
  expect_sound_branch([
    row("a", [("count", changed(1, 3)), ("status", down), ("branch", stay)]),
    row("b", [("count", stay), ("status", set(1)), ("branch", down)]),
    row("c", [("balance", set(0)), ("status", stay)], day: 4),
    row("d", [("balance", :added(3)), ("status", set(1))], day: 4),
    row("e", [("balance", changed(3, 0))], day: 5),
  ])
}

test "thirteen partly numbered rows with no amounts can reach the default limit" {
  var rows: List<Row> = [
    row("a", [("balance", changed(0, 100))], 1),
    row("b", [("balance", set(200))], 2),
  ]
  for number in 1..=11 { rows.push(row("{number}", [("balance", set(number))])) }
  var evidence = without_backups(rows)
  evidence.add("backup", at(1), balance, held(0))

  past = evidence.reconstruct()
  expect orders_of(past, balance) == [:search_limit_reached] and past.gaps.is_empty()
  expect on_day(past, balance, 2) == if_consistent(0)
  expect on_day(past, balance, 4) == :unknown(:search_limit_reached)

  searched = evidence.reconstruct(10_000_000_000)
  endings = List.filled_by(11, index => Value.number(index + 1)) + [:number(200)]
  expect orders_of(searched, balance) == [:ambiguous] and searched.gaps.is_empty()
  expect on_day(searched, balance, 2) == known(0)
  expect on_day(searched, balance, 4) == :unknown(:depends_on_order(endings))
}
