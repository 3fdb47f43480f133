// One field's order, used in another.

import fragments { Fact, Order, Stretch, Verdict }
import ../bench/cascades { Cascade }
import ../bench/shorthand { at, changed }
import ./accounts {
  Row, account, balance, branch, known_as, late_and_held, listed, on_day, orders_of, row, set_to,
  status, undeclared, went,
}
import ./helpers { known }

const b_then_a: Order = :settled(["b", "a"])
const held_or_late: Verdict = :unknown(:depends_on_order([:text("held"), :text("late")]))

// Two rows on day 4, whose order depends on the status that day 3 leaves.
fn round_trip() -> List<Row> {
  [
    row("c", [("status", went("held", "late")), ("branch", set_to("north"))], day: 4),
    row("d", [("status", went("late", "held")), ("branch", set_to("south"))], day: 4),
  ]
}

test "the balances put the statuses in order, and are cited" {
  past = account(late_and_held()).reconstruct(each(0, fragments.default_search_limit))
  expect past.ties.map(tie => tie.order) == [b_then_a, b_then_a]
  expect past.ties.map(tie => listed(past, tie.ordered_by)) == [[], ["balance: a b"]]
  answer = past.value_at(status, at(3))
  expect answer.verdict == known_as("late") and listed(past, answer.ordered_by) == ["balance: a b"]
  expect past.value_at(balance, at(3)).ordered_by.is_empty()
}

test "entries that are given singly aren't linked by their ids" {
  var evidence = account([])
  for each in late_and_held() {
    evidence.add(each.id, at(3), balance, each.entries[0].1)
    evidence.add(each.id, at(3), status, each.entries[1].1)
  }

  expect on_day(evidence.reconstruct(), status, 3) == held_or_late
}

test "another record's rows aren't linked by their ids or numbers" {
  var evidence = account(late_and_held().map(each => Row { ..each, entries: each.entries[1..] }))
  for each in late_and_held(2, 1) {
    evidence.add_row(each.id, at(3), "other", each.entries, each.sequence)
  }

  expect on_day(evidence.reconstruct(), status, 3) == held_or_late
}

test "a tie that's only settled if complete lends nothing" {
  var evidence = undeclared(late_and_held())
  evidence.declare_complete(at(1), at(5), :field(status))
  expect on_day(evidence.reconstruct(), status, 3) == held_or_late
}

test "a lent order settles a later tie, which lends in turn" {
  past =
    account(late_and_held() + round_trip()).reconstruct(each(0, fragments.default_search_limit))
  expect orders_of(past, status) == [b_then_a, :settled(["d", "c"])]
  expect orders_of(past, branch) == [:settled(["d", "c"])]
  expect on_day(past, status, 4) == known_as("late")
    and on_day(past, branch, 4) == known_as("north")
  expect listed(past, past.value_at(branch, at(4)).ordered_by)
    == ["balance: a b", "status: a b c d"]
}

test "a lent order settles an earlier tie, which lends in turn" {
  var rows = round_trip()
  rows[0].entries.push(("balance", changed(100, 110)))
  rows[1].entries.push(("balance", changed(110, 120)))
  rows.push(row("a", [("status", set_to("late")), ("branch", set_to("east"))]))
  rows.push(row("b", [("status", set_to("held")), ("branch", set_to("west"))]))
  expect on_day(account(rows).reconstruct(), branch, 3) == known_as("west")
}

test "a lent order can show a gap" {
  var evidence = undeclared(late_and_held())
  evidence.add("today", at(5), status, :held(:text("held")))
  evidence.declare_complete(at(1), at(5), :field(balance))
  evidence.declare_complete(at(1), at(3), :field(status))
  past = evidence.reconstruct()
  expect on_day(past, status, 3) == known_as("late")
    and on_day(past, status, 4) == :unknown(:out_of_reach)
  [gap] = past.gaps else panic("there's one gap")
  expect gap.field == status and gap.stretch == Stretch { from: at(3), to: at(5) }
  expect gap.before == :text("late") and gap.after == :text("held") and not gap.is_contradiction
  expect listed(past, gap.ordered_by) == ["balance: a b"]
}

test "two fields that settle opposite orders are both contradicted" {
  past = account([
    row("a", [
      ("balance", changed(100, 110)),
      ("status", went("held", "late")),
      ("branch", set_to("north")),
    ]),
    row("b", [
      ("balance", changed(110, 120)),
      ("status", went("open", "held")),
      ("branch", set_to("south")),
    ]),
  ]).reconstruct()
  field = each(balance, status)
  expect orders_of(past, field) == [:none_fits] and on_day(past, field, 3) is :contradicted(_)
  expect past.gaps.map(gap => (gap.field, gap.is_contradiction))
    == [(balance, true), (status, true)]
  expect on_day(past, balance, 1) == known(100) and on_day(past, status, 1) == known_as("open")
  expect on_day(past, branch, 3) == :unknown(:depends_on_order([:text("north"), :text("south")]))
  expect listed(past, past.value_at(balance, at(3)).ordered_by) == ["status: a b"]
}

test "an order is opposed even by one that takes longer to settle" {
  var later = round_trip()
  later[0].entries.push(("balance", changed(120, 130)))
  later[1].entries.push(("balance", changed(130, 140)))
  past = account(late_and_held() + later).reconstruct()
  expect orders_of(past, each(balance, status)) == [:none_fits, :none_fits]
  expect orders_of(past, branch) == [:ambiguous]
}

test "a tie that can't follow a lent order is contradicted" {
  var evidence = account(
    late_and_held() + [row("c", [("balance", changed(120, 130)), ("status", set_to("shut"))])]
  )
  evidence.add("today", at(5), status, :held(:text("held")))
  past = evidence.reconstruct()
  expect past.ties.map(tie => tie.order) == [:settled(["b", "a", "c"]), :none_fits]
  expect on_day(past, status, each(3, 4)) is :contradicted(_)
  [gap] = past.gaps else panic("there's one gap")
  expect gap.is_contradiction and gap.before == :text("shut") and gap.after == :text("held")
  expect listed(past, past.ties[1].ordered_by)
    == ["balance: a b c", "status: backup", "status: today"]
}

test "orders chain together through a row that the field isn't in" {
  past = account([
    row("a", [("balance", changed(100, 110)), ("branch", set_to("north"))]),
    row("b", [("balance", changed(110, 120)), ("status", went("open", "held"))]),
    row("c", [("status", went("held", "late")), ("branch", set_to("south"))]),
  ]).reconstruct(0)
  answer = past.value_at(branch, at(3))
  expect answer.verdict == known_as("south")
  expect listed(past, answer.ordered_by) == ["balance: a b", "status: b c"]
}

test "a sum doesn't cite the order of its amounts, though their tie does" {
  past = account([
    row("a", [("balance", :added(1)), ("status", went("held", "late"))]),
    row("b", [("balance", :added(2)), ("status", went("open", "held"))]),
  ]).reconstruct()
  expect past.ties[0].order == b_then_a and listed(past, past.ties[0].ordered_by) == ["status: a b"]
  expect past.value_at(balance, at(3)).ordered_by.is_empty()
}

test "a value isn't known while another field's undecided tie may oppose its order" {
  evidence = account([
    row("a", [("balance", changed(100, 110)), ("status", went("held", "late"))]),
    row("b", [("balance", :added(5)), ("status", went("open", "held"))]),
  ])
  expect on_day(evidence.reconstruct(), status, 3) is :contradicted(_)

  past = evidence.reconstruct(0)
  answer = past.value_at(status, at(3))
  expect answer.verdict == :unknown(:if_consistent(:text("late")))
  expect listed(past, answer.ordered_by) == ["balance: a b"]
}

test "a tie lends nothing while its neighbor is undecided" {
  var evidence = account(late_and_held())
  evidence.add("x", at(4), balance, changed(121, 130))
  evidence.add("y", at(4), balance, :added(1))
  expect on_day(evidence.reconstruct(), status, 3) == known_as("late")
  expect on_day(evidence.reconstruct(0), status, 3) == held_or_late
  expect on_day(evidence.reconstruct(0), status, 2) == known_as("open")
}

test "a lent order cites the earlier value that settled it" {
  past = account([
    row("a", [("status", set_to("held")), ("branch", set_to("north"))], 1),
    row("b", [("status", went("held", "late")), ("branch", set_to("south"))], 1),
    row("c", [("status", set_to("shut"))], 2),
  ]).reconstruct()
  answer = past.value_at(branch, at(3))
  expect answer.verdict == known_as("south")
    and listed(past, answer.ordered_by) == ["status: backup a b c"]
}

test "a tie that's lent its whole order isn't searched, whatever the limit" {
  var rows = List<Row>(), total = 100
  for number in 1..=each(40, 5000) {
    fact: Fact = if number % 4 == 0 { changed(total, total + number) } else { :added(number) }
    before = if number == 1 { "open" } else { "s{number - 1}" }
    rows.push(row("{number}", [("balance", fact), ("status", went(before, "s{number}"))]))
    total += number
  }

  past = account(rows).reconstruct(each(0, 1 << 50))
  expect orders_of(past, balance) == [:settled(rows.map(each => each.id))]
  expect on_day(past, balance, 3) == known(total)
}

test "findings that cite another field can still be printed, and kept in a set" {
  past = account(late_and_held()).reconstruct()
  expect "{past.value_at(status, at(3))}".contains("account.balance")
  expect Set.of(past.ties).size == 2 and Set.of(past.gaps).is_empty()
}

test "ten years that lose a row every other day have a gap for each" {
  set_time_limit(120s)
  gaps = Cascade.lost_resets.gather(3650).reconstruct().gaps
  expect gaps.size == 1825
  for index, gap in gaps {
    expect gap.field.name == "g" and gap.missing == :amount(-1) and gap.is_contradiction
    expect gap.stretch == Stretch { from: at(2 * index), to: at(2 * index + 1) }
  }
}
