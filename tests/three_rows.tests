// Three rows of one day, which no one order can fit in all of their fields.

import fragments { Order }
import ../bench/shorthand { at, changed, held, set }
import ./accounts { listed, on_day, orders_of, row, without_backups, x, y, z }
import ./helpers { known }

test "three fields whose orders make a circle are all contradicted" {
  past = without_backups([
    row("a", [("x", changed(0, 1)), ("z", changed(1, 2))]),
    row("b", [("x", changed(1, 2)), ("y", changed(0, 1))]),
    row("c", [("y", changed(1, 2)), ("z", changed(0, 1))]),
  ]).reconstruct()
  for field in [x, y, z] {
    expect orders_of(past, field) == [:none_fits] and on_day(past, field, 3) is :contradicted(_)
  }

  expect past.gaps.map(gap => gap.field) == [x, y, z]
  for gap in past.gaps {
    expect gap.stretch.from == at(3) and gap.stretch.to == at(3)
    expect gap.missing == :ambiguous and gap.is_contradiction
  }

  expect listed(past, past.ties[0].ordered_by) == ["y: b c", "z: a c"]
}

test "a field that can't follow a lent order doesn't keep it from a third" {
  var evidence = without_backups([
    row("a", [("x", changed(0, 1)), ("y", set(1)), ("z", set(1))]),
    row("b", [("x", changed(1, 2)), ("y", set(2)), ("z", set(2))]),
    row("c", [("x", changed(2, 3)), ("y", set(3)), ("z", set(3))]),
  ])
  evidence.add("backup", at(1), y, held(0))
  evidence.add("today", at(5), y, held(1))
  past = evidence.reconstruct()
  expect orders_of(past, y) == [:none_fits] and on_day(past, y, 3) is :contradicted(_)
  [gap] = past.gaps else panic("there should be one gap")
  expect gap.field == y and gap.missing == :amount(-2) and gap.is_contradiction
  expect gap.stretch.from == at(3) and gap.stretch.to == at(5)

  in_turn: Order = :settled(["a", "b", "c"])
  expect orders_of(past, x) == [in_turn] and orders_of(past, z) == [in_turn]
  answer = past.value_at(z, at(3))
  expect answer.verdict == known(3) and listed(past, answer.ordered_by) == ["x: a b c"]
}

test "a conflict that only shows by searching two fields together isn't found" {
  past = without_backups([
    row("a", [("x", changed(0, 1)), ("y", changed(0, 1))]),
    row("b", [("x", changed(1, 1)), ("y", changed(0, 0))]),
    row("c", [("x", changed(1, 1)), ("y", changed(0, 0))]),
  ]).reconstruct()
  expect past.gaps.is_empty()
  for field in [x, y] {
    expect orders_of(past, field) == [:ambiguous]
    expect on_day(past, field, 2) == known(0) and on_day(past, field, 3) == known(1)
  }
}
