// A counter's gaps account for all that's missing from it.

import fragments { Fact, Field, Fragment, Missing, Past, Source }
import random { Rng }
import ../bench/shorthand { at, changed, held }
import ./accounts { Row, balance, orders_of, row, undeclared }
import ./records { Record }
import ./worlds { World, moment }

// The balance is 100 on day 1 and `closing` on day 5, and the trail is complete up to `last_day`.
fn between_backups(rows: [Row], closing: Int, last_day: Int) -> Past {
  var evidence = undeclared(rows)
  evidence.add("today", at(5), balance, held(closing))
  evidence.declare_complete(at(1), at(last_day))
  evidence.reconstruct()
}

fn losses(past: Past) -> List<(Int, Int, Missing)> {
  expect past.gaps.all(gap => gap.field == balance)
  past.gaps.map(gap => (gap.stretch.from.seconds(), gap.stretch.to.seconds(), gap.missing))
}

// 10 is missing after the first of these rows.
fn third_day(last_number: Int = 2) -> List<Row> {
  [
    row("a", [("balance", changed(100, 110))], 1),
    row("b", [("balance", changed(120, 130))], 2),
    row("c", [("balance", changed(130, 180))], last_number),
  ]
}

test "a loss between two ties that each have one is counted, however much of them is in order" {
  fourth_day = [
    row("d", [("balance", changed(130, 140))], 1, 4),
    row("e", [("balance", changed(160, 170))], each(2, 1), 4),
  ]
  past = between_backups(third_day(each(2, 3)) + fourth_day, 170, 5)
  expect losses(past) == [(3, 4, :amount(-20))]
}

test "a loss in the hole after a partly numbered tie is counted" {
  expect losses(between_backups(third_day(), 130, 3)) == [(3, 5, :amount(-40))]
}

test "a loss in the hole after a tie that's lent part of its order is counted" {
  rows = [
    row("a", [("balance", changed(100, 110)), ("g", changed(0, 1)), ("h", changed(0, 1))]),
    row("b", [("balance", changed(120, 130)), ("g", changed(1, 2))]),
    row("c", [("balance", changed(130, 180)), ("h", changed(1, 2))]),
  ]
  expect losses(between_backups(rows, 130, 3)) == [(3, 5, :amount(-40))]
}

test "a gap stays inside a partly numbered tie if that accounts for everything" {
  expect losses(between_backups(third_day(), 180, 3)) == [(3, 3, :amount(10))]
  expect losses(between_backups(third_day(), 130, 5)) == [(3, 3, :amount(-40))]
}

// 500 comes in unrecorded after the first of these numbered rows, and goes out before the last.
fn in_and_out(days: [Int]) -> Past {
  facts = [changed(100, 110), changed(610, 620), changed(620, 630), changed(130, 140)]
  var evidence = undeclared(
    List.filled_by(4, index => row("{index}", [("balance", facts[index])], index + 1, days[index]))
  )
  evidence.declare_complete(at(1), at(9))
  evidence.reconstruct()
}

test "losses among one timestamp's numbered rows are netted" {
  past = in_and_out([3, 3, 3, 3])
  expect orders_of(past, balance) == [:none_fits] and losses(past) == [(3, 3, :amount(0))]
  gap = past.gaps[0]
  expect gap.before == :number(110) and gap.after == :number(130) and gap.is_contradiction
}

test "the same losses on different days each have a gap" {
  past = in_and_out([3, 4, 5, 6])
  expect losses(past) == [(3, 4, :amount(500)), (5, 6, :amount(-500))]
  expect past.gaps.all(gap => gap.is_contradiction)
}

// Returns a counter between two backups, and what's missing from it. Its rows are put in some order
// by their numbers, and by a second field that counts a few of them.
fn lossy_counter(edit rng: Rng) -> (Record, Int) {
  var counter = [Fragment { id: "backup", at: moment(0), fact: held(0) }].list()
  var lender = List<Fragment>(), value = 0, lost = 0
  (last_tick, number_odds) = (3 + 2 * rng.below(3), [0, 8, 10, 10][rng.below(4)])
  for tick in 2..last_tick by 2 {
    var sequence = 0
    for index in 0..2 + rng.below(6) {
      sequence += rng.below(2)
      before = replace(edit value, rng.below(5))
      if rng.below(4) == 0 {
        lost += value - before
        continue
      }

      source: Source = if rng.below(10) < number_odds { :numbered_row(sequence) } else { :row }
      fact: Fact = if rng.below(6) == 0 { :added(value - before) } else { changed(before, value) }
      entry = Fragment { id: "{tick} {index}", at: moment(tick), fact, source }
      if rng.below(4) == 0 {
        lender.push(Fragment { ..entry, fact: changed(lender.size, lender.size + 1) })
      }

      counter.push(entry)
    }
  }

  counter.push(Fragment { id: "today", at: moment(last_tick), fact: held(value) })
  is_complete = List.filled_by(last_tick + 1, _ => rng.below(3) > 0)
  record = Record {
    fields: ["counter", "lender"].map(name => Field { record: "r", name }),
    worlds: [counter, lender].map(entries => World { fragments: entries, is_complete }),
    values: [],
    lost: [],
  }

  (record, lost)
}

test "a counter's amounts add up to what's missing between its backups" {
  set_time_limit(120s)
  var rng = random.new(each(1, 2)), checked = 0
  for _ in 0..4000 {
    (record, lost) = lossy_counter(edit rng)
    gaps = record.past().gaps
    amounts = gaps.filter_map(gap => if gap.missing is :amount(amount) { amount } else { none })
    if amounts.size < gaps.size { continue }
    expect amounts.sum() == lost
    checked += 1
  }

  expect checked > 3600
}
