// What a finding cites is enough to work it out again, even in a damaged record.

import fragments { Fact, Field, Fragment }
import random
import ../bench/shorthand { changed, held, set }
import ./accounts { Row, listed, row }
import ./helpers { known }
import ./records { Record, damaged_records }
import ./worlds { World, moment }

// A tick stands for a day, and days 1 to 3 are declared complete.
fn record_of(names: [Str], rows: [Row]) -> Record {
  worlds = names.map(name => World {
    fragments: rows.filter_map(each => {
      entry = try each.entries.first_where(((owner, _)) => owner == name)
      Fragment { id: each.id, at: moment(each.day), fact: entry.1, source: :row }
    }),
    is_complete: [false, true, true, true],
  })

  Record { fields: names.map(name => Field { record: "r", name }), worlds, values: [], lost: [] }
}

// z and w settle opposite orders on day 2, and x borrows z's orders of days 1 and 3.
fn opposed_between_loans() -> Record {
  var record = record_of(
    ["x", "z", "w"],
    [
      row("a", [("x", changed(1, 0)), ("w", changed(9, 0))], day: 1),
      row("b", [("x", set(1)), ("z", :added(-1))], day: 1),
      row("c", [("z", changed(2, 0)), ("w", changed(0, 0))], day: 1),
      row("d", [("x", set(0)), ("z", changed(1, 1))], day: 2),
      row("e", [("x", changed(0, 2)), ("z", changed(2, 1)), ("w", changed(0, 1))], day: 2),
      row("f", [("x", set(9)), ("z", changed(-1, 2)), ("w", changed(1, 1))], day: 2),
      row("g", [("x", set(1))], day: 2),
      row("h", [("x", changed(1, 1)), ("z", changed(1, 9))], day: 3),
      row("i", [("x", :added(-1)), ("z", changed(9, 0))], day: 3),
    ],
  )
  record.worlds[1].fragments.push(Fragment { id: "backup", at: moment(1), fact: held(-1) })
  record
}

test "a known value is still known from what it cites, though that has a tie that's ruled out" {
  record = opposed_between_loans()
  (past, x) = (record.past(), record.fields[0])
  answer = past.value_at(x, moment(2))
  expect answer.verdict == known(1)
  expect record.cited_by(past, 0, answer).past().value_at(x, moment(2)).verdict == known(1)
}

test "a gap's amount cites the order that identical entries were lent" {
  past = record_of(
    ["f", "g"],
    [
      row("a", [("f", changed(100, 110)), ("g", changed(0, 1))]),
      row("b", [("f", changed(100, 110)), ("g", changed(1, 2))]),
    ],
  ).past()
  expect past.gaps.map(gap => gap.missing) == [:amount(-10)]
  expect listed(past, past.gaps[0].ordered_by) == ["g: a b"]
}

// Works out each known value and settled order again, if it rests on lending. Returns their number.
fn check_citations(record: Record) -> Int {
  past = record.past()
  var checked = record.rework_answers(past, answer => {
    answer.verdict is :known(_) and not answer.ordered_by.is_empty()
  })

  for tie in past.ties.filter(
    each => each.order is :settled(_) and not each.ordered_by.is_empty()
  ) {
    cited = fragments.Answer {
      verdict: :unknown(:out_of_reach),
      evidence: tie.entries,
      ordered_by: tie.ordered_by,
    }

    again = record.cited_by(past, record.index_of(tie.field), cited).past()
    expect again.ties.any(each => each.field == tie.field and each.order == tie.order)
    checked += 1
  }

  checked
}

test "findings that rest on lending follow from what they cite, however a record is damaged" {
  set_time_limit(120s)
  expect damaged_records(25, 5500).sum(record => check_citations(record)) > 4000

  // Few of those cite across a tie that's ruled out, so this varies one that does.
  var rng = random.new(1), checked = 0
  for _ in 0..500 {
    var record = opposed_between_loans()
    for _ in 0..=rng.below(3) {
      edit entries = record.worlds[rng.below(3)].fragments
      (one, other) = (rng.below(3), rng.below(3))
      edit entry = entries[rng.below(entries.size)]
      if entry.fact is not :held(_) {
        entry.fact = [changed(one, other), set(one), :added(one - 1)][rng.below(3)]
      }
    }

    checked += check_citations(record)
  }

  expect checked > 500
}

test "a cited tie that's too large to search comes with the order that it was lent" {
  // The counts order day 2's balances, and those settle the order that day 3 lends to x.
  var rows = List<Row>(), total = 100
  for number in 1..=40 {
    amount = 7919 * number * number % 10_007 - 5000
    fact: Fact = if number % 4 == 0 { changed(total, total + amount) } else { :added(amount) }
    rows.push(row("{number}", [("balance", fact), ("count", changed(number - 1, number))], day: 2))
    total += amount
  }

  rows.push(row("opening", [("balance", set(100))], day: 1))
  rows.push(row("out", [("balance", changed(total, 0)), ("x", set(1))]))
  rows.push(row("back", [("balance", changed(0, total)), ("x", set(2))]))
  expect check_citations(record_of(["balance", "count", "x"], rows)) > 0
}

test "a last line's answer and place together skip none of a lender's entries" {
  record = record_of(
    ["x", "y"],
    [
      row("a", [("x", :added(1)), ("y", changed(0, 1))], day: 1),
      row("b", [("x", :added(2)), ("y", changed(1, 2))], day: 1),
      row("c", [("y", changed(2, 3))], day: 2),
      row("d", [("x", changed(1, 0)), ("y", changed(3, 4))]),
      row("e", [("x", :added(1)), ("y", changed(4, 5))]),
    ],
  )
  past = record.past()
  line = past.statement(record.fields[0], moment(1), moment(1))[1]
  expect line.answer.verdict == known(1) and listed(past, line.answer.ordered_by) == ["y: d e"]
  expect listed(past, line.placed_by) == ["x: a b", "y: a b c d e"]
}

test "a cited tie comes with the dispute that keeps it from lending an opposite order" {
  var record = record_of(
    ["x", "z"],
    [
      row("a", [("x", set(3)), ("z", changed(2, 4))], day: 1),
      row("b", [("z", changed(4, 8))], day: 1),
      row("c", [("x", set(5)), ("z", changed(8, 6))], day: 1),
      row("d", [("z", changed(6, 2))], day: 1),
      row("e", [("x", set(11)), ("z", changed(2, 1))], day: 2),
      row("f", [("x", changed(11, 4)), ("z", :added(1))], day: 2),
      row("g", [("x", set(7)), ("z", changed(1, 6))], day: 2),
      row("h", [("x", set(3))], day: 2),
      row("i", [("x", set(5))]),
      row("j", [("x", changed(5, 6))]),
      row("k", [("x", changed(6, 5))]),
    ],
  )
  for value in [2, 7] {
    record.worlds[1].fragments.push(Fragment { id: "{value}", at: moment(0), fact: held(value) })
  }

  expect check_citations(record) > 0
}
