// What a finding cites is enough to work it out again, even in a damaged record.

import fragments { Fact, Field, Fragment }
import ./accounts { Row, listed, row }
import ./helpers { changed, held, known, set }
import ./records { Record }
import ./worlds { World, moment }

// A tick stands for a day, and days 1 to 3 are declared complete.
fn record_of(names: [Str], rows: [Row]) -> Record {
  worlds = names.map(name => World {
    fragments: rows.filter_map(each => {
      entry = try each.entries.first_where(((owner, _)) => owner == name)
      Fragment { id: each.id, at: moment(each.day), fact: entry.1, source: :row }
    }),
    is_complete: [false, true, true, true],
  })

  Record { fields: names.map(name => Field { record: "r", name }), worlds, values: [], lost: [] }
}

test "a known value is still known from what it cites, though that has a tie that's ruled out" {
  var record = record_of(
    ["x", "z", "w"],
    [
      row("a", [("x", changed(1, 0)), ("w", changed(9, 0))], day: 1),
      row("b", [("x", set(1)), ("z", :added(-1))], day: 1),
      row("c", [("z", changed(2, 0)), ("w", changed(0, 0))], day: 1),
      row("d", [("x", set(0)), ("z", changed(1, 1))], day: 2),
      row("e", [("x", changed(0, 2)), ("z", changed(2, 1)), ("w", changed(0, 1))], day: 2),
      row("f", [("x", set(9)), ("z", changed(-1, 2)), ("w", changed(1, 1))], day: 2),
      row("g", [("x", set(1))], day: 2),
      row("h", [("x", changed(1, 1)), ("z", changed(1, 9))], day: 3),
      row("i", [("x", :added(-1)), ("z", changed(9, 0))], day: 3),
    ],
  )
  record.worlds[1].fragments.push(Fragment { id: "backup", at: moment(1), fact: held(-1) })
  (past, x) = (record.past(), record.fields[0])
  answer = past.value_at(x, moment(2))
  expect answer.verdict == known(1)
  expect record.cited_by(past, 0, answer).past().value_at(x, moment(2)).verdict == known(1)
}

test "a gap's amount cites the order that identical entries were lent" {
  past = record_of(
    ["f", "g"],
    [
      row("a", [("f", changed(100, 110)), ("g", changed(0, 1))]),
      row("b", [("f", changed(100, 110)), ("g", changed(1, 2))]),
    ],
  ).past()
  expect past.gaps.map(gap => gap.missing) == [:amount(-10)]
  expect listed(past, past.gaps[0].ordered_by) == ["g: a b"]
}
