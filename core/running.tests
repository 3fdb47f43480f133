import ./facts { Fact, Field }
import ./ties { Order }

fn reaching(number: Int?) -> Carried {
  stated = number else return Carried.silent(0)
  Carried { values: Possible.one_of([:number(stated)]), origin: 0 }
}

// Each fact comes with its number, and its position is its id.
fn run(rows: [(Int, Fact)], order: Order, before: Int?, after: Int?) -> List<Text> {
  at = Moment.epoch()
  entries = List.filled_by(rows.size, index => {
    Fragment { id: "{index}", at, fact: rows[index].1, source: :numbered_row(rows[index].0) }
  })

  tie = Tie { field: Field { record: "a", name: "b" }, at, entries, order }
  narrowed = Frozen.of(Lineup.of(entries, Precedence.of(entries, []), 1000))
  sides = Sides { earlier: reaching(before), later: reaching(after), start: 0, end: rows.size }
  turns(tie, narrowed, sides, 10_000).map(turn => {
    mark = if turn.is_fixed { ":" } else { "?" }
    "{turn.position}{mark} {turn.verdict()}"
  })
}

test "a value runs through numbered amounts from either side" {
  rows: List<(Int, Fact)> = [(2, :added(7)), (1, :added(5))]
  order = Order.settled(["1", "0"])
  expect each(run(rows, order, 100, none), run(rows, order, none, 112))
    == ["1: known to be 105", "0: known to be 112"]
}

test "a value runs through an order that the values settle" {
  rows: List<(Int, Fact)> = [(1, :changed(:number(105), :number(9))), (1, :added(5))]
  expect run(rows, :settled(["1", "0"]), 100, none) == ["1: known to be 105", "0: known to be 9"]
}

test "a value runs over unordered amounts, and gives each its possible sums" {
  rows: List<(Int, Fact)> = [(1, :added(1)), (2, :added(2)), (2, :added(4)), (3, :added(8))]
  expect run(rows, :ambiguous, 100, none).sorted() == [
    "0: known to be 101",
    "1? unknown: 103 or 107, by the order of a tie",
    "2? unknown: 105 or 107, by the order of a tie",
    "3: known to be 115",
  ]
}
