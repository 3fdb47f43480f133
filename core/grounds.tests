fn trail(name: Str) -> Trail {
  fragments = List.filled_by(20, index => Fragment {
    id: "{index}",
    at: Moment.from_seconds(index),
    fact: :added(1),
  })

  Trail(Field { record: "", name }, fragments)
}

fn shown(excerpts: [Excerpt]) -> List<Text> {
  excerpts.map(
    each => "{each.field().name}: " + each.fragments().map(fragment => fragment.id).join(" ")
  )
}

test "some fragments owe what their own ties borrowed, and nothing else" {
  size = each(1..=7)
  trails = Frozen.of(List.filled_by(size + 1, index => trail("{index}")))
  var debts = Debts(trails, size, List.filled_by(size, tie => Size(2 * tie)))
  for tie in 0..size { debts.add(2 * tie, Grounds.of(tie, 3, 4)) }
  for start in 0..=size {
    for end in start..=size {
      expect shown(ordered_by(Frozen.of(debts), 2 * start, 2 * end))
        == List.filled_by(end - start, index => "{start + index}: 3")
    }
  }
}

test "what's cited of a field skips nothing, and repeats nothing" {
  var debts = Debts(Frozen.of([trail("own"), trail("other")]), 0, [4])
  for (index, start) in [(1, 5), (0, 1), (1, 2), (0, 7)] {
    debts.add(4, Grounds.of(index, start, start + 1))
  }

  expect shown(ordered_by(Frozen.of(debts), 4, 6)) == ["own: 1 2 3", "own: 6 7", "other: 2 3 4 5"]
}
