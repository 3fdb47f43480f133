fn field(index: Int) -> Field { Field { record: "", name: "{index}" } }

fn excerpt(index: Int, start: Size, end: Size) -> Excerpt {
  Excerpt { field: field(index), start, end }
}

test "some fragments owe what their own ties borrowed, and nothing else" {
  size = each(1..=7)
  fields = Frozen.of(List.filled_by(size + 1, index => field(index)))
  var debts = Debts(fields, size, List.filled_by(size, tie => Size(2 * tie)))
  for tie in 0..size { debts.add(2 * tie, Grounds.of(tie, 3, 4)) }
  for start in 0..=size {
    for end in start..=size {
      expect debts.along_with(2 * start, 2 * end, Grounds(), meets_needs: false)
        == List.filled_by(end - start, index => excerpt(start + index, 3, 4))
    }
  }
}

test "what's cited of a field skips nothing, and repeats nothing" {
  var debts = Debts(Frozen.of([field(0), field(1)]), 0, [4])
  for (index, start) in [(1, 5), (0, 1), (1, 2), (0, 7)] {
    debts.add(4, Grounds.of(index, start, start + 1))
  }

  expect debts.along_with(4, 6, Grounds(), meets_needs: false)
    == [excerpt(0, 1, 4), excerpt(0, 6, 8), excerpt(1, 2, 6)]
}
