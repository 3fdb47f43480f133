// With so few values, generated sets often overlap.
const samples: List<Value> = [:absent, :number(0), :number(1), :text("a")]

data Sample { picks: List<u8>, unlisted: Unlisted }

fn Sample.possible(self) -> Possible {
  listed = Set.of(@picks.first_items(3).map(pick => samples[Int(pick) % samples.size]))
  Possible { listed, unlisted: @unlisted }
}

test "sets combine as their members do" (first: Sample, second: Sample) {
  a = first.possible()
  b = second.possible()
  var union = copy a
  union.add_all(b)
  for value in samples + [:number(9), :text("z")] {
    expect a.intersection(b).has(value) == (a.has(value) and b.has(value))
    expect union.has(value) == (a.has(value) or b.has(value))
  }

  expect a.overlaps(b) == not a.intersection(b).is_empty()
}

expect Possible.one_of([:absent]).only() == :absent
expect Possible.one_of(samples).only() is none
expect Possible { ..Possible.one_of([:absent]), unlisted: :any_number }.only() is none
expect Possible.one_of(samples.reversed()).sorted() == samples
