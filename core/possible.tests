// With so few values, generated sets often overlap.
const samples: List<Value> = [:absent, :number(0), :number(1), :text("a")]

data Sample { picks: List<u8>, shift: Bool?, unlisted: Unlisted }

fn Sample.possible(self) -> Possible {
  picked = @picks.first_items(3).map(pick => samples[Int(pick) % samples.size])
  var listed = Listed.stated(Set.of(picked))
  if @shift is some(is_up) {
    listed = listed.plus(if is_up { 1 } else { -1 })
  }

  Possible { listed, unlisted: @unlisted }
}

test "sets combine as their members do" (first: Sample, second: Sample) {
  a = first.possible()
  b = second.possible()
  var union = copy a
  union.add_all(b)
  values = samples + [:number(-1), :number(2), :number(9), :text("z")]
  for value in values {
    expect a.intersection(b).has(value) == (a.has(value) and b.has(value))
    expect union.has(value) == (a.has(value) or b.has(value))
  }

  expect a.overlaps(b) == not a.intersection(b).is_empty()
  expect a.has_all(b) == values.all(value => a.has(value) or not b.has(value))
}

expect Possible.one_of([:absent]).only() == :absent
expect Possible.one_of(samples).only() is none
expect Possible { ..Possible.one_of([:absent]), unlisted: :any_number }.only() is none
expect Possible.one_of(samples.reversed()).sorted() == samples
