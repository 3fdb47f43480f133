type Tick = Int where 0 <= it <= 30
type Length = Int where 0 <= it <= 4

test "the holes are exactly the times that no declaration includes" (
  declared: List<List<(Tick, Length)>>,
  first: Tick,
  last: Tick,
) {
  layers = declared.map(layer => layer.map(((at, length)) => Span { first: at, last: at + length }))
  coverage = Coverage { layers: layers.map(spans => Frozen.of(Layer.of(spans))) }
  holes = coverage.holes(Span { first, last })
  for time in -1..40 {
    is_declared = layers.any(spans => spans.any(span => span.first <= time <= span.last))
    is_hole = first <= time <= last and not is_declared
    expect holes.any(hole => hole.first <= time <= hole.last) == is_hole
  }

  for index in 1..holes.size { expect holes[index - 1].last + 1 < holes[index].first }
  expect coverage.covers(Span { first, last }) == holes.is_empty()
  expect coverage.first_hole(Span { first, last }) == holes.first()?.first
  expect coverage.last_hole(Span { first, last }) == holes.last()?.last
}

test "spans from different scopes join up, unless a microsecond is left out" {
  outer = Frozen.of(Layer.of([Span { first: 21, last: 30 }, Span { first: 0, last: 9 }]))
  coverage = Coverage { layers: [outer, Frozen.of(Layer.of([Span { first: 10, last: 19 }]))] }
  expect coverage.covers(Span { first: 0, last: 19 })
  expect coverage.holes(Span { first: 0, last: 30 }) == [Span { first: 20, last: 20 }]
}
