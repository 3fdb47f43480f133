import ../bench/shorthand { at }
import ./answers { Conflict }
import ./coverage { Layer }
import ./facts { Fact }

fn complete_between(first: Int, last: Int, facts: [(Int, Fact)]) -> Timeline {
  layer = Layer.of([Span { first: at(first).micros(), last: at(last).micros() }])
  fragments = facts.map(((second, fact)) => Fragment { id: "{second}", at: at(second), fact })
  coverage = Coverage { layers: [Frozen.of(layer)] }
  Timeline.of(Field { record: "a", name: "b" }, fragments, coverage, 1000).0
}

test "a value reaches to the very ends of the complete stretch, and no further" {
  timeline = complete_between(10, 30, [(20, :held(:absent))])
  for moment in [at(10) - 1us, at(30)] {
    expect timeline.value_at(moment).verdict == :known(:absent)
  }

  for moment in [at(10) - 2us, at(30) + 1us] {
    expect timeline.value_at(moment).verdict == :unknown(:out_of_reach)
  }
}

test "a contradiction gives what each direction comes to" {
  timeline =
    complete_between(0, 99, [(10, :held(:number(100))), (20, :added(5)), (30, :held(:number(120)))])
  expect timeline.value_at(at(19)).verdict
    == :contradicted(Conflict { forward: [:number(100)], backward: [:number(115)] })
  expect timeline.value_at(at(20)).verdict
    == :contradicted(Conflict { forward: [:number(105)], backward: [:number(120)] })
  expect timeline.value_at(at(20)).evidence.size == 3
  expect timeline.value_at(at(10)).verdict == :known(:number(100))
  expect timeline.value_at(at(30)).verdict == :known(:number(120))
}
