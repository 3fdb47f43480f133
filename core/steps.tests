fn steps_at_once(facts: [Fact], search_limit: Size = 1000) -> List<Step> {
  var fragments = facts.map(fact => Fragment { id: "{fact}", at: Moment.epoch(), fact })
  sort(edit fragments)
  lay_out(fragments, search_limit)
}

test "a held value comes after the entries with its timestamp" {
  steps = steps_at_once([:held(:number(3)), :added(1), :added(2)])
  expect steps.map(step => step.kind) == [:lull, :entries, :lull, :held, :lull]
  expect steps[1].effect == :shift(3) and steps[1].end == 2
  expect steps[2].span == Span { first: 0, last: 0 } and steps[4].span.first == 1
}

test "backups of the same moment are disputed if they differ" {
  expect steps_at_once([:held(:absent), :held(:absent)])[1].caveat == :clear
  expect steps_at_once([:held(:absent), :held(:number(0))])[1].caveat == :disputed
}

test "a tie that's too large to search still has its total" {
  step = steps_at_once([:added(1), :changed(:number(5), :number(9))], search_limit: 0)[1]
  expect step.caveat == :unsearched and step.effect == :shift(5)
}

test "a lone entry between two numbers fixes both, and not just their difference" {
  effect = steps_at_once([:changed(:number(5), :number(9))], search_limit: 0)[1].effect
  expect effect.forward(Possible.anything()).only() == :number(9)
  expect effect.backward(Possible.anything()).only() == :number(5)
}
