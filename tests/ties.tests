import fragments { Fact, Order, Past }
import ../bench/shorthand { at, changed, held, set }
import ./helpers { known, past_of, stock, verdict }

fn orders(past: Past) -> List<Order> { past.ties.map(tie => tie.order) }

test "matching values put a tie in order" {
  facts: List<(Int, Fact)> = [(5, changed(3, 4)), (5, changed(1, 2)), (5, changed(2, 3))]
  past = past_of(facts)
  expect orders(past) == [:settled(["1", "2", "0"])]
  expect past.ties[0].field == stock and past.ties[0].at == at(5)
  expect verdict(past, 4) == known(1) and verdict(past, 5) == known(4)

  undeclared = past_of(facts, [])
  expect orders(undeclared) == [:settled_if_complete(["1", "2", "0"])]
  expect verdict(undeclared, 5) == :unknown(:out_of_reach)
}

test "a round trip is ordered only by a value that reaches it" {
  round_trip: List<(Int, Fact)> = [(5, changed(1, 2)), (5, changed(2, 1))]
  expect orders(past_of(round_trip)) == [:ambiguous]
  expect orders(past_of(round_trip + [(0, held(1))])) == [:settled(["0", "1"])]
  expect orders(past_of(round_trip + [(9, held(2))])) == [:settled(["1", "0"])]
  expect orders(past_of(round_trip + [(9, held(2))], [(0, 8)])) == [:ambiguous]
}

test "a backup in dispute doesn't order a round trip" {
  second = each(0, 9)
  facts = [(second, held(1)), (second, held(7)), (5, changed(1, 2)), (5, changed(2, 1))]
  expect orders(past_of(facts)) == [:ambiguous]
}

test "amounts have no order, though their sum is known" {
  past = past_of([(0, held(1)), (5, :added(2)), (5, :added(3))])
  expect orders(past) == [:ambiguous] and verdict(past, 5) == known(6)
}

test "all three kinds of entry are ordered together" {
  facts: List<(Int, Fact)> = [(0, :held(:absent)), (5, changed(7, 0)), (5, :added(2)), (5, set(5))]
  expect orders(past_of(facts)) == [:settled(["3", "2", "1"])]
  expect orders(past_of(facts, search_limit: 3)) == [:search_limit_reached]
}

test "no order is given where none fits" {
  expect orders(past_of([(5, changed(1, 2)), (5, changed(3, 4))], [])) == [:none_fits]
  expect orders(past_of([(0, held(2)), (5, changed(1, 2)), (5, changed(2, 3))])) == [:none_fits]
}

test "ids make no difference to whether a tie's order is within the limit" {
  facts = [(5, set(1)), (5, set(2)), (5, set(3)), (9, held(3))]
  limit = each(0..12)
  expect orders(past_of(facts, search_limit: limit))
    == orders(past_of(facts.reversed(), search_limit: limit))
}

test "a long chain needs no search" {
  past = past_of(List.filled_by(3000, index => (5, changed(index, index + 1))), search_limit: 0)
  expect orders(past) == [:settled(List.filled_by(3000, index => "{index}"))]
}

expect past_of([(5, set(1)), (5, held(1)), (5, held(1)), (6, set(2))]).ties.is_empty()
