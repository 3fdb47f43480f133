import ./by_hand
import ./facts { Value }

fn tie_of(facts: [Fact]) -> List<Fragment> {
  List.filled_by(facts.size, index => Fragment {
    id: "{index}",
    at: Moment.epoch(),
    fact: facts[index],
  })
}

fn placings(facts: [Fact], before: Value, after: Possible) -> List<Placing> {
  entries = tie_of(facts)
  around = Route { before: Possible.one_of([before]), after }
  find(entries, Precedence.of(entries, []), around, 1_000_000)
}

fn value_after(position: Int, order: [Int], facts: [Fact], start: Value) -> Value {
  var value = copy start
  for next in order {
    value = by_hand.apply(facts[next], value) else panic("the order connects")
    if next == position { break }
  }

  value
}

test "places and sums are exactly those of trying every order" {
  stated: List<Value> = [:number(0), :number(1)]
  choices = by_hand.entries_between(stated) + [:added(1), :added(-1), :added(2)]
  start = stated[0]
  after = each(Possible.anything(), Possible.one_of([stated[1]]))
  for facts in by_hand.selections(choices, each(2..=4)) {
    orders =
      by_hand.replays(facts, start).filter(each => after.has(each.end)).map(each => each.order)
    if orders.is_empty() { continue }
    found = placings(facts, start, after)
    expect orders.has(found.map(each => each.position))
    for turn, placing in found {
      expect placing.is_fixed == orders.all(order => order[turn] == placing.position)
      if facts[placing.position] is not :added(_) { continue }
      expect Set.of(placing.sums.sorted())
        == Set.of(orders.map(order => value_after(placing.position, order, facts, start)))
    }
  }
}

test "a million steps place nine different amounts, and not ten" {
  amounts = List.filled_by(10, index => Fact.added(1 << index))
  expect placings(amounts[..9], :number(0), Possible.anything())
    .all(each => each.sums.sorted().size == 256)
  expect placings(amounts, :number(0), Possible.anything()) fails OverBudget {}
}

test "the last of many new values is found without trying their orders" {
  sets = List.filled_by(1000, index => Fact.set(:number(index)))
  found = placings(sets, :absent, Possible.one_of([:number(7)]))
  expect found[999].position == 7 and found.find_where(each => each.is_fixed) == 999
}
