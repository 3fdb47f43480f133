// Why the search leaves out no order that connects.

part of search

// Whether this is where an order has come to, after some of its entries.
spec fn State.tracks(self, kinds: [Fact], order: Replay, placed: Int) -> Bool {
  0 <= placed <= order.entries.size
    and order.connects()
    and @progress.describes(order.first(), order.values[placed])
    and @left.size == kinds.size
    and every index in 0..kinds.size {
      @left[index] == order.entries[placed..].count_of(kinds[index])
    }
}

spec fn Progress.describes(self, first: Value, current: Value) -> Bool {
  match self {
    :not_begun => current == first
    :only_added(sum) => effect.is_shifted(first, sum, current)
    :reached(:anything, value) => current == value
    :reached(:any_number, value) => current == value and first is :number(_)
    :reached(:exactly(start), value) => current == value and first == start
  }
}

spec fn is_tracked(states: Set<State>, kinds: [Fact], order: Replay, placed: Int) -> Bool {
  any state in states { state.tracks(kinds, order, placed) }
}

spec fn is_distinct(kinds: [Fact]) -> Bool {
  every later in 0..kinds.size {
    every index in 0..later { kinds[index] != kinds[later] }
  }
}

spec fn distance(entry: Fact) -> Int { max(steps.movement(entry), -steps.movement(entry)) }

spec fn number_in(value: Value) -> Int {
  if value is :number(number) { number } else { 0 }
}

spec fn is_counter(entries: [Fact]) -> Bool {
  every entry in entries { entry is :added(_) | :changed(:number(_), :number(_)) }
}

spec fn is_stated(number: Int, entries: [Fact]) -> Bool {
  any entry in entries {
    entry is :changed(:number(before), :number(after)) and (before == number or after == number)
  }
}

// No two values that a counter passes are further apart than it has moved in all.
proof fn stays_near(order: Replay, placed: Int) {
  require order.connects(), is_counter(order.entries), 0 <= placed <= order.entries.size
  claim every one in 0..=placed {
    every other in 0..=placed {
      number_in(order.values[one]) - number_in(order.values[other])
        <= order.entries[..placed].sum(distance)
    }
  }

  decreases placed

  if placed > 0 { stays_near(order, placed - 1) }
}

proof fn stated_values_are_near(order: Replay, entries: [Fact], one: Int, other: Int) {
  require order.is_of(entries),
    is_counter(entries),
    is_stated(one, entries),
    is_stated(other, entries)
  claim one - other <= entries.sum(distance)

  stays_near(order, order.entries.size)
}
