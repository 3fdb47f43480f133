// Why an order is only called settled if no other fits.

part of ties

// Whether these are the entries that an arrangement still has to place, after its first few.
spec fn Arrangement.has_left(self, left: Unplaced, placed: Int) -> Bool {
  @connects(left.facts)
    and 0 <= placed <= @positions.size
    and every index: Int { left.indexes.has(index) == @positions[placed..].has(index) }
}

// Whether it goes on from one of `values`, by way of the entries that are left, to one of `after`.
spec fn Arrangement.goes_on(
  self,
  left: Unplaced,
  placed: Int,
  values: Possible,
  after: Possible,
) -> Bool {
  @has_left(left, placed) and values.has(@values[placed]) and after.has(@last())
}

spec fn Unplaced.is_indexed(self) -> Bool {
  every index, fact in @facts {
    @by_old_value.get(fact.old_value()) is some(indexes) and indexes.has(index)
  }
}

spec fn is_distinct(indexes: [Int]) -> Bool {
  every later in 0..indexes.size {
    every index in 0..later { indexes[index] != indexes[later] }
  }
}

proof fn counted_once(indexes: [Int], index: Int) {
  require is_distinct(indexes)
  claim indexes.count_of(index) == Int(indexes.has(index))

  decreases indexes.size

  if indexes.size > 0 { counted_once(indexes[..indexes.size - 1], index) }
}

// The part of an arrangement in `start..end` is one order of the entries that it places.
proof fn part_is_allowed(
  plan: Arrangement,
  facts: [Fact],
  start: Int,
  end: Int,
  indexes: [Int],
  entries: [Fact],
) {
  require plan.connects(facts), 0 <= start <= end <= plan.positions.size, is_distinct(indexes)
  require every index in indexes { plan.positions[start..end].has(index) }
  require every index in plan.positions[start..end] { indexes.has(index) }
  require entries.size == indexes.size,
    every at, index in indexes { facts.get(index) == entries[at] }
  claim every effect: Effect {
    if effect.allows_all(entries) { effect.allows(plan.values[start], plan.values[end]) }
  }

  spec positions = plan.positions[start..end]
  spec order = Replay {
    entries: positions.map(index => fact_at(facts, index)),
    values: plan.values[start..end + 1],
  }

  prove every index in positions + indexes {
    positions.count_of(index) == indexes.count_of(index)
  } by {
    counted_once(positions, index)
  }

  permutation_map(positions, indexes, index => fact_at(facts, index))
  prove entries == indexes.map(index => fact_at(facts, index))
  prove order.connects()
}

spec fn fact_at(facts: [Fact], index: Int) -> Fact { facts.get(index) else :held(:absent) }
