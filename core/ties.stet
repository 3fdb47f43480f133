// Says whether the values settle the order of entries that share a timestamp.

part proofs/ties

import printf { replace_control_chars }
import ./coverage { Coverage }
import ./effect { Effect }
import ./facts { Fact, Field, Fragment, Value }
import ./grounds { Excerpt }
import ./history { History }
import ./possible { Possible }
import ./replay { Replay }
import ./search { Budget }
import ./steps
import ./walk

// - `settled`: only this order fits the evidence. It has the entries' ids, from first to last.
// - `settled_if_complete`: only this order connects, but the timestamp isn't declared complete, so
//   a missing change could allow another.
// - `ambiguous`: several orders fit, though they may all end at the same value.
// - `none_fits`: every order needs a change that's missing.
// - `search_limit_reached`: there were too many orders to tell.
pub type Order =
  | settled(List<Text>)
  | settled_if_complete(List<Text>)
  | ambiguous
  | none_fits
  | search_limit_reached

// Two or more entries for one field with the same timestamp. They're listed by id. If the finding
// rests on an order from another field, `ordered_by` has the rest of its evidence.
pub data Tie {
  field: Field,
  at: Moment,
  entries: List<Fragment>,
  order: Order,
  ordered_by: List<Excerpt> = [],
}

pub Tie is Shown {
  fn text(self) -> Text {
    ids = @entries.map(entry => entry.id).join(", ")
    finding = match @order {
      :settled(order) => order.join(", then ")
      :settled_if_complete(order) => order.join(", then ") + ", if nothing is missing"
      :ambiguous => "{ids} fit in more than one order"
      :none_fits => "{ids} fit in no order"
      :search_limit_reached => "ordering {ids} needs a higher search_limit"
    }

    "{@field} at {@at}: {replace_control_chars(finding)}"
  }
}

// One order of a tie, as positions among its entries, with the value before each and after the
// last. Unlike a `Replay`, it tells identical entries apart.
pub spec data Arrangement { positions: List<Int>, values: List<Value> }

pub spec fn Arrangement.connects(self, facts: [Fact]) -> Bool {
  @positions.size == facts.size
    and @values.size == facts.size + 1
    and is_distinct(@positions)
    and (every index in 0..facts.size { @positions.has(index) })
    and every turn, index in @positions {
      0 <= index < facts.size and replay.follows(facts[index], @values[turn], @values[turn + 1])
    }
}

pub spec fn Arrangement.first(self) -> Value { @values.first() else :absent }

pub spec fn Arrangement.last(self) -> Value { @values.last() else :absent }

// Whether a finding leaves room for an arrangement: it names no other, and doesn't deny them all.
pub spec fn admits(order: Order, plan: Arrangement, entries: [Fragment]) -> Bool {
  match order {
    :settled(ids) | :settled_if_complete(ids) => ids.size == plan.positions.size
      and every turn, index in plan.positions {
        0 <= index < entries.size and ids[turn] == entries[index].id
      }
    :none_fits => false
    :ambiguous | :search_limit_reached => true
  }
}

// Whether a tie's finding leaves room for each order that takes a history over its timestamp.
pub spec fn is_true_of(tie: Tie, past: History) -> Bool {
  every plan: Arrangement {
    if plan.connects(tie.entries.map(entry => entry.fact))
        and plan.first() == past.at(tie.at.micros() - 1)
        and plan.last() == past.at(tie.at.micros()) {
      admits(tie.order, plan, tie.entries)
    }
  }
}

pub spec fn has_all_entries(tie: Tie, fragments: [Fragment]) -> Bool {
  is_permutation(tie.entries, fragments.filter(each => history.is_entry_at(each, tie.at.micros())))
}

pub spec fn is_real(tie: Tie, fragments: [Fragment], coverage: Coverage) -> Bool {
  has_all_entries(tie, fragments)
    and (tie.order is not :settled(_) or coverage.has(tie.at.micros()))
    and every past: History {
      if past.fits(fragments, coverage) { is_true_of(tie, past) }
    }
}

// Whether there's a tie for each timestamp that entries share.
pub spec fn are_all_listed(found: [Tie], field: Field, fragments: [Fragment]) -> Bool {
  every time: Int {
    if history.entries_at(fragments, time).size > 1 {
      any tie in found { tie.field == field and tie.at.micros() == time }
    }
  }
}

// Looks for the orders that lead from one of the values before to one of the values after.
pub fn order_of(
  entries: [Fragment],
  before: Possible,
  after: Possible,
  search_limit: Size,
) -> Order {
  // No order that fits is passed over.
  claim every plan: Arrangement {
    if plan.connects(entries.map(entry => entry.fact))
        and before.has(plan.first())
        and after.has(plan.last()) {
      admits(result, plan, entries)
    }
  }

  claim result is not :settled_if_complete(_)

  var budget = Budget { steps: search_limit }
  settle(entries, before, after, edit budget) catch search.OverBudget {} { :search_limit_reached }
}

// The same, where changes may be missing on either side of the entries, or between them.
pub fn order_if_complete(entries: [Fragment], search_limit: Size) -> Order {
  claim every plan: Arrangement {
    if plan.connects(entries.map(entry => entry.fact)) { admits(result, plan, entries) }
  }

  claim result is not :settled(_)

  order = order_of(entries, Possible.anything(), Possible.anything(), search_limit)
  if order is :settled(ids) { :settled_if_complete(ids) } else { order }
}

// The order is settled if, at each turn, just one entry can come next.
fn settle(entries: [Fragment], before: Possible, after: Possible, edit budget: Budget) -> Order {
  spec facts = entries.map(entry => entry.fact)
  claim if succeeds {
    every plan: Arrangement {
      if plan.connects(facts) and before.has(plan.first()) and after.has(plan.last()) {
        admits(result, plan, entries)
      }
    }
  }

  claim if succeeds { result is not :settled_if_complete(_) }

  var left = Unplaced.of(entries.map(entry => entry.fact))
  whole = steps.exact_effect(left.facts, edit budget)
  prove every plan: Arrangement {
    if plan.connects(facts) { whole.allows(plan.first(), plan.last()) }
  } by {
    spec every_index = range_list(0, facts.size)
    prove is_distinct(every_index)
    prove plan.positions[0..facts.size] == plan.positions
    prove every index in every_index { plan.positions.has(index) }
    prove every index in plan.positions { every_index[index] == index and every_index.has(index) }
    part_is_allowed(plan, facts, 0, facts.size, every_index, facts)
  }

  var values = before.intersection(whole.backward(after))
  if values.is_empty() { return :none_fits }

  // Amounts fit in every order if they fit in one, however many there are.
  if left.facts.all(fact => fact is :added(_)) { return :ambiguous }

  var order = List<Text>()
  for placed, _ in entries {
    invariant left.is_indexed() and left.facts == facts and order.size == placed
    invariant every plan: Arrangement {
      if plan.connects(facts) and before.has(plan.first()) and after.has(plan.last()) {
        plan.goes_on(left, placed, values, after)
          and every turn in 0..placed { order[turn] == entries[plan.positions[turn]].id }
      }
    }

    next = left.only_next(values, after, edit budget) else return :ambiguous
    prove every plan: Arrangement {
      if plan.goes_on(left, placed, values, after) { plan.positions[placed] == next }
    }

    values = left.after_placing(next, values, edit budget)
    left.indexes.swap_remove(next)
    order.push(entries[next].id)
  }

  :settled(order)
}

// `indexes` has the facts that are still to be placed. The others stay in `by_old_value`, which
// lets a long chain be followed in linear time.
type Unplaced { facts: List<Fact>, indexes: Set<Int>, by_old_value: Map<Value?, List<Int>> }

fn Unplaced.of(take facts: List<Fact>) -> Unplaced {
  claim result.facts == old facts and result.is_indexed()
  claim every index: Int {
    result.indexes.has(index) == (0 <= index < result.facts.size)
  }

  var indexes = Set<Int>(), by_old_value = Map<Value?, List<Int>>()
  for index, fact in facts {
    invariant every other: Int { indexes.has(other) == (0 <= other < index) }
    invariant every done in 0..index {
      by_old_value.get(facts[done].old_value()) is some(listed) and listed.has(done)
    }

    indexes.add(index)
    by_old_value.get_or_insert(fact.old_value(), []).push(index)
  }

  Unplaced { facts, indexes, by_old_value }
}

// Returns the entry that comes next, or none if several can. Some order is known to fit.
fn Unplaced.only_next(self, values: Possible, after: Possible, edit budget: Budget) -> Int? {
  proved require @is_indexed()
  claim if succeeds and result is some(next) {
    every plan: Arrangement {
      every placed, index in plan.positions {
        if plan.goes_on(self, placed, values, after) { index == next }
      }
    }
  }

  candidates = @candidates(values).sorted_by(index => walk.sort_key(@facts[index]))
  prove every plan: Arrangement {
    every placed, index in plan.positions {
      if plan.goes_on(self, placed, values, after) { candidates.has(index) }
    }
  }

  if candidates is [only] { return only }

  var found: Int? = none
  for tried, index in candidates {
    invariant every plan: Arrangement {
      every placed, next in plan.positions {
        if plan.goes_on(self, placed, values, after) and candidates[..tried].has(next) {
          found == next
        }
      }
    }

    if not @can_lead(index, values, after, edit budget) { continue }
    if found is not none { return none }
    found = index
  }

  found else panic("an order that fits has a next entry")
}

fn Unplaced.candidates(self, values: Possible) -> List<Int> {
  proved require @is_indexed()
  claim every index, fact in @facts {
    if @indexes.has(index) and (fact.old_value() is not some(value) or values.has(value)) {
      result.has(index)
    }
  }

  if not values.is_finite() { return @indexes.keys() }

  var found = List<Int>()
  old_values = values.listed.values().map(value => some(value)) + [none]
  for done, old_value in old_values {
    invariant every index, fact in @facts {
      if old_values[..done].has(fact.old_value()) { found.has(index) }
    }

    if @by_old_value.get(old_value) is some(indexes) { found.extend(indexes) }
  }

  found.filter(index => @indexes.has(index))
}

fn Unplaced.can_lead(
  self,
  first: Int,
  values: Possible,
  after: Possible,
  edit budget: Budget,
) -> Bool {
  claim if succeeds {
    every plan: Arrangement {
      every placed, index in plan.positions {
        if index == first and plan.goes_on(self, placed, values, after) { result }
      }
    }
  }

  budget.spend(@indexes.size)
  others = @indexes.keys().filter(index => index != first)
  rest = others.map(index => @facts[index])
  next_values = @after_placing(first, values, edit budget)
  remainder = steps.exact_effect(rest, edit budget)
  prove is_distinct(others)
  prove every plan: Arrangement {
    every placed, index in plan.positions {
      if index == first and plan.goes_on(self, placed, values, after) {
        remainder.allows(plan.values[placed + 1], plan.last())
      }
    }
  } by {
    spec later = plan.positions[placed + 1..plan.positions.size]
    prove plan.positions[placed..] == [first] + later and not later.has(first)
    prove every other in others { other != first and @indexes.has(other) and later.has(other) }
    prove every other in later { other != first and @indexes.has(other) and others.has(other) }
    part_is_allowed(plan, @facts, placed + 1, plan.positions.size, others, rest)
  }

  remainder.forward(next_values).overlaps(after)
}

fn Unplaced.after_placing(self, next: Int, values: Possible, edit budget: Budget) -> Possible {
  claim if succeeds {
    every plan: Arrangement {
      every placed, index in plan.positions {
        if index == next and plan.connects(@facts) and values.has(plan.values[placed]) {
          result.has(plan.values[placed + 1])
        }
      }
    }
  }

  alone = steps.exact_effect([@facts[next]], edit budget)

  alone.forward(values)
}
