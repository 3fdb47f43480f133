// Says whether the values settle the order of entries that share a timestamp.

import ./facts { Fact, Field, Fragment, Value }
import ./possible { Possible }
import ./search { Budget }
import ./steps

// - `settled`: only this order fits the evidence. It has the entries' ids, from first to last.
// - `settled_if_complete`: only this order connects, but the timestamp isn't declared complete, so
//   a missing change could allow another.
// - `ambiguous`: several orders fit, though they may all end at the same value.
// - `none_fits`: every order needs a change that's missing.
// - `search_limit_reached`: there were too many orders to tell.
pub type Order =
  | settled(List<Text>)
  | settled_if_complete(List<Text>)
  | ambiguous
  | none_fits
  | search_limit_reached

// Two or more entries for one field with the same timestamp. They're listed by id.
pub data Tie { field: Field, at: Moment, entries: List<Fragment>, order: Order }

pub Tie is Shown {
  fn text(self) -> Text {
    ids = @entries.map(entry => entry.id).join(", ")
    finding = match @order {
      :settled(order) => order.join(", then ")
      :settled_if_complete(order) => order.join(", then ") + ", if nothing is missing"
      :ambiguous => "{ids} fit in more than one order"
      :none_fits => "{ids} fit in no order"
      :search_limit_reached => "ordering {ids} needs a higher search_limit"
    }

    "{@field} at {@at}: {finding}"
  }
}

// Looks for the orders that lead from one of the values before to one of the values after.
pub fn order_of(
  entries: [Fragment],
  before: Possible,
  after: Possible,
  search_limit: Size,
) -> Order {
  var budget = Budget { steps: search_limit }
  settle(entries, before, after, edit budget) catch search.OverBudget {} { :search_limit_reached }
}

// The same, where changes may be missing on either side of the entries, or between them.
pub fn order_if_complete(entries: [Fragment], search_limit: Size) -> Order {
  order = order_of(entries, Possible.anything(), Possible.anything(), search_limit)
  if order is :settled(ids) { :settled_if_complete(ids) } else { order }
}

// The order is settled if, at each turn, just one entry can come next.
fn settle(entries: [Fragment], before: Possible, after: Possible, edit budget: Budget) -> Order {
  var left = Unplaced.of(entries.map(entry => entry.fact))
  var values = before.intersection(steps.exact_effect(left.facts, edit budget).backward(after))
  if values.is_empty() { return :none_fits }

  // Amounts fit in every order if they fit in one, however many there are.
  if left.facts.all(fact => fact is :added(_)) { return :ambiguous }

  var order = List<Text>()
  for _ in entries {
    next = left.only_next(values, after, edit budget) else return :ambiguous
    values = steps.exact_effect([left.facts[next]], edit budget).forward(values)
    left.indexes.swap_remove(next)
    order.push(entries[next].id)
  }

  :settled(order)
}

// `indexes` has the facts that are still to be placed. The others stay in `by_old_value`, which
// lets a long chain be followed in linear time.
type Unplaced { facts: List<Fact>, indexes: Set<Int>, by_old_value: Map<Value?, List<Int>> }

fn Unplaced.of(take facts: List<Fact>) -> Unplaced {
  var indexes = Set<Int>(), by_old_value = Map<Value?, List<Int>>()
  for index, fact in facts {
    indexes.add(index)
    by_old_value.get_or_insert(fact.old_value(), []).push(index)
  }

  Unplaced { facts, indexes, by_old_value }
}

// Returns the entry that comes next, or none if several can. Some order is known to fit.
fn Unplaced.only_next(self, values: Possible, after: Possible, edit budget: Budget) -> Int? {
  candidates = @candidates(values)
  if candidates is [only] { return only }

  var found: Int? = none
  for index in candidates {
    if not @can_lead(index, values, after, edit budget) { continue }
    if found is not none { return none }
    found = index
  }

  found else panic("an order that fits has a next entry")
}

fn Unplaced.candidates(self, values: Possible) -> List<Int> {
  if not values.is_finite() { return @indexes.keys() }

  var found = List<Int>()
  for old_value in values.listed.map(value => some(value)) + [none] {
    if @by_old_value.get(old_value) is some(indexes) { found.extend(indexes) }
  }

  found.filter(index => @indexes.has(index))
}

fn Unplaced.can_lead(
  self,
  first: Int,
  values: Possible,
  after: Possible,
  edit budget: Budget,
) -> Bool {
  budget.spend(@indexes.size)
  rest = @indexes.keys().filter(index => index != first).map(index => @facts[index])
  next_values = steps.exact_effect([@facts[first]], edit budget).forward(values)
  steps.exact_effect(rest, edit budget).forward(next_values).overlaps(after)
}
