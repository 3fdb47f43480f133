// Works out what every order of a tie can do, when it mixes amounts with other entries.
//
// That includes the subset sum problem, so no method is always fast, and the search has a budget.

part proofs/search

import ./effect { Route }
import ./facts { Fact, Value }
import ./possible { Possible }
import ./replay { Replay }
import ./steps

pub data Budget { steps: Size }
pub data OverBudget {}

pub fn Budget.spend(edit self, steps: Size) {
  if steps > @steps { fail OverBudget {} }
  @steps -= steps
}

// What an order needs of the value before the tie.
pub type Start = anything | any_number | exactly(Value)

// An order's values are open until it comes to an entry that states one.
pub type Progress = not_begun | only_added(i128) | reached(Start, Value)

// Orders that have used the same entries and come to the same value are followed as one.
// `left` counts the unused entries of each kind.
pub data State { left: List<Int>, progress: Progress }

pub fn routes(entries: [Fact], edit budget: Budget) -> List<Route> {
  // No order that connects is left out.
  claim if succeeds {
    every order: Replay {
      if order.is_of(entries) { effect.is_routed(order.first(), result, order.last()) }
    }
  }

  if is_too_far_apart(entries) { return [] }
  var copies = Map<Fact, Int>()
  for index, entry in entries {
    invariant every kind: Fact { (copies.get(kind) else 0) == entries[..index].count_of(kind) }

    copies.increment(entry)
  }

  kinds = copies.keys()
  if is_hopeless(kinds, budget) { fail OverBudget {} }

  var states = Set.of([State { left: copies.values(), progress: :not_begun }])
  for placed, _ in entries {
    invariant every order: Replay {
      if order.is_of(entries) { is_tracked(states, kinds, order, placed) }
    }

    states = next_states(states, kinds, edit budget)
  }

  states.map(state => route_of(state.progress))
}

// Whether a counter's entries state two values that are further apart than all of them can move it.
// No order fits then, however large the tie is.
fn is_too_far_apart(entries: [Fact]) -> Bool {
  claim if result {
    every order: Replay { not order.is_of(entries) }
  }

  var travel: i128 = 0, stated = List<i128>()
  for index, entry in entries {
    invariant is_counter(entries[..index]) and travel == entries[..index].sum(distance)
    invariant every number in stated { is_stated(number, entries) }

    amount = entry.amount() else return false
    travel += max(amount, -amount)
    if entry is :changed(:number(before), :number(after)) { stated.extend([before, after]) }
  }

  highest = stated.max() else return false
  lowest = stated.min() else return false
  prove every order: Replay {
    if order.is_of(entries) { highest - lowest <= travel }
  } by {
    stated_values_are_near(order, entries, highest, lowest)
  }

  highest - lowest > travel
}

// Any subset of the amounts can come first, which is often enough to use up the budget.
pub fn is_hopeless(kinds: [Fact], budget: Budget) -> Bool {
  subsets = 2.checked_pow(kinds.count(kind => kind is :added(_))) else return true
  i128(subsets - 1) * kinds.size > budget.steps
}

fn next_states(states: Set<State>, kinds: [Fact], edit budget: Budget) -> Set<State> {
  proved require is_distinct(kinds)
  claim if succeeds {
    every order: Replay {
      every placed, entry in order.entries {
        if kinds.has(entry) and is_tracked(states, kinds, order, placed) {
          is_tracked(result, kinds, order, placed + 1)
        }
      }
    }
  }

  var next = Set<State>()
  for state in states {
    invariant every order: Replay {
      every placed, entry in order.entries {
        every done in states {
          if not _rest.has(done) and kinds.has(entry) and done.tracks(kinds, order, placed) {
            is_tracked(next, kinds, order, placed + 1)
          }
        }
      }
    }

    spec earlier = next
    for index, kind in kinds {
      invariant every each in earlier { next.has(each) }
      invariant every order: Replay {
        every placed, entry in order.entries {
          if kinds[..index].has(entry) and state.tracks(kinds, order, placed) {
            is_tracked(next, kinds, order, placed + 1)
          }
        }
      }

      if state.left[index] == 0 { continue }
      progress = advance(state.progress, kind) else continue
      budget.spend(kinds.size)
      var left = copy state.left
      left[index] -= 1
      successor = State { left, progress }
      prove every order: Replay {
        every placed, entry in order.entries {
          if kind == entry and state.tracks(kinds, order, placed) {
            successor.tracks(kinds, order, placed + 1)
          }
        }
      }

      next.put(successor)
    }
  }

  next
}

// Returns none if the entry can't come next. A long search takes a third more work unless it's
// inlined.
pub inline fn advance(progress: Progress, entry: Fact) -> Progress? {
  claim every first: Value {
    every current: Value {
      every after: Value {
        if progress.describes(first, current) and replay.follows(entry, current, after) {
          result is some(next) and next.describes(first, after)
        }
      }
    }
  }

  match (progress, entry) {
    (:not_begun, :added(amount)) => :only_added(amount)
    (:not_begun, :set(after)) => :reached(:anything, after)
    (:not_begun, :changed(before, after)) => :reached(:exactly(before), after)
    (:only_added(sum), :added(amount)) => :only_added(sum + amount)
    (:only_added(_), :set(after)) => :reached(:any_number, after)
    (:only_added(sum), :changed(:number(before), after)) =>
      :reached(:exactly(:number(before - sum)), after)
    (:reached(start, :number(number)), :added(amount)) => :reached(start, :number(number + amount))
    (:reached(start, _), :set(after)) => :reached(start, after)
    (:reached(start, value), :changed(before, after)) if value == before => :reached(start, after)
    else => none
  }
}

pub fn route_of(progress: Progress) -> Route {
  claim every first: Value {
    every last: Value {
      if progress.describes(first, last) { result.before.has(first) and result.after.has(last) }
    }
  }

  :reached(start, end) = progress else panic("a tie that's searched states a value")
  before = match start {
    :anything => Possible.anything()
    :any_number => Possible { unlisted: :any_number }
    :exactly(value) => Possible.one_of([value])
  }

  Route { before, after: Possible.one_of([end]) }
}
