// Works out what a stage of a tie can do, when only some of its orders remain.

import ./effect { Route }
import ./facts { Fact, Fragment }
import ./precedence { Precedence }
import ./search { Budget, OverBudget, State }

// What some orders have in common. If there's only one of them, `order` has its turns. No order is
// in two outcomes.
pub data Outcome { route: Route, order: List<Int>? }

// Entries that could be swapped in any order. `needs` has the kinds that come first, latest first.
pub data EntryKind { fact: Fact, turns: List<Int>, needs: List<Int> }

// This compares every pair of entries, so it fails for more pairs than the limit.
pub fn kinds_of(entries: [Fragment], rule: Precedence, search_limit: Size) -> List<EntryKind> {
  if i128(rule.size()) * rule.size() > search_limit { fail OverBudget {} }
  precedes = List.filled_by(rule.size(), first => {
    rule.highest_before(turn => Int(turn == first)).map(mark => mark == 1)
  })

  var alike = Map<(Fact, List<Bool>, List<Bool>), List<Int>>()
  for turn, position in rule.positions {
    follows = precedes.map(later => later[turn])
    alike.get_or_insert((entries[position].fact, follows, copy precedes[turn]), []).push(turn)
  }

  var kinds = List<EntryKind>()
  for (fact, follows, _), turns in alike {
    var needs = List<Int>()
    for index, earlier in reverse kinds {
      if follows[earlier.turns[0]] { needs.push(index) }
    }

    kinds.push(EntryKind { fact, turns, needs })
  }

  kinds
}

// `left` counts each kind's unused entries. This uses one, or returns none if it can't come next.
pub fn after_using(index: Int, kinds: [EntryKind], left: [Int]) -> List<Int>? {
  if left[index] == 0 or kinds[index].needs.any(earlier => left[earlier] > 0) { return none }
  var rest = copy left
  rest[index] -= 1
  rest
}

// Tries every order that remains. At least one of the entries has to state a value.
pub fn outcomes(kinds: [EntryKind], edit budget: Budget) -> List<Outcome> {
  leading = kinds.filter(kind => kind.needs.is_empty()).map(kind => kind.fact)
  if search.is_hopeless(leading, budget) { fail OverBudget {} }

  counts = kinds.map(kind => Int(kind.turns.size))
  var states = Map<State, List<Int>?>()
  states[State { left: counts, progress: :not_begun }] = List<Int>()
  for _ in 0..counts.sum() { states = next_states(states, kinds, edit budget) }
  states.map((state, order) => Outcome { route: search.route_of(state.progress), order })
}

// Each state has the order that reaches it, if only one does.
fn next_states(
  states: Map<State, List<Int>?>,
  kinds: [EntryKind],
  edit budget: Budget,
) -> Map<State, List<Int>?> {
  var next = Map<State, List<Int>?>()
  for state, order in states {
    for index, kind in kinds {
      left = after_using(index, kinds, state.left) else continue
      progress = search.advance(state.progress, kind.fact) else continue
      budget.spend(kinds.size)
      successor = State { left, progress }
      is_only_way = kind.turns.size == 1 and not next.has(successor)
      next.put(
        successor,
        if is_only_way and order is some(turns) { turns + kind.turns } else { none },
      )
    }
  }

  next
}

// New values connect in any order, so whichever can come last is an outcome, with no search.
pub fn outcomes_of_sets(entries: [Fragment], rule: Precedence) -> List<Outcome> {
  turns = List.filled_by(rule.size(), turn => turn)
  (before, after) = (rule.latest_before(), rule.earliest_after())
  endings = turns.filter(turn => after[turn] == rule.size())
  endings.map(last => {
    route = Route.around([entries[rule.positions[last]].fact])

    // Any two other endings could be swapped.
    if endings.size > 2 { return Outcome { route, order: none } }
    rest = turns.filter(turn => turn != last)
    is_chain = every index in 1..rest.size { before[rest[index]] == rest[index - 1] }
    Outcome { route, order: if is_chain { rest + [last] } else { none } }
  })
}

// Looks for a remaining order that has these facts in turn, apart from swapping amounts that come
// together. It may miss one where equal amounts aren't alike.
pub fn has_order_like(facts: [Fact], kinds: [EntryKind], edit budget: Budget) -> Bool {
  // Every way to choose among equal facts is followed, since picking one would depend on the ids.
  var ways = Set.of([kinds.map(kind => Int(kind.turns.size))]), pending = copy facts
  while not pending.is_empty() {
    amounts = pending.find_where(fact => fact is not :added(_)) else pending.size
    var next = Set<List<Int>>(), tried = 0
    while next.is_empty() {
      if tried == max(amounts, 1) { return false }
      next = ways_after(pending[tried], kinds, ways, edit budget)
      tried += 1
    }

    _ = pending.remove(tried - 1)
    ways = next
  }

  true
}

fn ways_after(
  fact: Fact,
  kinds: [EntryKind],
  ways: Set<List<Int>>,
  edit budget: Budget,
) -> Set<List<Int>> {
  var next = Set<List<Int>>()
  for index, kind in kinds {
    if kind.fact != fact { continue }
    for left in ways {
      budget.spend(kinds.size)
      if after_using(index, kinds, left) is some(rest) { next.put(rest) }
    }
  }

  next
}
