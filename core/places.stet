// Works out where each entry can fall among several orders that fit, and what values it can leave.

import ./effect { Effect, Route }
import ./facts { Fact, Fragment }
import ./partial { EntryKind }
import ./possible { Possible }
import ./precedence { Precedence }
import ./search { Budget, OverBudget }
import ./steps
import ./walk

// Following or listing a value costs this many steps. The default limit then allows about nine
// different amounts, as it does in any other search.
const steps_per_value = 100

// The entry at `position` in a tie. It's fixed if it has the same turn in every order that fits,
// and if it's an amount, `sums` has the values that it can leave.
pub data Placing { position: Int, is_fixed: Bool, sums: Possible }

// Returns a rule's entries in one of the orders that fit. There has to be one.
pub fn find(
  entries: [Fragment],
  rule: Precedence,
  around: Route,
  search_limit: Size,
) -> List<Placing> {
  kinds = kinds_of(entries, rule, around.after, search_limit)
  leading = kinds.filter(kind => kind.needs.is_empty()).map(kind => kind.fact)
  if search.is_hopeless(leading, Budget { steps: search_limit / steps_per_value }) {
    fail OverBudget {}
  }

  var budget = Budget { steps: search_limit }
  effects = kinds.map(kind => steps.tie_effect([kind.fact], 0).0)
  moves = moves_from(around.before, kinds, effects, edit budget)

  // Every order ends in the last state, where no entry is left.
  ending = moves.last_where(move => move.left == 0) else panic("an ambiguous tie has an order")
  var needed = List.filled(ending.to, Possible {})
  needed.push(around.after)
  var sums = List.filled(kinds.size, Possible {}), turns = List.filled(kinds.size, Set<Int>())
  for move in reverse moves {
    fitting = move.values.intersection(needed[move.to])
    if fitting.is_empty() { continue }
    needed[move.from].add_all(effects[move.kind].backward(fitting))
    sums[move.kind].add_all(fitting)
    turns[move.kind].add(move.left)
    budget.spend(steps_per_value * fitting.listed.count())
  }

  var found = List<Placing>(), used = List.filled(kinds.size, 0)
  for index in one_order(around.before, moves, effects, needed) {
    budget.spend(steps_per_value * sums[index].listed.count())
    found.push(Placing {
      position: rule.positions[kinds[index].turns[used[index]]],
      is_fixed: turns[index].size == 1,
      sums: sums[index],
    })

    used[index] += 1
  }

  found
}

// Entries that nothing orders are grouped without comparing every pair.
fn kinds_of(
  entries: [Fragment],
  rule: Precedence,
  after: Possible,
  search_limit: Size,
) -> List<EntryKind> {
  if rule.latest_before().any(turn => turn >= 0) {
    return partial.kinds_of(entries, rule, search_limit)
  }

  // New values alone connect in any order, so all that matters is which of them can come last.
  are_all_sets = rule.positions.all(position => entries[position].fact is :set(_))
  var alike = Map<Fact, List<Int>>(), stand_ins = Map<Bool, Fact>()
  for turn in rule.by_facts(entries) {
    var fact = copy entries[rule.positions[turn]].fact
    if are_all_sets and fact is :set(value) {
      fact = stand_ins.get_or_insert(after.has(value), fact)
    }

    alike.get_or_insert(fact, []).push(turn)
  }

  alike.map((fact, turns) => EntryKind { fact, turns, needs: [] })
}

// Orders that have used the same entries are in one state. Using an entry of this kind leads from
// one state to another, with one of these values, and `left` entries to go.
data Move { from: Int, to: Int, kind: Int, values: Possible, left: Int }

// Every move into a state is listed before any move out of it.
fn moves_from(
  before: Possible,
  kinds: [EntryKind],
  effects: [Effect],
  edit budget: Budget,
) -> List<Move> {
  // Kinds are tried by their facts, so that the ids only choose between kinds with equal facts.
  by_fact =
    List.filled_by(kinds.size, index => index).sorted_by(index => walk.sort_key(kinds[index].fact))
  var states = Set.of([kinds.map(kind => Int(kind.turns.size))]), reached: List<Possible> = [before]
  var moves = List<Move>(), from = 0
  while from < states.size {
    for kind in by_fact {
      left = partial.after_using(kind, kinds, states.key_at(from)) else continue
      values = effects[kind].forward(reached[from])
      budget.spend(kinds.size)
      if values.is_empty() { continue }
      budget.spend(steps_per_value * max(1, values.listed.count()))
      to = states.position(left) else states.size
      reached.grow_to(to + 1, Possible {})
      reached[to].add_all(values)
      moves.push(Move { from, to, kind, values, left: left.sum() })
      states.put(left)
    }

    from += 1
  }

  moves
}

// Returns the kinds of one order that fits. `needed` has each state's values that lead to the end.
fn one_order(before: Possible, moves: [Move], effects: [Effect], needed: [Possible]) -> List<Int> {
  var order = List<Int>(), state = 0, values = copy before
  for move in moves {
    if move.from != state { continue }
    next = effects[move.kind].forward(values).intersection(needed[move.to])
    if next.is_empty() { continue }
    order.push(move.kind)
    state = move.to
    values = next
  }

  order
}
