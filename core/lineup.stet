// A tie that numbers or lent orders have put wholly or partly in order.

import ./effect { Effect, Route }
import ./facts { Fact, Fragment, Value }
import ./partial { Outcome }
import ./possible { Possible }
import ./precedence { Precedence }
import ./replay { Replay }
import ./search { Budget, OverBudget }
import ./steps { Caveat }
import ./ties { Order }
import ./walk

// Each stage comes wholly before the next. The effect and the bounds are like a step's, over the
// orders that remain. Unless it's searched, the effect may allow too much.
pub data Lineup { stages: List<Stage>, effect: Effect, bounds: Route, is_searched: Bool }

// A lone entry is given by its position in the tie.
pub type Stage = lone(Int) | several(Box<Cluster>)

pub type Cluster {
  pub readonly rule: Precedence,
  effect: Effect,
  bounds: Route,
  is_searched: Bool,
  orders: Orders,
}

// Which of a cluster's orders remain.
type Orders = all | listed(List<Outcome>) | unlisted

// One field's lineups, by their timestamps.
pub type Lineups = Map<Int, Frozen<Lineup>>

// Adds a lineup for each other tie that has two different numbers. The fragments are in order.
pub fn with_numbered(take lineups: Lineups, fragments: [Fragment], search_limit: Size) -> Lineups {
  if fragments.all(fragment => fragment.source is not :numbered_row(_)) { return lineups }
  for tie in fragments.chunks_by(steps.place) {
    numbered = tie.first_where(entry => entry.source is :numbered_row(_)) else continue
    if lineups.has(numbered.at.micros()) { continue }
    if tie.any(entry => entry.source is :numbered_row(_) and entry.source != numbered.source) {
      lineups[numbered.at.micros()] =
        Frozen.of(Lineup.of(tie, Precedence.of(tie, []), search_limit))
    }
  }

  lineups
}

pub fn Lineup.of(entries: [Fragment], rule: Precedence, search_limit: Size) -> Lineup {
  stages = rule.stages(entries).map(stage => {
    if stage.end - stage.start == 1 { return Stage.lone(rule.positions[stage.start]) }
    Stage.several(Box.of(Cluster.of(entries, rule.within(stage), search_limit)))
  })

  (effect, is_searched) = effect_of(stages, entries, search_limit)
  bounds = Route {
    before: stages[0].bounds(entries).before,
    after: stages[stages.size - 1].bounds(entries).after,
  }

  found = Lineup { stages, effect, bounds, is_searched }
  if found.effect is :routes([]) { found.ruled_out(entries, search_limit) } else { found }
}

// The same tie, once none of its orders can be right. Each of its ends is worked out from the
// nearest stated value, so that a loss inside the tie doesn't hide another beside it.
pub fn Lineup.ruled_out(take self, entries: [Fragment], search_limit: Size) -> Lineup {
  first = @stages.find_where(stage => stage.states_value(entries)) else @stages.size - 1
  last = @stages.find_last_where(stage => stage.states_value(entries)) else 0
  before = effect_of(@stages[..=first], entries, search_limit).0.backward(Possible.anything())
  after = effect_of(@stages[last..], entries, search_limit).0.forward(Possible.anything())
  if before.overlaps(@bounds.before) { @bounds.before = before.intersection(@bounds.before) }
  if after.overlaps(@bounds.after) { @bounds.after = after.intersection(@bounds.after) }
  Lineup { ..self, effect: :routes([]), is_searched: true }
}

pub fn Lineup.caveat(self) -> Caveat {
  if @is_searched { :clear } else { :unsearched }
}

pub fn Lineup.is_whole(self) -> Bool { @stages.all(stage => stage is :lone(_)) }

// Whether each stage is a lone entry that leads from one of these values to the next.
spec fn is_replayed(values: [Value], stages: [Stage], entries: [Fragment]) -> Bool {
  values.size == stages.size + 1
    and every index, stage in stages { stage.leads(values[index], values[index + 1], entries) }
}

spec fn Stage.leads(self, before: Value, after: Value, entries: [Fragment]) -> Bool {
  self is :lone(position)
    and entries.get(position) is some(entry)
    and replay.follows(entry.fact, before, after)
}

// Returns what the stages do in turn, and whether that's exact.
fn effect_of(stages: [Stage], entries: [Fragment], search_limit: Size) -> (Effect, Bool) {
  // If the entries are wholly in order, nothing that they can do in that order is left out.
  claim every values: List<Value> {
    if is_replayed(values, stages, entries) { result.0.allows(values[0], values[stages.size]) }
  }

  var is_searched = stages.all(stage => stage is not :several(cluster) or cluster.is_searched)

  // Amounts are added up first, so that many routes don't each meet many amounts.
  var whole = Effect.unchanged, amounts = Effect.unchanged
  for index, stage in stages {
    invariant every values: List<Value> {
      if is_replayed(values, stages, entries) {
        any middle: Value {
          whole.allows(values[0], middle) and amounts.allows(middle, values[index])
        }
      }
    }

    var next = stage.effect(entries)
    if next is :shift(_) {
      amounts = amounts.then(next)
      continue
    }

    if stage is :several(_) and is_too_costly(whole, next, search_limit) {
      next = steps.rough_effect(stage.entries(entries).map(entry => entry.fact))
      is_searched = false
    }

    whole = whole.then(replace(edit amounts, :unchanged).then(next))
  }

  whole = whole.then(amounts)
  (whole, is_searched or whole is :routes([]))
}

// Where both have several routes, each is compared with each.
fn is_too_costly(first: Effect, second: Effect, search_limit: Size) -> Bool {
  first is :routes(earlier)
    and second is :routes(later)
    and min(earlier.size, later.size) > 1
    and i128(earlier.size) * later.size > search_limit
}

fn Stage.states_value(self, entries: [Fragment]) -> Bool {
  self is :lone(position) and entries[position].fact is not :added(_)
}

pub fn Stage.entries(self, tie: [Fragment]) -> List<Fragment> {
  match self {
    :lone(position) => [tie[position]]
    :several(cluster) => cluster.rule.positions.map(position => tie[position])
  }
}

pub fn Stage.effect(self, entries: [Fragment]) -> Effect {
  claim every before: Value {
    every after: Value {
      if @leads(before, after, entries) { result.allows(before, after) }
    }
  }

  match self {
    :lone(position) => steps.tie_effect([entries[position].fact], 0).0
    :several(cluster) => cluster.effect
  }
}

pub fn Stage.bounds(self, entries: [Fragment]) -> Route {
  match self {
    :lone(position) => Route.around([entries[position].fact])
    :several(cluster) => cluster.bounds
  }
}

fn Cluster.of(entries: [Fragment], take rule: Precedence, search_limit: Size) -> Cluster {
  facts = rule.positions.map(position => entries[position].fact)
  (before, after) = (rule.latest_before(), rule.earliest_after())
  var openers = List<Fact>(), closers = List<Fact>()
  for turn, fact in facts {
    if before[turn] < 0 { openers.push(fact) }
    if after[turn] == facts.size { closers.push(fact) }
  }

  // Amounts alone do the same in every order, so it doesn't matter which of them remain.
  orders: Orders = if facts.all(fact => fact is :set(_)) {
    :listed(partial.outcomes_of_sets(entries, rule))
  } else if openers.size == facts.size or facts.all(fact => fact is :added(_)) {
    :all
  } else {
    searched(entries, rule, search_limit) catch OverBudget {} {
      matched(entries, rule, search_limit)
    }
  }

  bounds = Route { before: Route.around(openers).before, after: Route.around(closers).after }
  (effect, is_searched) = match orders {
    :listed(_) if facts.all(fact => fact is :set(_)) => (Effect.routes([bounds]), true)
    :listed(outcomes) => (Effect.routes(outcomes.map(outcome => outcome.route)), true)
    :all | :unlisted => {
      (of_all, caveat) = steps.tie_effect(facts, search_limit)
      (of_all, caveat == :clear and orders is :all)
    }
  }

  Cluster { rule, effect, bounds, is_searched, orders }
}

fn searched(entries: [Fragment], rule: Precedence, search_limit: Size) -> Orders {
  var budget = Budget { steps: search_limit }
  :listed(partial.outcomes(partial.kinds_of(entries, rule, search_limit), edit budget))
}

// Matching values may leave one order at most, however long the chain is.
fn matched(entries: [Fragment], rule: Precedence, search_limit: Size) -> Orders {
  turns = rule.positions.map(position => entries[position])
  match ties.order_if_complete(turns, search_limit) {
    :settled(ids) | :settled_if_complete(ids) => {
      listed = Set.of(turns.map(entry => entry.id))
      order = ids.map(id => Int(listed.position(id) else panic("an order has the tie's ids")))
      if not rule.allows(order) { return :listed([]) }
      (:routes([route]), _) = effect_of(order.map(turn => Stage.lone(turn)), turns, search_limit)
        else panic("an order that connects and states a value has one route")
      :listed([Outcome { route, order }])
    }
    :none_fits => :listed([])
    :ambiguous | :search_limit_reached => :unlisted
  }
}

// Looks for the remaining orders that lead from one of the values before to one of the values
// after.
pub fn order_of(
  entries: [Fragment],
  narrowed: Frozen<Lineup>?,
  around: Route,
  search_limit: Size,
) -> Order {
  if narrowed is some(tie) { return tie.order(entries, around, search_limit) }
  ties.order_of(entries, around.before, around.after, search_limit)
}

fn Lineup.order(self, entries: [Fragment], around: Route, search_limit: Size) -> Order {
  claim result is not :settled_if_complete(_)

  if not @effect.forward(around.before).overlaps(around.after) { return :none_fits }
  if not @is_searched { return :search_limit_reached }
  sides = @sides_of_clusters(entries, around)
  var ids = List<Text>()
  for index, stage in @stages {
    match stage {
      :lone(position) => ids.push(entries[position].id)
      :several(cluster) => {
        order = cluster.order(entries, sides[index], search_limit)
        :settled(part) = order else return order
        ids.extend(part)
      }
    }
  }

  :settled(ids)
}

// The same, where changes may be missing on either side of the entries, or between them.
pub fn Lineup.order_if_complete(self, entries: [Fragment], search_limit: Size) -> Order {
  claim result is not :settled(_)

  order = @order(entries, Route.open(), search_limit)
  if order is :settled(ids) { :settled_if_complete(ids) } else { order }
}

fn Cluster.order(self, entries: [Fragment], around: Route, search_limit: Size) -> Order {
  claim result is not :settled_if_complete(_)

  match @orders {
    :all => {
      ties.order_of(
        @rule.positions.map(position => entries[position]),
        around.before,
        around.after,
        search_limit,
      )
    }
    :listed(outcomes) => {
      fitting = outcomes.filter(outcome => {
        outcome.route.before.overlaps(around.before) and outcome.route.after.overlaps(around.after)
      })

      match fitting {
        [] => :none_fits
        [Outcome { order: some(turns), .. }] =>
          :settled(turns.map(turn => entries[@rule.positions[turn]].id))
        else => :ambiguous
      }
    }
    :unlisted => :search_limit_reached
  }
}

// Whether an order is found from one value to the other, without searching them all.
pub fn Lineup.connects(self, entries: [Fragment], around: Route, search_limit: Size) -> Bool {
  for index, sides in @sides_of_clusters(entries, around) {
    :several(cluster) = @stages[index] else panic("only clusters have sides")
    if cluster.is_searched and not sides.before.is_empty() { continue }
    first = sides.before.only() else return false
    last = sides.after.only() else return false
    if not (cluster.connects(entries, first, last, search_limit) catch OverBudget {} { false }) {
      return false
    }
  }

  true
}

fn Cluster.connects(
  self,
  entries: [Fragment],
  first: Value,
  last: Value,
  search_limit: Size,
) -> Bool {
  var budget = Budget { steps: search_limit }
  facts = @rule.positions.map(position => entries[position].fact)
  if @orders is not :unlisted { return walk.connects(facts, first, last, edit budget) }
  kinds = partial.kinds_of(entries, @rule, search_limit)
  walk.connects(facts, first, last, edit budget, kinds)
}

// The values that can be on each side of each cluster, by its index among the stages.
fn Lineup.sides_of_clusters(self, entries: [Fragment], around: Route) -> Map<Int, Route> {
  var sides = Map<Int, Route>()
  if @is_whole() { return sides }

  var values = copy around.before
  for index, stage in @stages {
    before = replace(edit values, stage.effect(entries).forward(values))
    if stage is :several(_) { sides[index] = Route { before, after: copy values } }
  }

  values = around.after
  for index, stage in reverse @stages {
    after = replace(edit values, stage.effect(entries).backward(values))
    if edit sides.get(index) is some(found) {
      found = Route {
        before: found.before.intersection(values),
        after: found.after.intersection(after),
      }
    }
  }

  sides
}
