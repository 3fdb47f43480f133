// Lays out a field's fragments as a row of steps.

part proofs/steps

import ./coverage { Span }
import ./effect { Effect, Route }
import ./facts { Fact, Fragment, Value }
import ./history { History }
import ./lineup { Lineup, Lineups }
import ./matching
import ./possible { Possible }
import ./replay { Replay }
import ./search { Budget }

// The entries that share a timestamp are one step, and the values held then are the next. There's
// a lull before and after each of those, even if it takes no time.
pub type StepKind = lull | entries | held

// Why values that depend on a step can't be taken as they stand. `unsearched` means that the effect
// may allow too much, and `disputed` that backups disagree.
pub type Caveat = clear | unsearched | disputed

// `effect` holds if nothing is missing during `span`, and `bounds` holds whatever is missing. The
// step's fragments are those in `start..end`. It leads from the value at the first of `instants` to
// the value at the last. A tie has a `lineup` if numbers or lending rule out some of its orders, or
// if lending has put off its search.
pub data Step {
  kind: StepKind,
  span: Span,
  instants: ProofOnly<Span>,
  start: Size,
  end: Size,
  effect: Effect,
  bounds: Route,
  caveat: Caveat = :clear,
  lineup: Frozen<Lineup>? = none,
}

// The moment at which a lull ends belongs to the next step, unless it's the lull's only one.
pub fn Step.moments(self) -> Span {
  Span { first: @span.first, last: max(@span.last - 1, @span.first) }
}

pub fn Step.narrow_to(edit self, take tie: Frozen<Lineup>) {
  @effect = tie.effect
  @bounds = tie.bounds
  @caveat = tie.caveat()
  @lineup = tie
}

// Whether it has only new values, so that nothing about it depends on the value before.
pub fn Step.overwrites(self, fragments: [Fragment]) -> Bool {
  @kind == :entries and fragments[@start..@end].all(entry => entry.fact is :set(_))
}

pub fn Step.is_wholly_ordered(self) -> Bool { @lineup is some(tie) and tie.is_whole() }

// Puts fragments in the order that `lay_out` needs. Their ids make it repeatable, and no value or
// settled order is concluded from the order within a step.
pub fn sort(edit fragments: List<Fragment>) {
  claim is_permutation(fragments, old fragments) and is_in_order(fragments)

  fragments.sort_by(fragment => (place(fragment), fragment.id[..]))
}

pub fn place(fragment: Fragment) -> (Int, Bool) {
  (fragment.at.micros(), fragment.fact is :held(_))
}

pub fn lay_out(fragments: [Fragment], search_limit: Size, lineups: Lineups = Map()) -> List<Step> {
  claim if is_in_order(fragments) { is_row(result, fragments) }

  var steps = List<Step>(), quiet_from = Int.min_value(), start = 0
  spec var since = Int.min_value()
  while start < fragments.size {
    invariant 0 <= start <= fragments.size
    invariant if is_in_order(fragments) { is_begun(steps, fragments, start, quiet_from, since) }

    step = step_of(fragments, start, end_of_group(fragments, start), search_limit, lineups)
    span = Span { first: quiet_from, last: step.span.first }
    quiet = lull(span, proof_only(Span { first: since, last: step.instants.first }), start)
    prove if is_in_order(fragments) { step.is_group_in(fragments) }

    // The lull is quiet because each fragment is either before it or after it.
    prove if is_in_order(fragments) {
      every index, fragment in fragments {
        if index < start { fragment.at.micros() <= since } else { rank(fragment) >= step.rank() }
      }
    }

    prove if is_in_order(fragments) { quiet.is_lull_in(fragments) }
    steps.push(quiet)

    // A missing change can follow an entry with its own timestamp, but a held value includes it.
    quiet_from = if step.kind == :held { step.span.last + 1 } else { step.span.last }
    start = step.end
    spec since = step.span.last
    steps.push(step)
  }

  prove if is_in_order(fragments) and steps.size > 0 {
    every fragment in fragments { fragment.at.micros() <= since }
  }

  span = Span { first: quiet_from, last: Int.max_value() }
  steps.push(lull(span, proof_only(Span { first: since, last: Int.max_value() }), start))
  steps
}

pub fn end_of_group(fragments: [Fragment], start: Size) -> Size {
  require start < fragments.size
  claim start < result <= fragments.size
  claim every index in start..result { rank(fragments[index]) == rank(fragments[start]) }
  claim result == fragments.size or rank(fragments[result]) != rank(fragments[start])

  var end = start + 1
  while end < fragments.size and place(fragments[end]) == place(fragments[start]) { end += 1 }
  end
}

fn lull(span: Span, instants: ProofOnly<Span>, position: Size) -> Step {
  bounds = Route.open()
  Step { kind: :lull, span, instants, start: position, end: position, effect: :unchanged, bounds }
}

// For a row in which only the order of the steps matters.
pub fn timeless_lull() -> Step {
  span = Span { first: 0, last: 0 }
  lull(span, proof_only(span), 0)
}

pub fn step_of(
  fragments: [Fragment],
  start: Size,
  end: Size,
  search_limit: Size,
  lineups: Lineups,
) -> Step {
  require start < end <= fragments.size
  claim result.start == start and result.end == end and result.kind != :lull
  claim rank(fragments[start]) == result.rank()
  claim if every index in start..end { rank(fragments[index]) == rank(fragments[start]) } {
    result.is_made_of(fragments[start..end])
  }

  group = fragments[start..end]
  (time, is_held) = place(group[0])
  facts = group.map(fragment => fragment.fact)
  narrowed = if is_held { none } else { lineup_of(group, lineups) }

  // Order makes no difference to amounts alone.
  (bounds, (effect, caveat)) = if narrowed is some(tie)
      and facts.any(fact => fact is not :added(_)) {
    (copy tie.bounds, (copy tie.effect, tie.caveat()))
  } else {
    (
      Route.around(facts),
      if is_held { held_effect(facts) } else { tie_effect(facts, search_limit) },
    )
  }

  kind: StepKind = if is_held { :held } else { :entries }
  span = Span { first: time, last: time }
  spec instants = Span { first: if is_held { time } else { time - 1 }, last: time }

  Step {
    kind,
    span,
    instants: proof_only(instants),
    start,
    end,
    effect,
    bounds,
    caveat,
    lineup: narrowed,
  }
}

fn lineup_of(group: [Fragment], lineups: Lineups) -> Frozen<Lineup>? {
  if group.size == 1 or group.all(each => each.source == :single) { return none }
  copy lineups.get(group[0].at.micros())
}

// Whichever backup is right, taking it changed nothing.
fn held_effect(backups: [Fact]) -> (Effect, Caveat) {
  claim every value: Value {
    if backups.has(:held(value)) { result.0.allows(value, value) }
  }

  claim if backups is [:held(value)] { only_leads_to(result.0, value) }
  claim result.1 != :disputed or states_two_values(backups)

  stated = Set.of(backups.filter_map(backup => backup.new_value()))
  routes = stated.map(value => Route.staying_at(value))
  (:routes(routes), if stated.size > 1 { :disputed } else { :clear })
}

pub fn tie_effect(entries: [Fact], search_limit: Size) -> (Effect, Caveat) {
  // Whether or not the search runs out, no order that connects is left out.
  claim result.0.allows_all(entries) and result.1 != :disputed
  claim is_tight(result.0, entries)

  var budget = Budget { steps: search_limit }
  effect = exact_effect(entries, edit budget) catch search.OverBudget {} {
    return (rough_effect(entries), :unsearched)
  }

  (effect, :clear)
}

// What these entries do, over all the orders in which they connect.
pub fn exact_effect(entries: [Fact], edit budget: Budget) -> Effect {
  claim if succeeds { result.allows_all(entries) and is_tight(result, entries) }
  claim if entries is [:changed(_, _) | :set(_)] { succeeds }

  if entries.is_empty() { return :unchanged }
  if entries is [:changed(_, _) | :set(_)] { return :routes([Route.around(entries)]) }
  amounts = entries.count(entry => entry is :added(_))

  // Order makes no difference to amounts alone, so their rough effect is exact.
  if amounts == entries.size { return rough_effect(entries) }
  :routes(if amounts == 0 { matching.routes(entries) } else { search.routes(entries, edit budget) })
}

// Allows all that the entries do in any order, without asking whether that order connects.
pub fn rough_effect(entries: [Fact]) -> Effect {
  claim entries.is_empty() or result.allows_all(entries)
  claim is_tight(result, entries) or entries is [:changed(_, _) | :set(_) | :held(_)]

  if total_amount(entries) is some(total) {
    prove every order: Replay {
      if entries.size > 0 and order.is_of(entries) {
        effect.is_shifted(order.first(), total, order.last())
      }
    } by {
      counter_moves_by_total(order, entries)
    }

    :shift(total)
  } else {
    :routes([Route.around(entries)])
  }
}

// How far these entries move a counter, if each of them tells.
pub fn total_amount(entries: [Fact]) -> i128? {
  claim (result is not none)
    == entries.all(entry => entry is :added(_) | :changed(:number(_), :number(_)))
  claim if result is some(sum) { sum == entries.sum(entry => movement(entry)) }

  var total: i128 = 0
  for entry in entries { total += try entry.amount() }
  total
}

pub spec fn movement(entry: Fact) -> Int {
  match entry {
    :added(amount) => amount
    :changed(:number(before), :number(after)) => after - before
    else => 0
  }
}
