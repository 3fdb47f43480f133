// Finds the values that could be overturned by searching a tie in another field.
//
// Such a tie might settle an order that this field opposes or can't follow. That would contradict
// this field's tie and the steps around it, and change what the other ties among those lend.

import ./chain { Run }
import ./coverage { Span }
import ./facts { Fragment }
import ./grounds { Grounds }
import ./survey { Survey }
import ./undecided

// Moments whose values aren't called known, and the ties that put them in doubt.
pub data Shaken { moments: Span, grounds: Grounds }

// A tie that shares rows with another field's, and whose order matters. `zone` has the moments that
// a contradiction in it could reach.
// - `is_in_doubt`: an undecided tie reaches it, or it was contradicted until another was ruled out.
// - `is_decided_by_loan`: its zone has a tie past the limit that may be undecided without lending.
// - `has_relayed`: it has offered an order that rests on a loan.
// - `is_open`: it isn't settled or ruled out, and hasn't offered an order.
// - `passes_values`: the value after it can depend on the value before.
// - `is_at_risk`: a tie that isn't listed with it is known to shake it.
pub data Exposed {
  trail: Int,
  time: Int,
  position: Size,
  zone: Span,
  stance: Stance,
  risk: Risk,
  is_in_doubt: Bool,
  is_decided_by_loan: Bool,
  was_past_limit: Bool,
  has_borrowed: Bool,
  has_relayed: Bool,
  is_open: Bool,
  passes_values: Bool,
  grounds: Grounds,
  is_at_risk: Bool = false,
}

// An `open` tie could be settled with a loan's help, and lend in turn. A `passive` one fits any
// order.
pub type Stance = settled | open | passive | ruled_out

// What a higher search limit could make of a tie. One that connects could only settle an order that
// agrees with those that are settled already.
pub type Risk = nothing | may_settle | may_oppose

// Splits the declared steps into runs that no contradiction can cross.
pub fn zones(fragments: [Fragment], survey: Survey) -> List<Run> {
  var runs = List<Run>(), start = 0
  for index, step in survey.row {
    is_outside = not survey.is_declared[index] or undecided.is_anchor(step)
    overwrites =
      step.kind == :entries and fragments[step.start..step.end].all(each => each.fact is :set(_))
    if not is_outside and not overwrites { continue }
    if start < index { runs.push(Run { start, end: index }) }
    start = if is_outside { index + 1 } else { index }
  }

  runs
}

// Returns each trail's shaken moments, in order.
pub fn find(take ties: List<Exposed>) -> Map<Int, List<Shaken>> {
  var found = Map<Int, List<Shaken>>()
  if ties.all(tie => tie.risk == :nothing and not tie.was_past_limit) { return found }

  // Had a tie been searched before it borrowed, a conflict that it's part of might take in others.
  ruled_out = ties.filter(tie => tie.stance == :ruled_out)
  in_conflict = reach(ruled_out.map(tie => Exposed { ..tie, risk: :may_oppose }), ties)
  for edit tie in ties {
    if tie.was_past_limit and in_conflict.has((tie.trail, tie.zone)) { tie.risk = :may_oppose }
  }

  shaken = reach(ties.filter(tie => tie.risk != :nothing), ties)
  for (trail, moments) in shaken.keys().sorted_by(zone => (zone.1.first, zone.1.last)) {
    found.get_or_insert(trail, []).push(Shaken { moments, grounds: shaken[(trail, moments)] })
  }

  found
}

// Returns each trail's zones that these ties could change. It goes a round at a time, so that
// what's cited doesn't depend on the fields' names.
fn reach(take sources: List<Exposed>, ties: [Exposed]) -> Map<(Int, Span), Grounds> {
  by_time = ties.group_by(tie => tie.time)
  by_zone = ties.group_by(tie => (tie.trail, tie.zone))
  var shaken = Map<(Int, Span), Grounds>()
  while not sources.is_empty() {
    var reached = Map<(Int, Span), Grounds>()
    for source in sources {
      for tie in at_risk_from(source, by_time[source.time]) {
        if shaken.has((tie.trail, tie.zone)) { continue }
        reached.get_or_insert((tie.trail, tie.zone), Grounds()).add(source.grounds)
      }
    }

    sources.clear()
    for zone, reason in take reached {
      // A tie's own order doesn't change the values that reach it, but it does its neighbors'.
      if by_zone[zone].size > 1 {
        sources += by_zone[zone].map(tie => Exposed { ..tie, risk: :may_oppose, grounds: reason })
      }

      shaken[zone] = reason
    }
  }

  shaken
}

// Takes the ties of one timestamp. Settled ones are safe unless new orders could oppose each other,
// or take a side between those that already do.
fn at_risk_from(source: Exposed, ties: [Exposed]) -> List<Exposed> {
  others = ties.filter(tie => tie.trail != source.trail)
  may_conflict = source.risk == :may_oppose
    or others.any(tie => tie.risk != :nothing or tie.stance == :ruled_out)
    or others.count(tie => tie.stance == :open) > 1
  if may_conflict { ties } else { others.filter(tie => tie.stance != :settled) }
}

pub fn at(shaken: [Shaken], time: Int) -> read Shaken? {
  next = try shaken.get(shaken.partition_point(each => each.moments.last < time))
  if next.moments.has(time) { next } else { none }
}
