// Finds the orders that a full search might not lend, so that no gap is left resting on one.

import ./exposure { Exposed }
import ./grounds { Grounds }
import ./shaken

// A tie whose order a full search might not settle, or might find opposed. If nothing could cause
// that but one other field's tie of the same timestamp, `only_from` has its trail.
pub data Threat { tie: Exposed, only_from: Int? }

// Each trail's threats are in order.
pub type Threats { by_trail: Map<Int, List<Threat>> }

// Takes each trail's ties in order.
pub fn Threats.of(ties: [Exposed]) -> Threats {
  zones = changeable(ties).group_by(tie => tie.zone).values()
  var rivals = Map<Int, List<Int>>()
  for zone in zones {
    for index, tie in zone {
      if may_lend_anew(index, zone) { rivals.get_or_insert(tie.time, []).push(tie.zone.trail) }
    }
  }

  var by_trail = Map<Int, List<Threat>>()
  for zone in zones {
    may_be_refuted = in_reach_of_breaks(zone, rivals)
    for index, tie in zone {
      is_unsteady = may_be_refuted[index] or is_unsearched(tie) or tie.is_in_doubt
      others = rivals_of(tie, rivals)
      if others.is_empty() and not is_unsteady { continue }
      only_from = if others is [only] and not is_unsteady { some(only) } else { none }
      by_trail.get_or_insert(tie.zone.trail, []).push(Threat { tie, only_from })
    }
  }

  Threats { by_trail }
}

// Returns the ties that a full search could change.
pub fn changeable(ties: [Exposed]) -> List<Exposed> {
  found = shaken.find(copy ties)
  ties.filter(tie => {
    tie.has_warning
      or tie.prospect != :nothing_new
      or (found.get(tie.zone.trail) is some(own) and shaken.at(own, tie.time) is not none)
  })
}

// `rivals` has the trails that may lend anew, by timestamp.
fn rivals_of(tie: Exposed, rivals: Map<Int, List<Int>>) -> List<Int> {
  trails = rivals.get(tie.time) else return []
  trails.filter(trail => trail != tie.zone.trail)
}

fn is_unsearched(tie: Exposed) -> Bool { tie.prospect != :nothing_new or tie.search.has_met_limit }

// Says which ties could be in a break that starts at another, if that didn't follow a loan.
fn in_reach_of_breaks(zone: [Exposed], rivals: Map<Int, List<Int>>) -> List<Bool> {
  var found = List.filled(zone.size, false)
  forward = List.filled_by(zone.size, index => index)
  for direction in [forward, forward.reversed()] {
    var is_reached = false
    for index in direction {
      if is_reached { found[index] = true }
      is_reached = (is_reached and zone[index].passes_values) or may_not_follow(index, zone, rivals)
    }
  }

  found
}

// Whether a full search might rule a tie out for not following what it's lent.
fn may_not_follow(index: Int, zone: [Exposed], rivals: Map<Int, List<Int>>) -> Bool {
  tie = zone[index]
  (tie.attempt.has_borrowed and may_lend_anew(index, zone))
    or (tie.is_uncommitted()
      and (tie.prospect == :may_oppose or not rivals_of(tie, rivals).is_empty()))
}

// A tie could come to lend another order by being searched, or if its neighbors' values changed.
// One that a loan has settled could only object to it if a neighbor took another order.
fn may_lend_anew(index: Int, zone: [Exposed]) -> Bool {
  tie = zone[index]
  if is_unsearched(tie) { return true }
  if tie.is_uncommitted() or tie.stance == :ruled_out { return zone.size > 1 }
  tie.attempt.has_borrowed and [index - 1, index + 1].any(beside => {
    zone.get(beside) is some(next) and (next.is_uncommitted() or next.has_relayed())
  })
}

// Whether a tie among these grounds has a threat that counts.
pub fn Threats.reach(self, grounds: Grounds, counts: fn(Threat) -> Bool) -> Bool {
  grounds.parts.any(part => {
    own = @by_trail.get(part.trail) else return false
    start = own.partition_point(threat => threat.tie.position < part.start)
    end = own.partition_point(threat => threat.tie.position < part.end)
    own[start..end].any(counts)
  })
}
