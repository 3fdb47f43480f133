// Finds the orders that a full search might not lend, so that no gap is left resting on one.

import ./grounds { Grounds }
import ./shaken { Exposed }

// A tie whose order a full search might not settle, or might find opposed. If nothing could cause
// that but one other field's tie of the same timestamp, `only_from` has its trail.
pub data Threat { tie: Exposed, only_from: Int? }

// Each trail's threats are in order.
pub type Threats { by_trail: Map<Int, List<Threat>> }

// Takes each trail's ties in order.
pub fn Threats.of(ties: [Exposed]) -> Threats {
  risky = at_risk(ties)
  by_zone = risky.group_by(tie => (tie.trail, tie.zone))
  rivals = risky
    .filter(tie => may_lend_anew(tie, by_zone[(tie.trail, tie.zone)].size > 1))
    .group_by(tie => tie.time)

  var by_trail = Map<Int, List<Threat>>()
  for _, zone in by_zone {
    for index, tie in zone {
      // A neighbor may not follow an order that it's newly lent, and that break can take in this
      // tie.
      is_unsteady = may_lend_anew(tie, false)
        or tie.is_in_doubt
        or [index - 1, index + 1].any(beside => {
          zone.get(beside) is some(next) and next.is_open and not rivals_of(next, rivals).is_empty()
        })

      others = rivals_of(tie, rivals)
      if others.is_empty() and not is_unsteady { continue }
      only_from = if others is [only] and not is_unsteady { some(only) } else { none }
      by_trail.get_or_insert(tie.trail, []).push(Threat { tie, only_from })
    }
  }

  Threats { by_trail }
}

// Returns the ties that a full search could change.
pub fn at_risk(ties: [Exposed]) -> List<Exposed> {
  found = shaken.find(copy ties)
  ties.filter(tie => {
    tie.is_at_risk
      or tie.risk != :nothing
      or (found.get(tie.trail) is some(own) and shaken.at(own, tie.time) is not none)
  })
}

// Where the lent orders can't all be right, they decide no tie that's past the limit.
pub fn in_conflict(take ties: List<Exposed>) -> List<Exposed> {
  for edit tie in ties {
    if tie.is_decided_by_loan { tie.is_in_doubt = true }
    if tie.is_decided_by_loan or tie.was_past_limit { tie.risk = :may_oppose }
  }

  ties
}

fn rivals_of(tie: Exposed, rivals: Map<Int, List<Exposed>>) -> List<Int> {
  found = rivals.get(tie.time) else return []
  found.map(rival => rival.trail).filter(trail => trail != tie.trail)
}

// A tie could come to lend another order by being searched, or if its neighbors' values changed.
fn may_lend_anew(tie: Exposed, has_neighbors: Bool) -> Bool {
  tie.risk != :nothing or tie.was_past_limit or (tie.is_open and has_neighbors)
}

// Whether a tie among these grounds has a threat that counts.
pub fn Threats.reach(self, grounds: Grounds, counts: fn(Threat) -> Bool) -> Bool {
  grounds.parts.any(part => {
    own = @by_trail.get(part.trail) else return false
    start = own.partition_point(threat => threat.tie.position < part.start)
    end = own.partition_point(threat => threat.tie.position < part.end)
    own[start..end].any(counts)
  })
}
