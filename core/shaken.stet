// Finds the values that could be overturned by searching a tie in another field.
//
// Such a tie might settle an order that this field opposes or can't follow. That would contradict
// this field's tie and the steps around it, and change what the other ties among those lend.

import ./coverage { Span }
import ./exposure { Exposed }
import ./grounds { Grounds }
import ./zones { Zone }

// Moments whose values aren't called known, and the ties that put them in doubt.
pub data Shaken { moments: Span, grounds: Grounds }

// Returns each trail's shaken moments, in order.
pub fn find(take ties: List<Exposed>) -> Map<Int, List<Shaken>> {
  var found = Map<Int, List<Shaken>>()
  if ties.all(tie => tie.prospect == :nothing_new and not tie.search.has_met_limit) { return found }

  // Had a tie been searched before it borrowed, a conflict that it's part of might take in others.
  ruled_out = ties.filter(tie => tie.stance == :ruled_out)
  in_conflict = reach(ruled_out.map(tie => Exposed { ..tie, prospect: :may_oppose }), ties)
  for edit tie in ties {
    if tie.search.has_met_limit and in_conflict.has(tie.zone) { tie.prospect = :may_oppose }
  }

  shaken = reach(ties.filter(tie => tie.prospect != :nothing_new), ties)
  for zone in shaken.keys().sorted_by(each => (each.moments.first, each.moments.last)) {
    found.get_or_insert(zone.trail, [])
      .push(Shaken { moments: zone.moments, grounds: shaken[zone] })
  }

  found
}

// Returns the zones that these ties could change. It goes a round at a time, so that what's cited
// doesn't depend on the fields' names.
fn reach(take sources: List<Exposed>, ties: [Exposed]) -> Map<Zone, Grounds> {
  by_time = ties.group_by(tie => tie.time)
  by_zone = ties.group_by(tie => tie.zone)
  var shaken = Map<Zone, Grounds>()
  while not sources.is_empty() {
    var reached = Map<Zone, Grounds>()
    for source in sources {
      for tie in within_reach_of(source, by_time[source.time]) {
        if shaken.has(tie.zone) { continue }
        reached.get_or_insert(tie.zone, Grounds()).add(source.grounds)
      }
    }

    sources.clear()
    for zone, reason in take reached {
      // A tie's own order doesn't change the values that reach it, but it does its neighbors'.
      if by_zone[zone].size > 1 {
        sources += by_zone[zone].map(tie => Exposed {
          ..tie,
          prospect: :may_oppose,
          grounds: reason,
        })
      }

      shaken[zone] = reason
    }
  }

  shaken
}

// Takes the ties of one timestamp. Settled ones are safe unless new orders could oppose each other,
// or take a side between those that already do.
fn within_reach_of(source: Exposed, ties: [Exposed]) -> List<Exposed> {
  others = ties.filter(tie => tie.zone.trail != source.zone.trail)
  may_conflict = source.prospect == :may_oppose
    or others.any(tie => tie.prospect != :nothing_new or tie.stance == :ruled_out)
    or others.count(tie => tie.stance == :receptive) > 1
  if may_conflict { ties } else { others.filter(tie => tie.stance != :settled) }
}

pub fn at(shaken: [Shaken], time: Int) -> read Shaken? {
  next = try shaken.get(shaken.partition_point(each => each.moments.last < time))
  if next.moments.has(time) { next } else { none }
}
