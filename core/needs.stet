// Finds the ties that mustn't be cited without more, because they would act differently alone.
//
// What's cited of a field skips nothing, so it can take in a tie that the finding doesn't rest on.

import ./coverage { Span }
import ./grounds { Grounds, SharedNeed }

// A run of one field's steps that no contradiction can cross. `times` is from the first of its
// ties that shares rows to the last. `muted` has the positions of those that alone might lend an
// order which the rest of the record stops them from lending.
pub data ZoneCitation { trail: Int, times: Span, grounds: Grounds, muted: List<Size> }

// Only all the zones that overlap in turn are sure to mute a tie again.
pub fn of_muted(take zones: List<ZoneCitation>) -> List<SharedNeed> {
  zones.sort_by_int(zone => zone.times.first)
  var found = List<SharedNeed>(), start = 0, last = Int.min_value(), all = Grounds()
  for index, zone in zones {
    last = max(last, zone.times.last)
    all.add(zone.grounds)
    if zones.get(index + 1) is some(next) and next.times.first <= last { continue }
    needed = Frozen.of(replace(edit all, Grounds()))
    for each in zones[start..=index] {
      if each.muted.is_empty() { continue }
      found.push(SharedNeed { trail: each.trail, positions: each.muted, grounds: needed })
    }

    start = index + 1
  }

  found
}
