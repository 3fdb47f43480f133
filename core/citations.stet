// Finds the ties that mustn't be cited without more, once lending is over.

import ./coverage { Span }
import ./grounds { Grounds }
import ./link { Link }
import ./needs { Need, Needs, SharedNeed }
import ./party { Party }

// Returns none if each of a record's ties can be cited alone.
pub fn needs_of(parties: Map<Int, Party>) -> Frozen<Needs>? {
  of_large = parties.map((_, field) => needs_of_large_ties(field)).join([])
  has_muted = parties.any((_, field) => field.links.any((_, link) => is_muted(field, link)))
  if of_large.is_empty() and not has_muted { return none }

  cited = if has_muted { parties.map((_, field) => cite_zones(field)).join([]) } else { [] }
  Frozen.of(Needs.of(of_large, needs_of_muted_ties(cited)))
}

// Without what it has borrowed, a large tie could be undecided, and put its neighbors in doubt.
fn needs_of_large_ties(field: Party) -> List<Need> {
  field.links.filter_map((_, link) => {
    if not link.attempt.has_borrowed or not is_large(field, link) { return none }
    step = field.survey.row[link.step]
    grounds = field.debts.grounds_of(step.start, step.end)
    Need { trail: field.trail, position: step.start, grounds }
  })
}

// Whether the limit might stop a tie's search. One that was put off would take at most about 4^n
// steps for n entries.
fn is_large(field: Party, link: Link) -> Bool {
  if not link.search.is_put_off { return link.search.has_met_limit }
  step = field.survey.row[link.step]
  Int(4).checked_pow(step.end - step.start) is not some(most) or most > field.search_limit
}

// Whether a tie, cited alone, might lend an order that the rest of the record keeps it from
// lending.
fn is_muted(field: Party, link: Link) -> Bool {
  if link.ruled_out is not none or link.silenced is not none { return true }
  if link.attempt.has_lent { return false }

  // Without a dispute, the steps between it and the tie might give values that order the tie.
  row = field.survey.row
  reading = field.survey.reading
  (reading.earlier[link.step].is_disputed and row[link.step - 2].caveat != :disputed)
    or (reading.later[link.step + 1].is_disputed and row[link.step + 2].caveat != :disputed)
}

// What it takes to cite the whole of a zone. `times` is from the first of its linked ties to the
// last, and `muted` has the positions of those that are muted.
data Citation { trail: Int, times: Span, grounds: Grounds, muted: List<Size> }

// Leaves out the zones that have no linked tie.
fn cite_zones(field: Party) -> List<Citation> {
  row = field.survey.row
  field.zones().filter_map(zone => {
    (start, end) = field.survey.grounds_around(zone.run)
    times = row[zone.run.start..zone.run.end].filter_map(
      step => field.link_of(step).map(_ => step.span.first)
    )
    Citation {
      trail: field.trail,
      times: Span { first: try times.first(), last: try times.last() },
      grounds: Grounds.of(field.trail, start, end),
      muted: times
        .filter(time => is_muted(field, field.links[time]))
        .map(time => row[field.links[time].step].start),
    }
  })
}

// Only all the zones that overlap in turn are sure to mute a tie again.
fn needs_of_muted_ties(take cited: List<Citation>) -> List<SharedNeed> {
  cited.sort_by_int(citation => citation.times.first)
  var found = List<SharedNeed>(), start = 0, last = Int.min_value(), all = Grounds()
  for index, citation in cited {
    last = max(last, citation.times.last)
    all.add(citation.grounds)
    if cited.get(index + 1) is some(next) and next.times.first <= last { continue }
    needed = Frozen.of(replace(edit all, Grounds()))
    for each in cited[start..=index] {
      if each.muted.is_empty() { continue }
      found.push(SharedNeed { trail: each.trail, positions: each.muted, grounds: needed })
    }

    start = index + 1
  }

  found
}
