// Finds where a tie that's beyond the search limit may hide a contradiction.
//
// Such a tie's effect allows more than its orders do, so values may only seem to connect over it.

import ./chain { Run }
import ./coverage { Coverage, Span }
import ./effect { Route }
import ./facts { Fragment }
import ./search { Budget }
import ./steps { Step }
import ./survey { Survey }
import ./walk

// Steps whose answers a higher search limit could overturn. `moments` are those that they reach,
// and their fragments are those in `start..end`.
pub data Undecided { run: Run, moments: Span, start: Size, end: Size }

pub fn find(
  fragments: [Fragment],
  survey: Survey,
  coverage: Coverage,
  search_limit: Size,
) -> List<Undecided> {
  row = survey.row
  var found = List<Undecided>()
  for run in around_unsearched(row, survey.is_declared) {
    is_confirmed = every index in run.start..run.end {
      row[index].caveat != :unsearched or has_order(fragments, survey, index, search_limit)
    }

    if is_confirmed { continue }
    moments = moments_of(run, row, coverage)
    found.push(Undecided { run, moments, start: row[run.start].start, end: row[run.end - 1].end })
  }

  found
}

// Returns the longest runs that a contradiction with an unsearched tie could take in.
fn around_unsearched(row: [Step], is_declared: [Bool]) -> List<Run> {
  var runs = List<Run>(), start = 0
  for end in 0..=row.size {
    if end < row.size and is_declared[end] and not is_anchor(row[end]) { continue }
    if row[start..end].any(step => step.caveat == :unsearched) { runs.push(Run { start, end }) }
    start = end + 1
  }

  runs
}

// No break includes an undisputed backup or a lone entry that states its new value, since the value
// that follows one doesn't depend on the value before it.
pub fn is_anchor(step: Step) -> Bool {
  if step.kind == :held { return step.caveat != :disputed }
  step.end - step.start == 1 and step.effect is :routes(_)
}

// If every history has the same values on either side of a tie, one order between those shows that
// its effect has let in no history too many.
fn has_order(fragments: [Fragment], survey: Survey, index: Size, search_limit: Size) -> Bool {
  // Whether a dispute reaches over the tie depends on all of its orders.
  if survey.reading.earlier[index].is_disputed or survey.reading.later[index + 1].is_disputed {
    return false
  }

  step = survey.row[index]
  tie = fragments[step.start..step.end]
  around = Route {
    before: survey.reading.values_at(index),
    after: survey.reading.values_at(index + 1),
  }

  if step.lineup is some(lineup) { return lineup.connects(tie, around, search_limit) }

  first = around.before.only() else return false
  last = around.after.only() else return false
  entries = tie.map(entry => entry.fact)
  var budget = Budget { steps: search_limit }
  walk.connects(entries, first, last, edit budget) catch search.OverBudget {} { false }
}

// A run reaches into a lull beside it as far as that's declared complete.
pub fn moments_of(run: Run, row: [Step], coverage: Coverage) -> Span {
  var moments = Span { first: row[run.start].span.first, last: row[run.end - 1].moments().last }
  (previous, next) = (row[run.start - 1], row[run.end])
  if previous.kind == :lull and coverage.last_hole(previous.span) is some(hole) {
    moments.first = hole
  }

  if next.kind == :lull and coverage.first_hole(next.span) is some(hole) { moments.last = hole - 1 }
  moments
}

pub fn with_step(undecided: [Undecided], index: Size) -> Undecided? {
  next = try undecided.get(undecided.partition_point(each => each.run.end <= index))
  if next.run.start <= index { next } else { none }
}

pub fn has_step(undecided: [Undecided], index: Size) -> Bool {
  with_step(undecided, index) is not none
}

pub fn at(undecided: [Undecided], time: Int) -> Undecided? {
  next = try undecided.get(undecided.partition_point(each => each.moments.last < time))
  if next.moments.has(time) { next } else { none }
}
