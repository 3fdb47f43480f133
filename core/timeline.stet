// One field's history, worked out once so that each question is a binary search.

part statement, proofs/timeline

import printf { replace_control_chars }
import ./answers { Answer, Doubt, Verdict }
import ./chain { Carried, Reading, Run }
import ./coverage { Coverage, Span }
import ./debts { Debts }
import ./facts { Field, Fragment, Stretch, Value }
import ./gaps { Gap }
import ./grounds { Excerpt, Grounds }
import ./history { History }
import ./lineup { Lineups }
import ./party { Borrowed }
import ./possible { Possible }
import ./running { Sides, Turn }
import ./shaken { Shaken }
import ./steps { Step }
import ./survey { Breaks, Survey }
import ./ties { Order, Tie }
import ./undecided { Undecided }

// `earlier` is the value at the lull's start, `later` is the value at its end, and `position`
// counts the fragments before it.
data Lull {
  span: Span,
  instants: ProofOnly<Span>,
  position: Size,
  earlier: Carried,
  later: Carried,
  is_trusted: Bool,
}

// Moments that are declared complete, where the fragments in `start..end` fail to connect. The
// values are those after the first `position` fragments.
data Clash {
  moments: Span,
  position: Size,
  forward: Possible,
  backward: Possible,
  start: Size,
  end: Size,
}

pub type Timeline {
  pub readonly fragments: List<Fragment>,
  coverage: Coverage,
  lulls: List<Lull>,
  clashes: List<Clash>,
  doubts: List<Undecided>,
  shaken: List<Shaken>,
  debts: Frozen<Debts>?,
  lineups: Lineups,
  search_limit: Size,
}
  claim steps.is_in_order(@fragments)

// Backups that give one field different values at the same moment, which no missing change
// explains.
pub data Dispute { field: Field, at: Moment, evidence: List<Fragment> }

pub Dispute is Shown {
  fn text(self) -> Text {
    sides = @evidence.map(fragment => "{replace_control_chars(fragment.id)} {fragment.fact}")
    "{@field} at {@at}: " + sides.join(", but ")
  }
}

// What the fields' histories show to be missing or in doubt.
pub data Findings { gaps: List<Gap> = [], ties: List<Tie> = [], disputes: List<Dispute> = [] }

pub spec fn Findings.is_true_to(
  self,
  field: Field,
  fragments: [Fragment],
  coverage: Coverage,
) -> Bool {
  (every gap in @gaps {
    gap.field == field and gaps.is_real(gap, fragments, coverage)
  })
    and (every tie in @ties {
      tie.field == field and ties.is_real(tie, fragments, coverage)
    })
    and gaps.are_all_listed(@gaps, field, fragments)
    and ties.are_all_listed(@ties, field, fragments)
}

pub fn Timeline.of(
  field: Field,
  take fragments: List<Fragment>,
  take coverage: Coverage,
  search_limit: Size,
  take borrowed: Borrowed = Borrowed {},
) -> (Timeline, Findings) {
  claim every past: History {
    if past.fits(old fragments, old coverage) { result.0.allows(past) }
  }

  claim is_permutation(result.0.fragments, old fragments)
  claim every time: Int {
    history.entries_at(result.0.fragments, time).size
      == history.entries_at(old fragments, time).size
  } by {
    permutation_filter(result.0.fragments, old fragments, each => history.is_entry_at(each, time))
  }

  claim result.1.is_true_to(field, old fragments, old coverage)

  spec given = fragments
  steps.sort(edit fragments)
  prove every past: History {
    if past.fits(given, coverage) { past.fits(fragments, coverage) }
  } by {
    history.listing_is_ignored(past, given, fragments)
  }

  lineups = lineup.with_numbered(take borrowed.lineups, fragments, search_limit)
  (survey, breaks) = Survey.of(fragments, coverage, search_limit, lineups)
  doubts = undecided.find(fragments, survey, coverage, search_limit)
  debts = take borrowed.debts
  findings = Findings {
    gaps: gaps.describe(field, fragments, survey, breaks, coverage, debts),
    ties: ties_in(
      field,
      fragments,
      survey,
      breaks,
      proof_only(coverage),
      doubts,
      borrowed.silenced_by_limit,
      debts,
      search_limit,
    ),
    disputes: disputes_in(field, fragments, survey.row),
  }

  proof listing_changes_no_finding(findings, field, given, fragments, coverage)
  lulls = lulls_of(survey.row, survey.reading, survey.is_trusted, proof_only(fragments))
  clashes = breaks.refuted.flat_map(run => clashes_in(run, survey.row, survey.reading))
  (
    Timeline {
      fragments,
      coverage,
      lulls,
      clashes,
      doubts,
      shaken: take borrowed.shaken,
      debts,
      lineups,
      search_limit,
    },
    findings,
  )
}

fn ties_in(
  field: Field,
  fragments: [Fragment],
  survey: Survey,
  breaks: Breaks,
  coverage: ProofOnly<Coverage>,
  doubts: [Undecided],
  silenced_by_limit: Set<Int>,
  debts: Frozen<Debts>?,
  search_limit: Size,
) -> List<Tie> {
  proved require survey.is_of(fragments, coverage)
  claim every tie in result {
    tie.field == field and ties.is_real(tie, fragments, coverage)
  }

  claim ties.are_all_listed(result, field, fragments)

  var found = List<Tie>()
  for index, step in survey.row {
    invariant every done in survey.row[..index] {
      if done.kind == :entries and done.end - done.start > 1 {
        any tie in found { tie.at.micros() == done.span.last }
      }
    }

    group = fragments[step.start..step.end]
    if step.kind != :entries or group.size == 1 { continue }
    is_in_doubt = undecided.has_step(doubts, index) or silenced_by_limit.has(step.span.first)
    order = if survey.is_declared[index] and not survey.is_trusted[index] {
      :none_fits
    } else if step.caveat == :unsearched or (is_in_doubt and not step.is_wholly_ordered()) {
      :search_limit_reached
    } else if survey.is_declared[index] {
      lineup.order_of(group, step.lineup, survey.around(index), search_limit)
    } else if step.lineup is some(narrowed) {
      narrowed.order_if_complete(group, search_limit)
    } else {
      ties.order_if_complete(group, search_limit)
    }

    ordered_by = debts.map(owed => {
      around = if breaks.refuted_at(index) is some(run) {
        survey.grounds_around(run)
      } else {
        survey.grounds_for_order(index, fragments)
      }

      owed.for_order(step.start, step.end, around, is_settled: order is :settled(_))
    })

    tie = Tie { field, at: group[0].at, entries: group, order, ordered_by: ordered_by else [] }
    proof steps.group_is_entries(step, fragments)
    prove every past: History {
      if past.fits(fragments, coverage) { ties.is_true_of(tie, past) }
    }

    found.push(tie)
  }

  prove every time: Int {
    if history.entries_at(fragments, time).size > 1 {
      any step in survey.row {
        step.kind == :entries and step.end - step.start > 1 and step.span.last == time
      }
    }
  } by {
    steps.entries_have_step(survey.row, fragments, time)
  }

  found
}

fn disputes_in(field: Field, fragments: [Fragment], row: [Step]) -> List<Dispute> {
  row.filter_map(step => {
    if step.caveat != :disputed { return none }
    Dispute { field, at: fragments[step.start].at, evidence: fragments[step.start..step.end] }
  })
}

fn lulls_of(
  row: [Step],
  reading: Reading,
  is_trusted: [Bool],
  fragments: ProofOnly<List<Fragment>>,
) -> List<Lull> {
  proved require steps.is_row(row, fragments)
  claim are_lulls_in(result, fragments)
  claim every past: History {
    if reading.allows(past, row) {
      every lull in result { lull.allows(past) }
    }
  }

  var lulls = List<Lull>()
  for index, step in row {
    invariant if index == 0 {
      lulls.is_empty()
    } else {
      lulls.size > 0 and lulls[lulls.size - 1].span.last == row[index - 1].span.last
    }

    if step.kind != :lull { continue }
    (earlier, later) = (reading.earlier[index], reading.later[index + 1])
    lulls.push(Lull {
      span: step.span,
      instants: step.instants,
      position: step.start,
      earlier,
      later,
      is_trusted: is_trusted[index],
    })
  }

  lulls
}

// Works through a run from each of its ends, as if the declaration were right.
fn clashes_in(run: Run, row: [Step], reading: Reading) -> List<Clash> {
  earlier = reading.earlier[run.start]
  later = reading.later[run.end]
  var backward: List<Possible> = [later.values]
  for step in reverse row[run.start + 1..run.end] {
    backward.push(step.effect.backward(backward[backward.size - 1]))
  }

  var clashes = List<Clash>(), forward = earlier.values
  for index in run.start..run.end {
    forward = row[index].effect.forward(forward)
    clashes.push(Clash {
      moments: row[index].moments(),
      position: row[index].end,
      forward,
      backward: backward[run.end - 1 - index],
      start: earlier.origin,
      end: later.origin,
    })
  }

  clashes
}

pub fn Timeline.value_at(self, at: Moment) -> Answer {
  claim every past: History {
    if @allows(past) { answers.admits(result.verdict, past.at(at.micros())) }
  }

  time = at.micros()
  if @clash_at(time) is some(clash) {
    conflict = answers.conflict_between(clash.forward, clash.backward)
    return @answer(:contradicted(conflict), clash.start, clash.end)
  }

  index = @lulls.partition_point(each => each.span.last <= time)
  lull = @lulls[index]
  (earlier, later) = lull.sides_of(time, @coverage)
  prove every past: History {
    if @allows(past) {
      earlier.values.has(past.at(time))
        and later.values.has(past.at(time))
        and not earlier.is_disputed
        and not later.is_disputed
    }
  } by {
    reaches_across_declared(past, self, lull, time)
  }

  verdict = answers.judge(earlier, later)
  doubt = undecided.at(@doubts, time)
  (start, end) = if verdict is :unknown(_) or (verdict is :known(_) and doubt is not none) {
    @nearest_evidence(index)
  } else {
    (
      if is_needed(earlier, later) { earlier.origin } else { lull.position },
      if is_needed(later, earlier) { later.origin } else { lull.position },
    )
  }

  shaken_by = if verdict is :known(_) { copy shaken.at(@shaken, time)?.grounds } else { none }
  @answer_despite(doubt, shaken_by, verdict, start, end, Grounds())
}

// Weakens a verdict that a full search could overturn, and cites the ties that could do it as well.
// Those are an undecided tie of this field, or else the ties of others that have shaken it.
// It's inlined since every question comes through it.
inline fn Timeline.answer_despite(
  self,
  doubt: Undecided?,
  shaken_by: Grounds?,
  take verdict: Verdict,
  start: Size,
  end: Size,
  take more: Grounds,
) -> Answer {
  from self

  claim every real: Value {
    if answers.admits(old verdict, real) { answers.admits(result.verdict, real) }
  }

  if verdict is not :contradicted(_) and doubt is some(tie) {
    // The tie's effect allows all that its orders do, so a value can only be wrong if none fits.
    why: Doubt = if verdict is :known(value) {
      :if_consistent(value)
    } else {
      :search_limit_reached
    }

    return @answer(:unknown(why), min(start, tie.start), max(end, tie.end), more)
  }

  if verdict is :known(value) and shaken_by is some(opponents) {
    more.add(opponents)
    return @answer(:unknown(:if_consistent(value)), start, end, more)
  }

  @answer(verdict, start, end, more)
}

// Cites the fragments in `start..end`, what their ties have borrowed, and `more`.
fn Timeline.answer(
  self,
  take verdict: Verdict,
  start: Size,
  end: Size,
  more: Grounds = Grounds(),
) -> Answer {
  from self

  ordered_by = @lenders(start, end, more, meets_needs: verdict is :known(_))
  Answer { verdict, evidence: @fragments[start..end], ordered_by }
}

fn Timeline.lenders(
  self,
  start: Size,
  end: Size,
  more: Grounds,
  meets_needs: Bool = false,
) -> List<Excerpt> {
  if @debts is some(debts) { debts.along_with(start, end, more, meets_needs) } else { [] }
}

// What reaches a lull's ends, and at least the step on each side of it.
fn Timeline.nearest_evidence(self, index: Size) -> (Size, Size) {
  var start = @lulls[index].earlier.origin, end = @lulls[index].later.origin
  if @lulls.get(index - 1) is some(previous) { start = min(start, previous.position) }
  if @lulls.get(index + 1) is some(next) { end = max(end, next.position) }
  (start, end)
}

// Steps can share a moment, and then the last of them has the values after all its changes.
fn Timeline.clash_at(self, time: Int) -> read Clash? {
  clash = try @clashes.get(@clashes.partition_point(each => each.moments.first <= time) - 1)
  if clash.moments.has(time) { clash } else { none }
}

// Returns what reaches a moment from each end of the lull, across time that's declared complete.
fn Lull.sides_of(self, time: Int, coverage: Coverage) -> (Carried, Carried) {
  // A side says nothing unless every microsecond between it and the moment is declared complete.
  claim result.0.values.unlisted == :anything
    or (identical(result.0, @earlier)
      and every passed in @span.first..=time { coverage.has(passed) })
  claim result.1.values.unlisted == :anything
    or (identical(result.1, @later)
      and every passed in time + 1..=@span.last { coverage.has(passed) })

  claim (@earlier.is_disputed or not result.0.is_disputed)
    and (@later.is_disputed or not result.1.is_disputed)

  silent = Carried.silent(@position)

  // A value that was held at this very moment stands, whatever went wrong after it.
  if time < @span.first { return (@earlier, silent) }

  (
    if coverage.covers(Span { first: @span.first, last: time }) { @earlier } else { silent },
    if coverage.covers(Span { first: time + 1, last: @span.last }) { @later } else { silent },
  )
}

// A side that comes to no particular value adds nothing when the other has settled it, unless
// it's the reason for a contradiction.
fn is_needed(side: Carried, other: Carried) -> Bool {
  side.values.is_finite() or other.values.only() is none or side.is_disputed
}
