// Places where changes must be missing from the trail.

part proofs/gaps

import ./chain { Mismatch, Reading, Run }
import ./coverage { Coverage, Span }
import ./debts { Debts }
import ./effect { Route }
import ./facts { Fact, Field, Fragment, Stretch, Value }
import ./grounds { Excerpt, Grounds }
import ./history { History }
import ./possible { Possible }
import ./spread { Spread }
import ./steps { Step }
import ./survey { Breaks, Survey }

// `amount` is the sum of the missing changes. It's `ambiguous` if it depends on the order of
// entries that share a timestamp, or on which of two backups is right.
pub type Missing = amount(i128) | ambiguous | not_a_counter

// Fragments that don't connect in any order, so at least one change is missing during `stretch`.
pub data Gap {
  field: Field,
  stretch: Stretch,

  // The values as the gap opens and closes, if the evidence settles them. Like `missing`, they
  // suppose that nothing is missing from the ties beside the gap.
  before: Value?,
  after: Value?,
  missing: Missing,

  // Whether a change must be missing where the trail is declared complete.
  is_contradiction: Bool,

  // The parts of the stretch that lie between declarations, or all of it in a contradiction.
  look_in: List<Stretch>,
  evidence: List<Fragment>,

  // The rest of the evidence, if any of those entries took an order from another field.
  ordered_by: List<Excerpt> = [],
}

pub Gap is Shown {
  fn text(self) -> Text {
    what = match @missing {
      :amount(amount) => "a net change of {amount}"
      :ambiguous => "a change of an ambiguous amount"
      :not_a_counter => "a change"
    }

    var text = "{@field} is missing {what}"
    if @missing == :not_a_counter and @before is some(before) and @after is some(after) {
      text += " between {before} and {after}"
    }

    text += ", from " + @look_in.map(stretch => "{stretch}").join(" or ")
    if @is_contradiction { text += ", though the trail is declared complete" }
    text
  }
}

pub spec fn is_missing_change(past: History, fragments: [Fragment], stretch: Stretch) -> Bool {
  any time in stretch.from.micros()..=stretch.to.micros() { not past.is_recorded(fragments, time) }
}

// Whether what a gap says is true of a history that has the backups' values. A change is missing
// from its stretch. If the declarations are right as well, then it's no contradiction, and a change
// is missing from one of the places to look.
pub spec fn is_true_of(gap: Gap, past: History, fragments: [Fragment], coverage: Coverage) -> Bool {
  is_missing_change(past, fragments, gap.stretch)
    and if past.fits(fragments, coverage) {
      not gap.is_contradiction
        and any place in gap.look_in { is_missing_change(past, fragments, place) }
    }
}

pub spec fn is_real(gap: Gap, fragments: [Fragment], coverage: Coverage) -> Bool {
  every past: History {
    if past.is_candidate(fragments) { is_true_of(gap, past, fragments, coverage) }
  }
}

spec fn is_alone(fragment: Fragment, fragments: [Fragment]) -> Bool {
  fragments.has(fragment)
    and fragments.count(other => steps.rank(other) == steps.rank(fragment)) == 1
}

spec fn is_between(fragment: Fragment, opening: Fragment, closing: Fragment) -> Bool {
  steps.rank(opening) < steps.rank(fragment) < steps.rank(closing)
}

// Whether two fragments state values, with only amounts between them, and those don't lead from the
// one to the other. Neither may be in a tie, or share its moment with another backup.
pub spec fn fail_to_connect(opening: Fragment, closing: Fragment, fragments: [Fragment]) -> Bool {
  between = fragments.filter(fragment => is_between(fragment, opening, closing))
  :held(first) | :changed(_, first) | :set(first) = opening.fact else return false
  :held(last) | :changed(last, _) = closing.fact else return false
  adds_up = first is :number(start)
    and last is :number(end)
    and end == start + between.sum(fragment => steps.movement(fragment.fact))
  steps.rank(opening) < steps.rank(closing)
    and is_alone(opening, fragments)
    and is_alone(closing, fragments)
    and (every fragment in between { fragment.fact is :added(_) })
    and not (adds_up or (between.is_empty() and first == last))
}

// Whether each two such fragments have a gap whose stretch meets the time between them.
pub spec fn are_all_listed(found: [Gap], field: Field, fragments: [Fragment]) -> Bool {
  every opening in fragments {
    every closing in fragments {
      if fail_to_connect(opening, closing, fragments) {
        any gap in found {
          gap.field == field and gap.stretch.from <= closing.at and opening.at <= gap.stretch.to
        }
      }
    }
  }
}

// Describes the gaps that a survey's breaks make.
pub fn describe(
  field: Field,
  fragments: [Fragment],
  survey: Survey,
  breaks: Breaks,
  coverage: Coverage,
  debts: Frozen<Debts>?,
) -> List<Gap> {
  proved require survey.is_of(fragments, coverage), breaks.are_of(survey.row, fragments, coverage)
  claim every gap in result { gap.field == field and is_real(gap, fragments, coverage) }
  claim are_all_listed(result, field, fragments)

  proof mismatches_are_breaks(fragments, survey.row, breaks.all)
  if breaks.all.is_empty() { return [] }
  row = survey.row
  measured = measure(breaks.all, survey, fragments)
  spec runs = measured.map(each => each.run)
  found = measured.map(each => {
    gap_of(field, fragments, row, each, starts_within(breaks.refuted, each.run), coverage, debts)
  })

  prove every opening in fragments {
    every closing in fragments {
      every run in breaks.all {
        if meets(run, row, opening, closing) {
          any gap in found {
            gap.field == field and gap.stretch.from <= closing.at and opening.at <= gap.stretch.to
          }
        }
      }
    }
  } by {
    if runs.find_where(outer => outer.contains(run)) is some(index) {
      wider_run_meets(fragments, row, run, runs[index], found[index])
    }
  }

  found
}

// What's missing from a run, which rests on the fragments in `start..end`. `ends` has the values
// that this supposes the run to start and end at.
data Measured {
  run: Run,
  before: Value?,
  after: Value?,
  missing: Missing,
  ends: Route,
  start: Size,
  end: Size,
}

fn measure(breaks: [Run], survey: Survey, fragments: [Fragment]) -> List<Measured> {
  // No break is lost, and none is made up.
  claim every run in breaks {
    any each in result { each.run.contains(run) }
  }

  claim every each in result {
    any run in breaks { each.run.contains(run) }
  }

  broken = chain.joined(breaks)
  gauge = Gauge.of(broken, fragments, survey.row, survey.is_declared)
  trusting = gauge.trusting(survey.is_trusted)
  apart = broken.map(run => measure_gap(run, gauge, trusting))

  // Two gaps are one if what each supposes would leave a loss between them.
  joined = chain.joined(List.filled_by(broken.size, index => {
    if apart.get(index + 1) is some(next) and gauge.has_loss_between(apart[index], next) {
      return Run { ..broken[index], end: max(broken[index].end, broken[index + 1].start) }
    }

    broken[index]
  }))

  if joined == broken { apart } else { joined.map(run => measure_gap(run, gauge, trusting)) }
}

fn measure_gap(run: Run, gauge: Gauge, trusting: Gauge?) -> Measured {
  claim result.run.contains(run)

  whole = gauge.measure(run)
  if whole.missing is :amount(_) { return whole }
  pieces = trusting?.measure_in_pieces(run) else return whole
  if pieces.missing is :amount(_) { pieces } else { whole }
}

// A row of steps, which of them are in no gap, and the values that the trusted ones give.
type Gauge {
  fragments: [Fragment],
  row: [Step],
  is_declared: [Bool],
  connects: List<Bool>,
  is_trusted: List<Bool>,
  reading: Reading,
}

fn Gauge.of(broken: [Run], fragments: [Fragment], row: [Step], is_declared: [Bool]) -> Gauge {
  connects = chain.without(List.filled(row.size, true), broken)
  is_trusted =
    List.filled_by(row.size, index => connects[index] and can_settle_side(row, is_declared, index))
  Gauge { fragments, row, is_declared, connects, is_trusted, reading: Reading.of(row, is_trusted) }
}

// A gap can take in a tie that's declared complete and isn't contradicted, and so gives known
// values. If any does, this returns a gauge that trusts all such steps too.
fn Gauge.trusting(self, is_believed: [Bool]) -> Gauge? {
  from self

  has_tie = any index, step in @row {
    is_believed[index] and not @connects[index] and step.effect is :routes(_)
  }

  if not has_tie { return none }
  is_trusted = List.filled_by(@row.size, index => {
    (@connects[index] or is_believed[index]) and can_settle_side(@row, @is_declared, index)
  })

  Gauge { ..self, is_trusted, reading: Reading.of(@row, is_trusted) }
}

// Cuts a run at each settled value, and measures the pieces from which changes can be missing.
fn Gauge.measure_in_pieces(self, run: Run) -> Measured {
  claim result.run.contains(run)

  var pieces = List<Measured>(), start = run.start
  for end in run.start + 1..=run.end {
    if end < run.end and @reading.values_at(end).only() is none { continue }
    if @is_trusted[start..end].has(false) { pieces.push(@measure(Run { start, end })) }
    start = end
  }

  var found = together(pieces) else panic("trusted steps connect")

  // Trusted steps at either end open or close the gap, as stated values beside it would.
  if run.start < found.run.start {
    found.before = @number_at(run.start + 1)
    found.ends.before = @reading.values_at(run.start)
  }

  if found.run.end < run.end {
    found.after = @number_at(run.end - 1)
    found.ends.after = @reading.values_at(run.end)
  }

  Measured {
    ..found,
    run: Run { start: min(run.start, found.run.start), end: max(run.end, found.run.end) },
    start: min(found.start, @reading.earlier[run.start].origin),
    end: max(found.end, @reading.later[run.end].origin),
  }
}

fn Gauge.number_at(self, point: Size) -> Value? {
  value = try @reading.values_at(point).only()
  if value is :number(_) { value } else { none }
}

fn Gauge.measure(self, run: Run) -> Measured {
  claim result.run.contains(run)

  narrow = @measure_within(run)
  if narrow.missing is :amount(_) { return narrow }

  // An amount that depends on a tie's order can still be exact over a longer stretch.
  wider = out_to_settled(run, @connects, @reading)
  if wider == run { return narrow }
  wide = @measure_within(wider)
  if wide.missing is :amount(_) { wide } else { narrow }
}

fn Gauge.measure_within(self, run: Run) -> Measured {
  claim result.run == run

  around = Route { before: @reading.values_at(run.start), after: @reading.values_at(run.end) }
  (start, end) = (@reading.earlier[run.start].origin, @reading.later[run.end].origin)
  (first, last) = (@row[run.start], @row[run.end - 1])
  facts = @fragments[first.start..last.end].map(each => each.fact)
  missing = missing_between(around.before, facts.filter(fact => fact is not :held(_)), around.after)
  if @measure_by_stages(run, around) is some(found)
      and (found.missing is :amount(_) or missing is not :amount(_)) {
    return Measured { ..found, run, start, end }
  }

  ends = Route {
    before: around.before.intersection(first.bounds.before),
    after: around.after.intersection(last.bounds.after),
  }

  (before, after) = (around.before.only(), around.after.only())
  Measured { run, before, after, missing, ends, start, end }
}

// Finds the losses among the stages of a run's ties, if they have any.
fn Gauge.measure_by_stages(self, run: Run, around: Route) -> Measured? {
  if @row[run.start..run.end].all(step => step.lineup is none) { return none }
  apart = Spread.of(run, around, @fragments, @row, @is_declared)
  broken = chain.joined(chain.breaks(apart.row))
  inner = Gauge.of(broken, apart.fragments, apart.row, apart.is_declared)

  // allow(may-not-terminate): the steps of a spread have no lineups.
  var found = try together(broken.map(part => inner.measure(part)))
  opening = chain.backward_over(apart.row[1..found.run.start], found.ends.before)
  closing = chain.forward_over(apart.row[found.run.end..apart.row.size - 1], found.ends.after)
  found.ends = Route {
    before: opening.intersection(around.before),
    after: closing.intersection(around.after),
  }

  // Stages can pick a value for an open side. If the trail beyond can't have it, more is missing.
  if found.missing is :amount(_) and not @leads_on(run, found.ends) { found.missing = :ambiguous }
  found
}

// Whether these ends of a run connect with the steps on each side of it, up to the next gap.
fn Gauge.leads_on(self, run: Run, ends: Route) -> Bool {
  var start = run.start, end = run.end
  while @connects.get(start - 1) == true { start -= 1 }
  while @connects.get(end) == true { end += 1 }
  not chain.backward_over(@row[start..run.start], ends.before).is_empty()
    and not chain.forward_over(@row[run.end..end], ends.after).is_empty()
}

// Takes two neighboring gaps. If a value between them is settled, each has been held to that.
fn Gauge.has_loss_between(self, earlier: Measured, later: Measured) -> Bool {
  (start, end) = (earlier.run.end, later.run.start)
  earlier.missing != :not_a_counter
    and later.missing != :not_a_counter
    and (every point in start..=end { @reading.values_at(point).only() is none })
    and not chain.forward_over(@row[start..end], earlier.ends.after).overlaps(later.ends.before)
}

// Makes one measure of these, which are in order.
fn together(parts: [Measured]) -> Measured? {
  (first, last) = (try parts.first(), try parts.last())
  Measured {
    run: Run { start: first.run.start, end: last.run.end },
    before: first.before,
    after: last.after,
    missing: net(parts),
    ends: Route { before: first.ends.before, after: last.ends.after },
    start: first.start,
    end: last.end,
  }
}

fn net(parts: [Measured]) -> Missing {
  if parts.any(part => part.missing == :not_a_counter) { return :not_a_counter }
  var total: i128 = 0
  for part in parts {
    :amount(amount) = part.missing else return :ambiguous
    total += amount
  }

  :amount(total)
}

// A gap's sides rest on nothing from beyond a hole, or from backups that disagree.
fn can_settle_side(row: [Step], is_declared: [Bool], index: Size) -> Bool {
  if row[index].kind != :lull { return true }
  is_declared[index] and [index - 1, index + 1].all(beside => row.get(beside)?.caveat != :disputed)
}

// Takes in the steps that connect on each side of a run, up to the nearest settled value. A side
// that reaches none stays as it was, since the next gap may need those steps.
fn out_to_settled(run: Run, connects: [Bool], reading: Reading) -> Run {
  claim result.contains(run)

  // It takes in no step of another gap.
  claim every index in result.start..result.end {
    run.start <= index < run.end or connects.get(index) == true
  }

  var start = run.start, end = run.end
  while connects.get(start - 1) == true and reading.values_at(start).only() is none { start -= 1 }
  while connects.get(end) == true and reading.values_at(end).only() is none { end += 1 }
  if reading.values_at(start).only() is none { start = run.start }
  if reading.values_at(end).only() is none { end = run.end }
  Run { start, end }
}

fn gap_of(
  field: Field,
  fragments: [Fragment],
  row: [Step],
  measured: Measured,
  is_contradiction: Bool,
  coverage: Coverage,
  debts: Frozen<Debts>?,
) -> Gap {
  proved require steps.is_row(row, fragments),
    any inner: Run { measured.run.contains(inner) and inner.is_broken(row) }
  proved require not is_contradiction or every past: History { not past.fits(fragments, coverage) }
  claim result.field == field
    and is_real(result, fragments, coverage)
    and spans(result, measured.run, row)

  run = measured.run
  (first, last) = (row[run.start], row[run.end - 1])
  stretch = stretch_of(row[run.start - 1].span.last, last.span.last)
  holes = coverage.holes(Span { first: first.span.first, last: last.span.last })
  look_in: List<Stretch> = if is_contradiction {
    [stretch]
  } else {
    holes.map(hole => widened(hole, stretch))
  }

  proof run_has_change_missing(fragments, row, run)

  Gap {
    field,
    stretch,
    before: measured.before,
    after: measured.after,
    missing: measured.missing,
    is_contradiction,
    look_in,
    evidence: fragments[measured.start..measured.end],
    ordered_by: debts.map(own => lenders(own, measured, row)) else [],
  }
}

// The order of identical entries changes no value, but it shows what's missing between them.
fn lenders(debts: Debts, measured: Measured, row: [Step]) -> List<Excerpt> {
  var more = Grounds()
  for step in row[measured.run.start..measured.run.end] {
    if step.effect is :routes([]) and debts.only_for_order(step.start) is some(lent) {
      more.add(lent)
    }
  }

  debts.along_with(measured.start, measured.end, more, meets_needs: false)
}

fn starts_within(runs: [Run], outer: Run) -> Bool {
  runs.get(runs.partition_point(run => run.start < outer.start)) is some(next)
    and next.start < outer.end
}

fn missing_between(before: Possible, entries: [Fact], after: Possible) -> Missing {
  // With the missing amount, the books balance whichever values the counter really had.
  claim if result is :amount(amount) {
    every first: Value {
      every last: Value {
        if before.has(first) and after.has(last) {
          first is :number(opening)
            and last is :number(closing)
            and opening + entries.sum(entry => steps.movement(entry)) + amount == closing
        }
      }
    }
  }

  // An amount is given whenever each side is one number, and every entry tells how far it moved.
  claim every opening: i128 {
    every closing: i128 {
      if before.is_exactly(:number(opening))
          and after.is_exactly(:number(closing))
          and entries.all(entry => entry is :added(_) | :changed(:number(_), :number(_))) {
        result is :amount(_)
      }
    }
  }

  // It's not a counter exactly when a side can't be a number, or an entry states something else.
  claim (result == :not_a_counter)
    == ((every number: i128 { not before.has(:number(number)) })
      or (every number: i128 { not after.has(:number(number)) })
      or entries.any(
        entry => entry is not (:added(_) | :set(:number(_)) | :changed(:number(_), :number(_)))
      ))

  if before.only() is some(:number(first))
      and after.only() is some(:number(last))
      and steps.total_amount(entries) is some(total) {
    return :amount(last - first - total)
  }

  is_counter = may_be_number(before) and may_be_number(after) and entries.all(is_about_numbers)
  if is_counter { :ambiguous } else { :not_a_counter }
}

fn may_be_number(values: Possible) -> Bool { values.overlaps(Possible { unlisted: :any_number }) }

fn is_about_numbers(entry: Fact) -> Bool {
  entry is :added(_) | :set(:number(_)) | :changed(:number(_), :number(_))
}

// Takes in the moment on each side of a hole, so that its ends are times that the caller gave.
fn widened(hole: Span, gap: Stretch) -> Stretch {
  stretch_of(max(hole.first - 1, gap.from.micros()), min(hole.last + 1, gap.to.micros()))
}

fn stretch_of(first: Int, last: Int) -> Stretch {
  Stretch { from: moment(first), to: moment(last) }
}

fn moment(time: Int) -> Moment {
  Moment.checked_from_micros(time) else panic("a gap lies between the times of two fragments")
}
