// Works out what's missing from each of a field's breaks.
//
// There are four ways to measure a gap, and each is only tried if those before it give no exact
// amount. They go from the one that says best where the loss is, to the one that supposes most.
// 1. `by_stages` looks inside the ties that numbers or lending have put in order, and finds the
//    values on each side of the losses there.
// 2. `by_ends` takes the values that reach the run's two ends, and subtracts its entries.
// 3. `as_whole` tries those two again out to the nearest settled values, if a tie or a dispute
//    leaves an end open. That makes the gap's stretch longer.
// 4. `in_pieces` trusts the complete ties inside the run as well, cuts it at the values that they
//    settle, and adds up the pieces. That gets past an entry which doesn't tell how far it moved.
//
// If none gives an amount, the first that applies stands. A piece, or a loss among stages, is
// itself measured `as_whole`.

import ./chain { Reading, Run }
import ./effect { Route }
import ./facts { Fact, Fragment, Value }
import ./gaps { Missing }
import ./possible { Possible }
import ./spread { Spread }
import ./steps { Step }
import ./survey { Survey }

// What's missing from a run, which rests on the fragments in `start..end`. `ends` has the values
// that this supposes the run to start and end at.
pub data Measured {
  run: Run,
  before: Value?,
  after: Value?,
  missing: Missing,
  ends: Route,
  start: Size,
  end: Size,
}

fn Measured.is_exact(self) -> Bool { @missing is :amount(_) }

// Returns a measure for each gap, in order. A gap can take in several breaks.
pub fn of_breaks(breaks: [Run], survey: Survey, fragments: [Fragment]) -> List<Measured> {
  // No break is lost, and none is made up.
  claim every run in breaks {
    any each in result { each.run.contains(run) }
  }

  claim every each in result {
    any run in breaks { each.run.contains(run) }
  }

  broken = chain.joined(breaks)
  gauge = Gauge.of(broken, fragments, survey.row, survey.is_declared)
  trusting = gauge.trusting(survey.is_trusted)
  apart = broken.map(run => measure(run, gauge, trusting))

  // Two gaps are one if what each supposes would leave a loss between them.
  joined = chain.joined(List.filled_by(broken.size, index => {
    if apart.get(index + 1) is some(next) and gauge.has_loss_between(apart[index], next) {
      return Run { ..broken[index], end: max(broken[index].end, broken[index + 1].start) }
    }

    broken[index]
  }))

  if joined == broken { apart } else { joined.map(run => measure(run, gauge, trusting)) }
}

fn measure(run: Run, gauge: Gauge, trusting: Gauge?) -> Measured {
  claim result.run.contains(run)

  whole = gauge.as_whole(run)
  if whole.is_exact() { return whole }
  pieces = trusting?.in_pieces(run) else return whole
  if pieces.is_exact() { pieces } else { whole }
}

// A row of steps, which of them are in no gap, and the values that the trusted ones give.
type Gauge {
  fragments: [Fragment],
  row: [Step],
  is_declared: [Bool],
  connects: List<Bool>,
  is_trusted: List<Bool>,
  reading: Reading,
}

fn Gauge.of(broken: [Run], fragments: [Fragment], row: [Step], is_declared: [Bool]) -> Gauge {
  connects = chain.without(List.filled(row.size, true), broken)
  is_trusted =
    List.filled_by(row.size, index => connects[index] and can_settle_side(row, is_declared, index))
  Gauge { fragments, row, is_declared, connects, is_trusted, reading: Reading.of(row, is_trusted) }
}

// A gap can take in a tie that's declared complete and isn't contradicted, and so gives known
// values. If any does, this returns a gauge that trusts all such steps too.
fn Gauge.trusting(self, is_believed: [Bool]) -> Gauge? {
  from self

  has_tie = any index, step in @row {
    is_believed[index] and not @connects[index] and step.effect is :routes(_)
  }

  if not has_tie { return none }
  is_trusted = List.filled_by(@row.size, index => {
    (@connects[index] or is_believed[index]) and can_settle_side(@row, @is_declared, index)
  })

  Gauge { ..self, is_trusted, reading: Reading.of(@row, is_trusted) }
}

fn Gauge.as_whole(self, run: Run) -> Measured {
  claim result.run.contains(run)

  narrow = @as_it_stands(run)
  if narrow.is_exact() { return narrow }

  // An amount that depends on a tie's order can still be exact over a longer stretch.
  wider = out_to_settled(run, @connects, @reading)
  if wider == run { return narrow }
  wide = @as_it_stands(wider)
  if wide.is_exact() { wide } else { narrow }
}

// Measures just this run, by its stages or else by its ends.
fn Gauge.as_it_stands(self, run: Run) -> Measured {
  claim result.run == run

  around = Route { before: @reading.values_at(run.start), after: @reading.values_at(run.end) }
  staged = @by_stages(run, around) else return @by_ends(run, around)
  if staged.is_exact() { return staged }
  plain = @by_ends(run, around)
  if plain.is_exact() { plain } else { staged }
}

fn Gauge.by_ends(self, run: Run, around: Route) -> Measured {
  claim result.run == run

  (first, last) = (@row[run.start], @row[run.end - 1])
  facts = @fragments[first.start..last.end].map(each => each.fact)
  entries = facts.filter(fact => fact is not :held(_))
  Measured {
    run,
    before: around.before.only(),
    after: around.after.only(),
    missing: missing_between(around.before, entries, around.after),
    ends: Route {
      before: around.before.intersection(first.bounds.before),
      after: around.after.intersection(last.bounds.after),
    },
    start: @reading.earlier[run.start].origin,
    end: @reading.later[run.end].origin,
  }
}

// Finds the losses among the stages of a run's ties, if they have any.
fn Gauge.by_stages(self, run: Run, around: Route) -> Measured? {
  claim if result is some(measured) { measured.run == run }

  if @row[run.start..run.end].all(step => step.lineup is none) { return none }
  apart = Spread.of(run, around, @fragments, @row, @is_declared)
  broken = chain.joined(chain.breaks(apart.row))
  inner = Gauge.of(broken, apart.fragments, apart.row, apart.is_declared)

  // allow(may-not-terminate): the steps of a spread have no lineups.
  var found = try together(broken.map(part => inner.as_whole(part)))
  opening = chain.backward_over(apart.row[1..found.run.start], found.ends.before)
  closing = chain.forward_over(apart.row[found.run.end..apart.row.size - 1], found.ends.after)
  found.ends = Route {
    before: opening.intersection(around.before),
    after: closing.intersection(around.after),
  }

  // Stages can pick a value for an open side. If the trail beyond can't have it, more is missing.
  if found.is_exact() and not @leads_on(run, found.ends) { found.missing = :ambiguous }
  (start, end) = (@reading.earlier[run.start].origin, @reading.later[run.end].origin)
  Measured { ..found, run, start, end }
}

// Whether these ends of a run connect with the steps on each side of it, up to the next gap.
fn Gauge.leads_on(self, run: Run, ends: Route) -> Bool {
  var start = run.start, end = run.end
  while @connects.get(start - 1) == true { start -= 1 }
  while @connects.get(end) == true { end += 1 }
  not chain.backward_over(@row[start..run.start], ends.before).is_empty()
    and not chain.forward_over(@row[run.end..end], ends.after).is_empty()
}

// Cuts a run at each settled value, and measures the pieces from which changes can be missing.
fn Gauge.in_pieces(self, run: Run) -> Measured {
  claim result.run.contains(run)

  var pieces = List<Measured>(), start = run.start
  for end in run.start + 1..=run.end {
    if end < run.end and @reading.values_at(end).only() is none { continue }
    if @is_trusted[start..end].has(false) { pieces.push(@as_whole(Run { start, end })) }
    start = end
  }

  var found = together(pieces) else panic("trusted steps connect")

  // Trusted steps at either end open or close the gap, as stated values beside it would.
  if run.start < found.run.start {
    found.before = @number_at(run.start + 1)
    found.ends.before = @reading.values_at(run.start)
  }

  if found.run.end < run.end {
    found.after = @number_at(run.end - 1)
    found.ends.after = @reading.values_at(run.end)
  }

  Measured {
    ..found,
    run: Run { start: min(run.start, found.run.start), end: max(run.end, found.run.end) },
    start: min(found.start, @reading.earlier[run.start].origin),
    end: max(found.end, @reading.later[run.end].origin),
  }
}

fn Gauge.number_at(self, point: Size) -> Value? {
  value = try @reading.values_at(point).only()
  if value is :number(_) { value } else { none }
}

// Takes two neighboring gaps. If a value between them is settled, each has been held to that.
fn Gauge.has_loss_between(self, earlier: Measured, later: Measured) -> Bool {
  (start, end) = (earlier.run.end, later.run.start)
  earlier.missing != :not_a_counter
    and later.missing != :not_a_counter
    and (every point in start..=end { @reading.values_at(point).only() is none })
    and not chain.forward_over(@row[start..end], earlier.ends.after).overlaps(later.ends.before)
}

// Makes one measure of these, which are in order.
fn together(parts: [Measured]) -> Measured? {
  (first, last) = (try parts.first(), try parts.last())
  Measured {
    run: Run { start: first.run.start, end: last.run.end },
    before: first.before,
    after: last.after,
    missing: net(parts),
    ends: Route { before: first.ends.before, after: last.ends.after },
    start: first.start,
    end: last.end,
  }
}

fn net(parts: [Measured]) -> Missing {
  if parts.any(part => part.missing == :not_a_counter) { return :not_a_counter }
  var total: i128 = 0
  for part in parts {
    :amount(amount) = part.missing else return :ambiguous
    total += amount
  }

  :amount(total)
}

// A gap's sides rest on nothing from beyond a hole, or from backups that disagree.
fn can_settle_side(row: [Step], is_declared: [Bool], index: Size) -> Bool {
  if row[index].kind != :lull { return true }
  is_declared[index] and [index - 1, index + 1].all(beside => row.get(beside)?.caveat != :disputed)
}

// Takes in the steps that connect on each side of a run, up to the nearest settled value. A side
// that reaches none stays as it was, since the next gap may need those steps.
fn out_to_settled(run: Run, connects: [Bool], reading: Reading) -> Run {
  claim result.contains(run)

  // It takes in no step of another gap.
  claim every index in result.start..result.end {
    run.start <= index < run.end or connects.get(index) == true
  }

  var start = run.start, end = run.end
  while connects.get(start - 1) == true and reading.values_at(start).only() is none { start -= 1 }
  while connects.get(end) == true and reading.values_at(end).only() is none { end += 1 }
  if reading.values_at(start).only() is none { start = run.start }
  if reading.values_at(end).only() is none { end = run.end }
  Run { start, end }
}

fn missing_between(before: Possible, entries: [Fact], after: Possible) -> Missing {
  // With the missing amount, the books balance whichever values the counter really had.
  claim if result is :amount(amount) {
    every first: Value {
      every last: Value {
        if before.has(first) and after.has(last) {
          first is :number(opening)
            and last is :number(closing)
            and opening + entries.sum(entry => steps.movement(entry)) + amount == closing
        }
      }
    }
  }

  // An amount is given whenever each side is one number, and every entry tells how far it moved.
  claim every opening: i128 {
    every closing: i128 {
      if before.is_exactly(:number(opening))
          and after.is_exactly(:number(closing))
          and entries.all(entry => entry is :added(_) | :changed(:number(_), :number(_))) {
        result is :amount(_)
      }
    }
  }

  // It's not a counter exactly when a side can't be a number, or an entry states something else.
  claim (result == :not_a_counter)
    == ((every number: i128 { not before.has(:number(number)) })
      or (every number: i128 { not after.has(:number(number)) })
      or entries.any(
        entry => entry is not (:added(_) | :set(:number(_)) | :changed(:number(_), :number(_)))
      ))

  if before.only() is some(:number(first))
      and after.only() is some(:number(last))
      and steps.total_amount(entries) is some(total) {
    return :amount(last - first - total)
  }

  is_counter = may_be_number(before) and may_be_number(after) and entries.all(is_about_numbers)
  if is_counter { :ambiguous } else { :not_a_counter }
}

fn may_be_number(values: Possible) -> Bool { values.overlaps(Possible { unlisted: :any_number }) }

fn is_about_numbers(entry: Fact) -> Bool {
  entry is :added(_) | :set(:number(_)) | :changed(:number(_), :number(_))
}
