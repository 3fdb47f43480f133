// Why a break shows that a change is missing.

part of chain

pub spec fn is_linked(row: [Step]) -> Bool {
  every index in 1..row.size { row[index].instants.first == row[index - 1].instants.last }
}

// The time of the value before a step, or after the last.
pub spec fn instant(row: [Step], point: Int) -> Int {
  if row.get(point) is some(step) {
    step.instants.first
  } else if row.last() is some(last) {
    last.instants.last
  } else {
    0
  }
}

spec fn is_finished(past: History, row: [Step], start: Int, end: Int) -> Bool {
  0 <= start <= end <= row.size
    and (every index in start..end { row[index].allows(past) })
    and (end == row.size or row[end].is_bounded(past))
}

spec fn is_crossed(past: History, row: [Step], start: Int, end: Int) -> Bool {
  is_finished(past, row, start, end) and (start == 0 or row[start - 1].is_bounded(past))
}

pub spec fn is_recorded(past: History, fragments: [Fragment], step: Step) -> Bool {
  step.kind == :held or past.is_recorded_during(fragments, step.span)
}

pub proof fn break_has_change_missing(past: History, fragments: [Fragment], row: [Step], run: Run) {
  require steps.is_row(row, fragments), run.is_broken(row), past.is_candidate(fragments)
  claim any index in run.start..run.end { not is_recorded(past, fragments, row[index]) }

  if every index in run.start..run.end { is_recorded(past, fragments, row[index]) } {
    prove every index in run.start..run.end { row[index].allows(past) } by {
      steps.step_allows_history(row[index], fragments, past)
    }

    if run.start > 0 {
      neighbor_is_bounded(past, fragments, row[run.start - 1], row[run.start])
    }

    if run.end < row.size {
      neighbor_is_bounded(past, fragments, row[run.end], row[run.end - 1])
    }

    prove is_crossed(past, row, run.start, run.end)
  }
}

// A lull shares a moment with the entries on each side of it.
proof fn neighbor_is_bounded(past: History, fragments: [Fragment], neighbor: Step, step: Step) {
  require neighbor.is_in(fragments),
    step.is_in(fragments),
    neighbor.precedes(step) or step.precedes(neighbor)
  require past.is_candidate(fragments), is_recorded(past, fragments, step)
  claim neighbor.is_bounded(past)

  if neighbor.kind != :lull { steps.step_allows_history(neighbor, fragments, past) }
}

pub proof fn spans_are_in_order(row: [Step], fragments: [Fragment], first: Int, last: Int) {
  require steps.is_row(row, fragments), 0 <= first < last < row.size
  claim row[first].span.first <= row[first].span.last <= row[last].span.first <= row[last].span.last

  decreases last

  if first < last - 1 { spans_are_in_order(row, fragments, first, last - 1) }
}

spec fn is_disputed(steps: [Step], is_trusted: [Bool]) -> Bool {
  any index, step in steps { step.caveat == :disputed and is_trusted.get(index) == true }
}

pub spec fn trusted_steps_allow(past: History, row: [Step], is_trusted: [Bool]) -> Bool {
  is_trusted.size == row.size and every index, step in row {
    if is_trusted[index] { step.allows(past) }
  }
}

pub spec fn Carried.allows(self, value: Value) -> Bool { @values.has(value) and not @is_disputed }

pub spec fn Reading.allows(self, past: History, row: [Step]) -> Bool {
  @earlier.size == row.size + 1 and @later.size == row.size + 1 and every index, step in row {
    @earlier[index].allows(past.at(step.instants.first))
      and @later[index + 1].allows(past.at(step.instants.last))
  }
}

spec fn shift_of(step: Step) -> Int {
  if step.effect is :shift(amount) { amount } else { 0 }
}

// Whether steps that only add lead from one value to the other.
spec fn adds_up(first: Value, between: [Step], last: Value) -> Bool {
  (first is :number(opening)
      and last is :number(closing)
      and closing == opening + between.sum(shift_of))
    or (first == last and every step in between { step.effect is :unchanged })
}

pub spec fn Mismatch.is_in(self, row: [Step]) -> Bool {
  0 <= @opening
    and @opening + 1 < @closing < row.size
    and steps.only_leads_to(row[@opening].effect, @first)
    and (every value: Value {
      if row[@opening].bounds.after.has(value) { value == @first }
    })
    and (every value: Value {
      if row[@closing].bounds.before.has(value) { value == @last }
    })
    and (every index in @opening + 1..@closing { row[index].effect is not :routes(_) })
    and not adds_up(@first, row[@opening + 1..@closing], @last)
}

pub spec fn Mismatch.is_found(self, runs: [Run]) -> Bool {
  any run in runs { run.start < @closing and @opening + 1 < run.end }
}

// Whether there's no value before a step but the one that the amounts so far lead to.
spec fn Mismatch.bounds(self, row: [Step], point: Int, values: Possible) -> Bool {
  0 <= @opening < point <= row.size and every value: Value {
    if values.has(value) { adds_up(@first, row[@opening + 1..point], value) }
  }
}

proof fn one_step_on(
  mismatch: Mismatch,
  row: [Step],
  index: Int,
  before: Possible,
  after: Possible,
) {
  require mismatch.is_in(row), mismatch.opening <= index < mismatch.closing
  require index == mismatch.opening or mismatch.bounds(row, index, before)
  require if before.is_finite() or row[index].effect is :routes(_) {
    every last: Value {
      if after.has(last) {
        any first: Value { before.has(first) and row[index].effect.allows(first, last) }
      }
    }
  }

  claim mismatch.bounds(row, index + 1, after)

  if index > mismatch.opening {
    prove before.is_finite() or (before.has(:number(0)) and before.has(:number(1)))
  }
}

pub proof fn positions_are_in_order(row: [Step], fragments: [Fragment], first: Int, last: Int) {
  require steps.is_row(row, fragments), 0 <= first < last < row.size
  claim row[first].end <= row[last].start <= row[last].end <= fragments.size

  decreases last

  if first < last - 1 { positions_are_in_order(row, fragments, first, last - 1) }
}

// Where there are only amounts between two steps, the steps between shift a number by their sum.
pub proof fn amounts_are_shifts(row: [Step], fragments: [Fragment], first: Int, last: Int) {
  require steps.is_row(row, fragments), 0 <= first < last < row.size

  spec start = row[first].end
  spec end = row[last].start

  require every index, fragment in fragments {
    if start <= index < end { fragment.fact is :added(_) }
  }

  claim start <= end <= fragments.size
  claim every index in first + 1..last { row[index].effect is not :routes(_) }
  claim row[first + 1..last].sum(shift_of)
    == fragments[start..end].sum(each => steps.movement(each.fact))
  claim start == end or any step in row[first + 1..last] { step.effect is not :unchanged }

  decreases last

  spec step = row[last - 1]
  prove step.precedes(row[last]) and step.is_in(fragments)
  if first < last - 1 {
    amounts_are_shifts(row, fragments, first, last - 1)
    spec group = fragments[step.start..step.end]
    if step.kind != :lull {
      prove steps.rank(fragments[step.start]) == step.rank()
      prove step.effect is :shift(total) and total == group.sum(each => steps.movement(each.fact))
    }
  }
}
