// Carries values along a row of steps, and finds where they fail to connect.

part proofs/chain

import ./facts { Fragment, Value }
import ./history { History }
import ./possible { Possible }
import ./steps { Step }

// What the evidence on one side of a point says of the value there. It rests on the fragments
// between that point and `origin`, and is disputed if those have backups that disagree.
pub data Carried { values: Possible, origin: Size, is_disputed: Bool = false }

pub fn Carried.silent(origin: Size) -> Carried { Carried { values: Possible.anything(), origin } }

// What it says without taking a side in a dispute.
pub fn Carried.undisputed(self) -> Possible {
  if @is_disputed { Possible.anything() } else { @values }
}

// Whether the field could have had these values before each step, and after the last.
pub spec fn fits(history: [Value], steps: [Step], is_trusted: [Bool]) -> Bool {
  history.size == steps.size + 1
    and is_trusted.size == steps.size
    and every index in 0..steps.size {
      if is_trusted[index] {
        steps[index].effect.allows(history[index], history[index + 1])
      }
    }
}

// What the earlier and the later steps say at the point before each step, and after the last.
pub data Reading { earlier: List<Carried>, later: List<Carried> }

// A step that isn't trusted may have changes missing, so nothing is carried over it.
pub fn Reading.of(steps: [Step], is_trusted: [Bool]) -> Reading {
  // No history that fits the trusted steps is ruled out.
  claim result.earlier.size == steps.size + 1 and result.later.size == steps.size + 1
  claim every history: List<Value> {
    if fits(history, steps, is_trusted) {
      every point, value in history {
        result.earlier[point].values.has(value) and result.later[point].values.has(value)
      }
    }
  }

  claim every past: History {
    if is_linked(steps) and trusted_steps_allow(past, steps, is_trusted) {
      result.allows(past, steps)
    }
  }

  reading = Reading { earlier: forward(steps, is_trusted), later: backward(steps, is_trusted) }
  prove every past: History {
    if is_linked(steps) and trusted_steps_allow(past, steps, is_trusted) {
      reading.allows(past, steps)
    }
  } by {
    spec values = range_list(0, steps.size + 1).map(point => past.at(instant(steps, point)))
    prove every index, step in steps {
      values[index] == past.at(step.instants.first)
        and values[index + 1] == past.at(step.instants.last)
    }

    prove fits(values, steps, is_trusted) and not is_disputed(steps, is_trusted)
    prove every point in 0..=steps.size {
      reading.earlier[point].allows(values[point]) and reading.later[point].allows(values[point])
    }
  }

  reading
}

pub fn Reading.values_at(self, point: Size) -> Possible {
  @earlier[point].values.intersection(@later[point].values)
}

// Carries values outward from some steps, given in order, that now allow less than they did. It
// stops where nothing changes or nothing connects, and returns the steps that have new values
// beside them.
pub fn Reading.narrow(edit self, steps: [Step], is_trusted: [Bool], narrowed: [Size]) -> List<Int> {
  var reached = List<Int>()
  for start in narrowed {
    var index = Int(start)
    while is_trusted[index] {
      next = carry(:forward, steps[index], @earlier[index])
      if not @earlier[index + 1].narrow_to(next) { break }
      index += 1
      reached.push(index)
    }
  }

  for start in reverse narrowed {
    var index = Int(start)
    while is_trusted[index] {
      next = carry(:backward, steps[index], @later[index + 1])
      if not @later[index].narrow_to(next) { break }
      index -= 1
      reached.push(index)
    }
  }

  reached
}

pub fn Carried.says_same_as(self, other: Carried) -> Bool {
  @values == other.values and @is_disputed == other.is_disputed
}

fn Carried.narrow_to(edit self, take next: Carried) -> Bool {
  if next.values.is_empty() or @says_same_as(next) { return false }

  self = next
  true
}

fn forward(steps: [Step], is_trusted: [Bool]) -> List<Carried> {
  claim result.size == steps.size + 1
  claim is_disputed(steps, is_trusted) or every each in result { not each.is_disputed }
  claim every history: List<Value> {
    if fits(history, steps, is_trusted) {
      every point, value in history { result[point].values.has(value) }
    }
  }

  var carried: List<Carried> = [Carried.silent(0)]
  for index, step in steps {
    invariant every history: List<Value> {
      if fits(history, steps, is_trusted) {
        every point in 0..=index { carried[point].values.has(history[point]) }
      }
    }

    next = if is_trusted[index] {
      carry(:forward, step, carried[index])
    } else {
      Carried.silent(step.end)
    }

    carried.push(next)
  }

  carried
}

fn backward(steps: [Step], is_trusted: [Bool]) -> List<Carried> {
  claim result.size == steps.size + 1
  claim is_disputed(steps, is_trusted) or every each in result { not each.is_disputed }
  claim every history: List<Value> {
    if fits(history, steps, is_trusted) {
      every point, value in history { result[point].values.has(value) }
    }
  }

  var carried = List.filled(steps.size + 1, Carried.silent(steps.last()?.end else 0))
  for index, step in reverse steps {
    carried[index] = if is_trusted[index] {
      carry(:backward, step, carried[index + 1])
    } else {
      Carried.silent(step.start)
    }
  }

  carried
}

pub type Direction = forward | backward

// Takes what reaches one side of a step, and returns what that says of its other side.
//
// A step starts afresh if what leads up to it makes no difference. So does a dispute, since that
// would otherwise have a side picked. Only a search can tell whether a dispute reaches over a tie.
pub inline fn carry(direction: Direction, step: Step, reaching: Carried) -> Carried {
  origin = if direction == :forward { step.start } else { step.end }
  if step.caveat == :unsearched and reaching.is_disputed {
    return Carried { values: over(direction, step, Possible.anything()), origin }
  }

  values = over(direction, step, reaching.values)
  if step.effect is :routes(_) {
    (alone, is_dispute) = (over(direction, step, Possible.anything()), step.caveat == :disputed)

    // Going backward, the values can be endless, and then `==` misses the same ones listed
    // differently. A dispute has to stop here all the same, or it would contradict earlier moments.
    // Anything else loses nothing by going on, and stays cited: the moments before "set to open"
    // and "set to late" cite a later backup of "open", which is what puts those two in order.
    ends_dispute = direction == :backward and reaching.is_disputed and values.has_all(alone)
    if is_dispute or ends_dispute or values == alone {
      return Carried { values: alone, origin, is_disputed: is_dispute }
    }
  }

  Carried { values, origin: reaching.origin, is_disputed: reaching.is_disputed }
}

inline fn over(direction: Direction, step: Step, values: Possible) -> Possible {
  match direction {
    :forward => step.effect.forward(values)
    :backward => step.effect.backward(values)
  }
}

// Carries values over some steps, as if nothing were missing from them.
pub fn forward_over(row: [Step], take values: Possible) -> Possible {
  for step in row { values = step.effect.forward(values) }
  values
}

pub fn backward_over(row: [Step], take values: Possible) -> Possible {
  for step in reverse row { values = step.effect.backward(values) }
  values
}

// The steps in `start..end`.
pub data Run { start: Size, end: Size }

// Whether no history goes through these steps, from the values that the step before them leaves to
// those that the step after them needs.
pub spec fn Run.is_broken(self, row: [Step]) -> Bool {
  @start < @end <= row.size and every past: History { not is_crossed(past, row, @start, @end) }
}

pub spec fn Run.contains(self, other: Run) -> Bool { @start <= other.start and other.end <= @end }

// Two steps that state values, which the amounts between them don't lead from one to the other.
pub spec data Mismatch { opening: Int, closing: Int, first: Value, last: Value }

// Returns each run that must have a change missing, and has no shorter such run inside it. They're
// in order, and may overlap.
pub fn breaks(steps: [Step]) -> List<Run> {
  claim if is_linked(steps) {
    every run in result { run.is_broken(steps) }
  }

  claim every mismatch: Mismatch {
    if mismatch.is_in(steps) { mismatch.is_found(result) }
  }

  var found = List<Run>(), resume_at = 0
  while end_of_break(steps, resume_at) is some(end) {
    invariant every mismatch: Mismatch {
      if mismatch.is_in(steps) {
        mismatch.is_found(found) or resume_at <= mismatch.opening + 1
      }
    }

    start = start_of_break(steps, end)
    found.push(Run { start, end })
    resume_at = start + 1
  }

  found
}

fn end_of_break(steps: [Step], start: Size) -> Size? {
  claim every mismatch: Mismatch {
    if mismatch.is_in(steps) and start <= mismatch.opening + 1 {
      result is some(end) and end <= mismatch.closing
    }
  }

  var values = allowed_before(steps, start)
  for index in start..steps.size {
    invariant every mismatch: Mismatch {
      if mismatch.is_in(steps) and start <= mismatch.opening + 1 {
        index < mismatch.closing
          and (index <= mismatch.opening or mismatch.bounds(steps, index, values))
      }
    }

    spec before = values
    values = steps[index].effect.forward(values)
    prove every mismatch: Mismatch {
      if mismatch.is_in(steps) and start <= mismatch.opening + 1 and index >= mismatch.opening {
        mismatch.bounds(steps, index + 1, values)
      }
    } by {
      one_step_on(mismatch, steps, index, before, values)
    }

    if not values.overlaps(allowed_after(steps, index)) { return index + 1 }
  }

  none
}

pub fn start_of_break(steps: [Step], end: Size) -> Size {
  require 0 < end <= steps.size
  claim result < end
  claim if is_linked(steps) {
    every past: History { not is_crossed(past, steps, result, end) }
  }

  var values = allowed_after(steps, end - 1)
  for index in reverse 0..end {
    invariant if is_linked(steps) {
      every past: History {
        if is_finished(past, steps, index, end) { values.has(past.at(instant(steps, index))) }
      }
    }

    values = steps[index].effect.backward(values)
    if not values.overlaps(allowed_before(steps, index)) { return index }
  }

  panic("steps that fail to connect going forward also fail going backward")
}

fn allowed_before(steps: [Step], index: Size) -> Possible {
  if index == 0 { Possible.anything() } else { steps[index - 1].bounds.after }
}

pub fn allowed_after(steps: [Step], index: Size) -> Possible {
  if index + 1 == steps.size { Possible.anything() } else { steps[index + 1].bounds.before }
}

// Joins the breaks that overlap or touch, since no single value between them can be relied on.
pub fn joined(runs: [Run]) -> List<Run> {
  // No break is lost, and none is made up.
  claim every run in runs {
    any outer in result { outer.contains(run) }
  }

  claim every outer in result {
    any run in runs { outer.contains(run) }
  }

  var found = List<Run>()
  for run in runs {
    if edit found.last() is some(latest) and run.start <= latest.end {
      latest = Run { start: min(latest.start, run.start), end: max(latest.end, run.end) }
    } else {
      found.push(run)
    }
  }

  found
}

// Stops trusting the steps in these runs.
pub fn without(take is_trusted: List<Bool>, runs: [Run]) -> List<Bool> {
  claim result.size == (old is_trusted).size
  claim every index, is_kept in result { not is_kept or (old is_trusted)[index] }
  claim if runs.is_empty() { result == old is_trusted }

  for run in runs {
    for index in run.start..run.end { is_trusted[index] = false }
  }

  is_trusted
}
