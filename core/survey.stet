// One field's steps, which of them to trust, and what the trusted ones say.

import ./chain { Mismatch, Reading, Run }
import ./coverage { Coverage, Span }
import ./effect { Route }
import ./facts { Fragment }
import ./history { History }
import ./lineup { Lineups }
import ./possible { Possible }
import ./steps { Step }

// A step is trusted if it's declared complete, and isn't in a break that refutes the declaration.
//
// Lending changes a survey in two ways. A `Revision` replaces a step, and keeps all the rest up to
// date. A loan narrows a step and then the reading, but leaves what's trusted as it was, since a
// break that a loan causes is the loan's fault.
pub data Survey {
  row: List<Step>,
  is_declared: List<Bool>,
  is_trusted: List<Bool>,
  reading: Reading,
}

// Where a new survey's steps fail to connect. They're kept apart from it, since changing its steps
// would make them stale. `refuted` has those that are declared complete, which show that the
// declaration is wrong there.
pub data Breaks { all: List<Run>, refuted: List<Run> }

pub spec fn Survey.is_of(self, fragments: [Fragment], coverage: Coverage) -> Bool {
  steps.is_in_order(fragments)
    and steps.is_row(@row, fragments)
    and marks_declared(@is_declared, @row, coverage)
    and every past: History {
      if past.fits(fragments, coverage) {
        @is_trusted == @is_declared and @reading.allows(past, @row)
      }
    }
}

pub spec fn Breaks.are_of(self, row: [Step], fragments: [Fragment], coverage: Coverage) -> Bool {
  (every run in @all { run.is_broken(row) })
    and (every mismatch: Mismatch {
      if mismatch.is_in(row) { mismatch.is_found(@all) }
    })
    and every past: History {
      if past.fits(fragments, coverage) { @refuted.is_empty() }
    }
}

spec fn marks_declared(is_declared: [Bool], row: [Step], coverage: Coverage) -> Bool {
  is_declared.size == row.size and every index, step in row {
    if is_declared[index] {
      step.kind == :held or every time in step.span.first..=step.span.last { coverage.has(time) }
    }
  }
}

pub fn Survey.of(
  fragments: [Fragment],
  coverage: Coverage,
  search_limit: Size,
  lineups: Lineups,
) -> (Survey, Breaks) {
  proved require steps.is_in_order(fragments)
  claim result.0.is_of(fragments, coverage) and result.1.are_of(result.0.row, fragments, coverage)

  row = steps.lay_out(fragments, search_limit, lineups)
  breaks = chain.breaks(row)

  // A held value needs no declaration, since no change can be missing from inside it.
  is_declared = row.map(step => step.kind == :held or coverage.covers(step.span))
  declared_breaks = breaks.filter(run => not is_declared[run.start..run.end].has(false))
  refuted = chain.joined(declared_breaks)
  is_trusted = chain.without(is_declared, refuted)
  reading = Reading.of(row, is_trusted)

  prove every past: History {
    if past.fits(fragments, coverage) {
      refuted.is_empty() and is_trusted == is_declared and reading.allows(past, row)
    }
  } by {
    if declared_breaks.first() is some(run) {
      chain.break_has_change_missing(past, fragments, row, run)
    }

    prove refuted.is_empty()
    prove every index, step in row {
      if is_trusted[index] { step.allows(past) }
    } by {
      steps.step_allows_history(step, fragments, past)
    }
  }

  (Survey { row, is_declared, is_trusted, reading }, Breaks { all: breaks, refuted })
}

// The steps with a timestamp in this span, and the lull on each side of them. Lulls and other steps
// take turns, from a lull at each end of the row.
pub fn Survey.steps_during(self, span: Span) -> Run {
  first = @row.partition_point(step => step.span.last < span.first)
  last = @row.partition_point(step => step.span.first <= span.last) - 1
  Run { start: first - first % 2, end: last + last % 2 + 1 }
}

// Keeps only a run of steps, with the values that reach it. The lulls at its ends aren't taken to
// be declared, as at the ends of any row.
pub fn Survey.within(self, run: Run) -> Survey {
  row = @row[run.start..run.end]
  ends = [Run { start: 0, end: 1 }, Run { start: row.size - 1, end: row.size }]
  Survey {
    row,
    is_declared: chain.without(copy @is_declared[run.start..run.end], ends),
    is_trusted: chain.without(copy @is_trusted[run.start..run.end], ends),
    reading: Reading {
      earlier: @reading.earlier[run.start..=run.end],
      later: @reading.later[run.start..=run.end],
    },
  }
}

// The values that reach a step from each side, without taking a side in a dispute.
pub fn Survey.around(self, index: Size) -> Route {
  Route {
    before: @reading.earlier[index].undisputed(),
    after: @reading.later[index + 1].undisputed(),
  }
}

// The start and end of the fragments that give the values on each side of a run.
pub fn Survey.grounds_around(self, run: Run) -> (Size, Size) {
  (@reading.earlier[run.start].origin, @reading.later[run.end].origin)
}

// The start and end of the fragments that a finding about a tie's order rests on, unless the tie is
// in a refuted break.
pub fn Survey.grounds_for_order(self, index: Size, fragments: [Fragment]) -> (Size, Size) {
  step = @row[index]
  if not @is_declared[index] or step.is_wholly_ordered() or step.effect is :shift(_) {
    return (step.start, step.end)
  }

  // A side isn't needed if it rules out nothing that's left without it.
  around = @around(index)
  needs_later =
    around.after.unlisted != :anything and step.effect.forward(around.before).only() is none
  starts = step.effect.backward(if needs_later { around.after } else { Possible.anything() })
  needs_earlier =
    around.before.unlisted != :anything and starts.only() is none and not step.overwrites(fragments)
  (
    if needs_earlier { @reading.earlier[index].origin } else { step.start },
    if needs_later { @reading.later[index + 1].origin } else { step.end },
  )
}

pub fn Breaks.refuted_at(self, index: Size) -> Run? {
  next = try @refuted.get(@refuted.partition_point(run => run.end <= index))
  if next.start <= index { next } else { none }
}
