// Why a gap has a change missing.

part of gaps

proof fn run_has_change_missing(fragments: [Fragment], row: [Step], run: Run) {
  require steps.is_row(row, fragments), run.start < row.size, 0 < run.end <= row.size
  require any inner: Run { run.contains(inner) and inner.is_broken(row) }

  spec span = Span { first: row[run.start].span.first, last: row[run.end - 1].span.last }
  claim every past: History {
    if past.is_candidate(fragments) { not past.is_recorded_during(fragments, span) }
  }

  prove every index in run.start..run.end {
    span.first <= row[index].span.first and row[index].span.last <= span.last
  } by {
    if run.start < index { chain.spans_are_in_order(row, fragments, run.start, index) }
  }

  prove every past: History {
    every inner: Run {
      if past.is_candidate(fragments) and run.contains(inner) and inner.is_broken(row) {
        not past.is_recorded_during(fragments, span)
      }
    }
  } by {
    chain.break_has_change_missing(past, fragments, row, inner)
  }
}

spec fn spans(gap: Gap, run: Run, row: [Step]) -> Bool {
  0 < run.start < run.end <= row.size
    and gap.stretch.from.micros() == row[run.start - 1].span.last
    and gap.stretch.to.micros() == row[run.end - 1].span.last
}

spec fn meets(run: Run, row: [Step], opening: Fragment, closing: Fragment) -> Bool {
  run.start < run.end <= row.size
    and row[run.start].span.last <= closing.at.micros()
    and opening.at.micros() <= row[run.end - 1].span.last
}

proof fn wider_run_meets(fragments: [Fragment], row: [Step], run: Run, outer: Run, gap: Gap) {
  require steps.is_row(row, fragments),
    outer.contains(run),
    run.start < run.end,
    spans(gap, outer, row)
  claim gap.stretch.from.micros() <= row[run.start].span.last
  claim row[run.end - 1].span.last <= gap.stretch.to.micros()

  chain.spans_are_in_order(row, fragments, outer.start - 1, run.start)
}

proof fn mismatches_are_breaks(fragments: [Fragment], row: [Step], breaks: [Run]) {
  require steps.is_in_order(fragments),
    steps.is_row(row, fragments),
    every run in breaks { run.is_broken(row) }
  require every mismatch: Mismatch {
    if mismatch.is_in(row) { mismatch.is_found(breaks) }
  }

  claim every opening in fragments {
    every closing in fragments {
      if fail_to_connect(opening, closing, fragments) {
        any run in breaks { meets(run, row, opening, closing) }
      }
    }
  } by {
    spec first = fragments.find(opening) else 0
    spec last = fragments.find(closing) else 0
    spec mismatch = mismatch_at(fragments, row, first, last)
    is_mismatch(fragments, row, first, last)
    if breaks.first_where(run => run.start < mismatch.closing and mismatch.opening + 1 < run.end)
        is some(run) {
      chain.spans_are_in_order(row, fragments, run.start, mismatch.closing)
      chain.spans_are_in_order(row, fragments, mismatch.opening, run.end - 1)
    }
  }
}

spec fn mismatch_at(fragments: [Fragment], row: [Step], first: Int, last: Int) -> Mismatch {
  require 0 <= first < fragments.size, 0 <= last < fragments.size

  Mismatch {
    opening: steps.step_with(row, first, row.size - 1),
    closing: steps.step_with(row, last, row.size - 1),
    first: fragments[first].fact.new_value() else :absent,
    last: fragments[last].fact.old_value() else :absent,
  }
}

proof fn has_own_step(fragments: [Fragment], row: [Step], position: Int) {
  require steps.is_row(row, fragments),
    0 <= position < fragments.size,
    is_alone(fragments[position], fragments)

  spec index = steps.step_with(row, position, row.size - 1)
  claim 0 <= index < row.size
    and row[index].kind != :lull
    and row[index].start == position
    and row[index].end == position + 1
  claim row[index].span.last == fragments[position].at.micros()
    and row[index].bounds.is_tight(fragments[position].fact)
  claim if fragments[position].fact.new_value() is some(value) {
    steps.only_leads_to(row[index].effect, value)
  }

  claim every at, other in fragments {
    at == position or steps.rank(other) != steps.rank(fragments[position])
  }

  steps.fragment_has_step(row, fragments, position, row.size - 1)
  spec step = row[index]
  prove step.is_in(fragments)
}

proof fn is_mismatch(fragments: [Fragment], row: [Step], first: Int, last: Int) {
  require steps.is_in_order(fragments), steps.is_row(row, fragments)
  require 0 <= first < fragments.size,
    0 <= last < fragments.size,
    fail_to_connect(fragments[first], fragments[last], fragments)

  spec mismatch = mismatch_at(fragments, row, first, last)
  claim mismatch.is_in(row)
  claim row[mismatch.opening].span.last == fragments[first].at.micros()
    and row[mismatch.closing].span.last == fragments[last].at.micros()

  has_own_step(fragments, row, first)
  has_own_step(fragments, row, last)
  if mismatch.closing < mismatch.opening {
    chain.positions_are_in_order(row, fragments, mismatch.closing, mismatch.opening)
  }

  between_is_slice(fragments, first, last)

  chain.amounts_are_shifts(row, fragments, mismatch.opening, mismatch.closing)
}

proof fn between_is_slice(fragments: [Fragment], first: Int, last: Int) {
  require steps.is_in_order(fragments), 0 <= first < last < fragments.size

  spec opening = fragments[first]
  spec closing = fragments[last]

  require every at, other in fragments { at == first or steps.rank(other) != steps.rank(opening) }
  require every at, other in fragments { at == last or steps.rank(other) != steps.rank(closing) }

  claim fragments.filter(each => is_between(each, opening, closing)) == fragments[first + 1..last]

  prove fragments[..first + 1].filter(each => is_between(each, opening, closing)).size == 0
  prove fragments[last..].filter(each => is_between(each, opening, closing)).size == 0
}

// The order in which fragments are listed makes no difference to which fail to connect.
pub proof fn listing_is_ignored(
  opening: Fragment,
  closing: Fragment,
  given: [Fragment],
  listed: [Fragment],
) {
  require is_permutation(listed, given), fail_to_connect(opening, closing, given)
  claim fail_to_connect(opening, closing, listed) and listed.has(opening) and listed.has(closing)
}
