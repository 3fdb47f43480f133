// Why a gap has a change missing.

part of gaps

proof fn run_has_change_missing(fragments: [Fragment], row: [Step], run: Run) {
  require steps.is_row(row, fragments), run.start < row.size, 0 < run.end <= row.size
  require any inner: Run { run.contains(inner) and inner.is_broken(row) }

  spec span = Span { first: row[run.start].span.first, last: row[run.end - 1].span.last }
  claim every past: History {
    if past.matches_backups(fragments) { not past.is_recorded_during(fragments, span) }
  }

  prove every index in run.start..run.end {
    span.first <= row[index].span.first and row[index].span.last <= span.last
  } by {
    if run.start < index { chain.spans_are_in_order(row, fragments, run.start, index) }
    if index < run.end - 1 { chain.spans_are_in_order(row, fragments, index, run.end - 1) }
  }

  prove every past: History {
    every inner: Run {
      if past.matches_backups(fragments) and run.contains(inner) and inner.is_broken(row) {
        not past.is_recorded_during(fragments, span)
      }
    }
  } by {
    chain.break_has_change_missing(past, fragments, row, inner)
  }
}
