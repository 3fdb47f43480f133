// Why a timeline rules out no history that fits the evidence.

part of timeline

spec fn marks_declared(is_declared: [Bool], row: [Step], coverage: Coverage) -> Bool {
  is_declared.size == row.size and every index, step in row {
    if is_declared[index] {
      step.kind == :held or every time in step.span.first..=step.span.last { coverage.has(time) }
    }
  }
}

proof fn declared_steps_are_recorded(
  past: History,
  fragments: [Fragment],
  coverage: Coverage,
  row: [Step],
  is_declared: [Bool],
) {
  require past.fits(fragments, coverage), marks_declared(is_declared, row, coverage)
  claim every index, step in row {
    if is_declared[index] { chain.is_recorded(past, fragments, step) }
  }
}
