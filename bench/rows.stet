// Rows about one account, in shapes that could be slow. Each changes a balance and a status.

import fragments { Evidence, Fact, Field, Line, Past }

// `tie_size` rows share each second. In a relay, each field's order settles the other's next tie.
pub table Shape    | tie_size: Int | is_numbered: Bool | is_consistent: Bool {
  numbered_ties    | 4             | true              | true
  one_numbered_tie | 1_000_000     | true              | true
  equal_numbers    | 1_000_000     | true              | true
  one_lost_row     | 1_000_000     | true              | false
  one_stray_row    | 1_000_000     | true              | true
  lent_ties        | 4             | false             | true
  one_lent_tie     | 1_000_000     | false             | true
  lent_to_amounts  | 8             | false             | true
  relay            | 2             | false             | true
  opposed_ties     | 2             | false             | false
}

const balance = Field { record: "account", name: "balance" }
const status = Field { record: "account", name: "status" }

fn changed(before: Int, after: Int) -> Fact { :changed(:number(before), :number(after)) }

// A row's entries for the balance and the status.
fn Shape.entries(self, row: Int) -> (Fact, Fact) {
  (stated, set) = (changed(row, row + 1), Fact.set(:number(row + 1)))
  mixed = if row % 4 == 0 {
    changed(row * row, (row + 1) * (row + 1))
  } else {
    Fact.added(2 * row + 1)
  }

  match self {
    :numbered_ties | :one_numbered_tie | :one_lost_row | :one_stray_row => (mixed, set)
    :equal_numbers | :lent_ties | :one_lent_tie => (stated, set)
    :lent_to_amounts => (mixed, stated)
    :opposed_ties => (stated, changed(row ^ 1, (row ^ 1) + 1))
    :relay => {
      round_trip = if row % 2 == 0 { changed(row, row - 1) } else { changed(row - 2, row - 1) }
      if row % 4 < 2 { (set, round_trip) } else { (round_trip, set) }
    }
  }
}

fn Shape.sequence(self, row: Int) -> Int? {
  if not @is_numbered or (self == :one_stray_row and row == 1) { return none }
  if self == :equal_numbers { row / 2 } else { row }
}

pub fn Shape.gather(self, rows: Int) -> Evidence {
  var evidence = Evidence()
  evidence.add("backup", Moment.from_seconds(-1), status, :held(:number(0)))
  for row in reverse 0..rows {
    if self == :one_lost_row and row == rows / 2 { continue }
    (first, second) = @entries(row)
    at = Moment.from_seconds(row / @tie_size)
    evidence.add_row(
      "{row}",
      at,
      "account",
      [("balance", first), ("status", second)],
      @sequence(row),
    )
  }

  evidence.declare_complete(Moment.from_seconds(-1), Moment.from_seconds(rows))
  evidence
}

pub fn Shape.check(self, past: Past, rows: Int) {
  // A relay only sets the status in every other tie.
  require rows % 4 == 0

  verdict = past.value_at(status, Moment.from_seconds((rows - 1) / @tie_size)).verdict
  is_right = match self {
    :opposed_ties => verdict is :contradicted(_)
    :one_stray_row => verdict == :unknown(:depends_on_order([:number(2), :number(rows)]))
    else => verdict == :known(:number(rows))
  }

  if not is_right or past.gaps.is_empty() != @is_consistent { panic("wrong answer") }
}

pub fn Shape.check_statements(self, past: Past, rows: Int) {
  for field in [balance, status] {
    lines = past.statement(field, Moment.epoch(), Moment.from_seconds(rows))
    if lines.size != rows - Int(self == :one_lost_row) { panic("wrong number of lines") }
    if field == status and @is_consistent and lines.any(line => not leaves_new_value(line)) {
      panic("wrong line")
    }
  }
}

fn leaves_new_value(line: Line) -> Bool {
  line.answer.verdict is :known(value) | :unknown(:if_consistent(value))
    and line.entry.fact.new_value() == value
}
