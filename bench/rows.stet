// Rows about one account, in shapes that could be slow. Each changes a balance and a status.

import fragments { Evidence, Fact, Field, Line, Past }
import ./shorthand { at, changed, held, set }

// `tie_size` rows share each second. In a relay, each field's order settles the other's next tie.
pub table Shape    | tie_size: Int | is_numbered: Bool | is_consistent: Bool {
  numbered_ties    | 4             | true              | true
  one_numbered_tie | 1_000_000     | true              | true
  equal_numbers    | 1_000_000     | true              | true
  one_lost_row     | 1_000_000     | true              | false
  one_stray_row    | 1_000_000     | true              | true
  lent_ties        | 4             | false             | true
  one_lent_tie     | 1_000_000     | false             | true
  lent_to_amounts  | 8             | false             | true
  relay            | 2             | false             | true
  opposed_ties     | 2             | false             | false
}

const balance = Field { record: "account", name: "balance" }
const status = Field { record: "account", name: "status" }

// A row's entries for the balance and the status.
fn Shape.entries(self, row: Int) -> (Fact, Fact) {
  (stated, new_only) = (changed(row, row + 1), set(row + 1))
  mixed = if row % 4 == 0 {
    changed(row * row, (row + 1) * (row + 1))
  } else {
    Fact.added(2 * row + 1)
  }

  match self {
    :numbered_ties | :one_numbered_tie | :one_lost_row | :one_stray_row => (mixed, new_only)
    :equal_numbers | :lent_ties | :one_lent_tie => (stated, new_only)
    :lent_to_amounts => (mixed, stated)
    :opposed_ties => (stated, changed(row ^ 1, (row ^ 1) + 1))
    :relay => {
      round_trip = if row % 2 == 0 { changed(row, row - 1) } else { changed(row - 2, row - 1) }
      if row % 4 < 2 { (new_only, round_trip) } else { (round_trip, new_only) }
    }
  }
}

fn Shape.sequence(self, row: Int) -> Int? {
  if not @is_numbered or (self == :one_stray_row and row == 1) { return none }
  if self == :equal_numbers { row / 2 } else { row }
}

pub fn Shape.gather(self, rows: Int) -> Evidence {
  var evidence = Evidence()
  evidence.add("backup", at(-1), status, held(0))
  for row in reverse 0..rows {
    if self == :one_lost_row and row == rows / 2 { continue }
    (first, second) = @entries(row)
    entries: List<(Text, Fact)> = [("balance", first), ("status", second)]
    evidence.add_row("{row}", at(row / @tie_size), "account", entries, @sequence(row))
  }

  evidence.declare_complete(at(-1), at(rows))
  evidence
}

pub fn Shape.check(self, past: Past, rows: Int) {
  // A relay only sets the status in every other tie.
  require rows % 4 == 0

  verdict = past.value_at(status, at((rows - 1) / @tie_size)).verdict
  is_right = match self {
    :opposed_ties => verdict is :contradicted(_)
    :one_stray_row => verdict == :unknown(:depends_on_order([:number(2), :number(rows)]))
    else => verdict == :known(:number(rows))
  }

  if not is_right or past.gaps.is_empty() != @is_consistent { panic("wrong answer") }
}

pub fn Shape.check_statements(self, past: Past, rows: Int) {
  for field in [balance, status] {
    lines = past.statement(field, Moment.epoch(), at(rows))
    if lines.size != rows - Int(self == :one_lost_row) { panic("wrong number of lines") }
    if field == status and @is_consistent and lines.any(line => not leaves_new_value(line)) {
      panic("wrong line")
    }
  }
}

fn leaves_new_value(line: Line) -> Bool {
  line.answer.verdict is :known(value) | :unknown(:if_consistent(value))
    and line.entry.fact.new_value() == value
}
