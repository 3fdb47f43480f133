// Short ways to write rows about one account. A second stands for a day.

import fragments { Evidence, Excerpt, Fact, Field, Order, Past, Verdict }
import ../bench/shorthand { at, changed, held }

pub const balance = Field { record: "account", name: "balance" }
pub const status = Field { record: "account", name: "status" }
pub const branch = Field { record: "account", name: "branch" }
pub const x = Field { record: "account", name: "x" }
pub const y = Field { record: "account", name: "y" }
pub const z = Field { record: "account", name: "z" }

pub fn set_to(text: Str) -> Fact { :set(:text(text)) }

pub fn went(before: Str, after: Str) -> Fact { :changed(:text(before), :text(after)) }

pub fn known_as(text: Str) -> Verdict { :known(:text(text)) }

pub data Row { id: Text, entries: List<(Text, Fact)>, sequence: Int?, day: Int }

pub fn row(id: Str, entries: [(Text, Fact)], sequence: Int? = none, day: Int = 3) -> Row {
  Row { id, entries, sequence, day }
}

fn evidence_of_rows(rows: [Row]) -> Evidence {
  var evidence = Evidence()
  for each in rows {
    evidence.add_row(each.id, at(each.day), "account", each.entries, each.sequence)
  }

  evidence
}

// These rows alone, with days 1 to 5 declared complete.
pub fn without_backups(rows: [Row]) -> Evidence {
  var evidence = evidence_of_rows(rows)
  evidence.declare_complete(at(1), at(5))
  evidence
}

// These rows, after a backup on day 1. Nothing is declared complete.
pub fn undeclared(rows: [Row]) -> Evidence {
  var evidence = evidence_of_rows(rows)
  evidence.add("backup", at(1), balance, held(100))
  evidence.add("backup", at(1), status, :held(:text("open")))
  evidence
}

// The same, with days 1 to 5 declared complete.
pub fn account(rows: [Row]) -> Evidence {
  var evidence = undeclared(rows)
  evidence.declare_complete(at(1), at(5))
  evidence
}

// Two rows whose balances put b first.
pub fn late_and_held(a: Int? = none, b: Int? = none) -> List<Row> {
  [
    row("a", [("balance", changed(110, 120)), ("status", set_to("late"))], a),
    row("b", [("balance", changed(100, 110)), ("status", set_to("held"))], b),
  ]
}

pub fn on_day(past: Past, field: Field, day: Int) -> Verdict {
  past.value_at(field, at(day)).verdict
}

pub fn orders_of(past: Past, field: Field) -> List<Order> {
  past.ties.filter(tie => tie.field == field).map(tie => tie.order)
}

pub fn listed(past: Past, excerpts: [Excerpt]) -> List<Text> {
  excerpts.map(
    each => "{each.field.name}: " + past.fragments_in(each).map(fragment => fragment.id).join(" ")
  )
}
