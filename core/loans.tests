import ./precedence { Row }

// Each word is one field's order. A digit is a row with that number, and a letter has none.
fn opponents_among(orders: Str) -> List<Int> {
  var loans = Loans()
  for lender, word in orders.words().list() {
    rows = word.char_list().map(id => Row { id: "{id}", sequence: "{id}".to_int() })
    _ = loans.add(Loan { rows: Frozen.of(rows), lenders: [lender], grounds: Grounds() })
  }

  loans.mark_opposed()
  loans.opponents().0.sorted()
}

test "orders that agree aren't opposed" { expect opponents_among("ab bc ac ab 1a c2").is_empty() }

test "two fields don't outvote one" { expect opponents_among("ab ba ab cd") == [0, 1, 2] }

test "a circle may go through several fields, or through the numbers" {
  expect opponents_among("ab bc ca ad") == [0, 1, 2]
  expect opponents_among("2a a1 1b") == [0, 1]
}

test "an order isn't blamed for lying between two rows that others oppose" {
  expect opponents_among("acdb ba cd") == [0, 1]
}
