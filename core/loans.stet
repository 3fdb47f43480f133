// The orders that a record's fields have settled for the rows of one timestamp.

import ./grounds { Grounds }
import ./precedence { RowOrder }

// `lenders` has the fields that settled this order, by their index among the record's trails.
pub data Loan { rows: RowOrder, lenders: List<Int>, grounds: Grounds, is_opposed: Bool = false }

// A loan that's opposed is kept, so that a field which takes a side later is opposed too.
pub type Loans { all: List<Loan> }

pub fn Loans.new() -> Loans { Loans { all: [] } }

// Returns whether the order is a new one.
pub fn Loans.add(edit self, take loan: Loan) -> Bool {
  if edit @all.first_where(each => each.rows == loan.rows) is some(same) {
    same.lenders += loan.lenders
    same.grounds.add(loan.grounds)
    return false
  }

  @all.push(loan)
  true
}

pub fn Loans.mark_opposed(edit self) {
  for index, is_opposed in precedence.opposed(@all.map(loan => loan.rows)) {
    if is_opposed { @all[index].is_opposed = true }
  }
}

pub fn Loans.unopposed(self) -> List<Loan> { @all.filter(loan => not loan.is_opposed) }

pub fn Loans.count_opposed(self) -> Size { @all.count(loan => loan.is_opposed) }

// Forgets every loan but the opposed ones that have had their lenders ruled out.
pub fn Loans.start_again(edit self, is_ruled_out: fn(Int) -> Bool) {
  for edit loan in @all { loan.lenders.retain(lender => is_ruled_out(lender)) }
  @all.retain(loan => loan.is_opposed and not loan.lenders.is_empty())
}

// Returns the fields whose orders are opposed, and the grounds of every side.
pub fn Loans.opponents(self) -> (List<Int>, Grounds) {
  var lenders = List<Int>(), sides = Grounds()
  for loan in @all {
    if not loan.is_opposed { continue }
    lenders += loan.lenders
    sides.add(loan.grounds)
  }

  (lenders, sides)
}
