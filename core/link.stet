// What lending has found out about one tie that shares rows with another field's.

import ./grounds { Grounds }
import ./ties { Order }

// `step` is the tie's index among its field's steps. Lending can start again many times, and only
// `attempt` is forgotten when it does.
pub data Link {
  step: Size,
  search: Search,

  // If lending has shown that no order fits the tie, this says why.
  ruled_out: Grounds? = none,
  silenced: Silence? = none,

  // Whether any attempt has found it in a contradiction.
  was_refuted: Bool = false,
  attempt: Attempt = Attempt {},
}

// A tie's standing with the search limit.
//
// One that mixes amounts with other entries can start as `put_off`, in the hope that a loan will
// make its search needless. Any other starts as `within_limit`, as that one does if the hope fails.
// - `unchecked`: it didn't follow a loan, and only its search could tell whether it opposes that.
//   When the attempt ends, it's `too_large` if the limit would stop the search, or else `put_off`.
// - `past_limit`: the limit has stopped a search for its order, in this attempt or an earlier one.
pub table Search | is_put_off: Bool | has_met_limit: Bool {
  put_off        | true             | false
  unchecked      | true             | false
  too_large      | true             | true
  within_limit   | false            | false
  past_limit     | false            | true
}

// Why a tie may not lend. It's `unsettled` if it lent an order and then lost it. The others are the
// search limit's doing: it's `in_doubt` if a full search might not settle its order, and
// `withdrawn` if that might not give it what it borrowed. A withdrawn tie doesn't borrow either.
pub type Silence = unsettled | in_doubt | withdrawn

// `offer` is the last order that the tie put forward. It `has_lent` if it has offered one as its
// settled order, and not only as an objection to a loan.
pub data Attempt {
  finding: Finding = :not_settled,
  offer: Offer? = none,
  has_lent: Bool = false,
  has_borrowed: Bool = false,
}

// What came of the latest look for a tie's order. It's `cut_short` if that needed more searching.
pub type Finding = not_settled | settled | cut_short

// The order rests on the fragments in `start..end`. It's relayed if it also rests on a loan.
pub data Offer { start: Size, end: Size, is_relayed: Bool }

pub fn Link.note(edit self, order: Order) {
  @attempt.finding = match order {
    :settled(_) => :settled
    :search_limit_reached => :cut_short
    :settled_if_complete(_) | :ambiguous | :none_fits => :not_settled
  }

  if @attempt.finding == :cut_short and @search == :within_limit { @search = :past_limit }
}

// The tie didn't follow a loan, and it needs more searching to tell whether it has its own order.
pub fn Link.note_objection_cut_short(edit self) {
  @search = match @search {
    :put_off | :unchecked => :unchecked
    :too_large => :too_large
    :within_limit | :past_limit => :past_limit
  }
}

pub fn Link.is_settled(self) -> Bool { @attempt.finding == :settled }

pub fn Link.is_silenced_by_limit(self) -> Bool { @silenced is some(:in_doubt | :withdrawn) }
