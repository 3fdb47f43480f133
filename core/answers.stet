// What the evidence says about a field's value at one moment.

import ./chain { Carried }
import ./facts { Fragment, Value }
import ./grounds { Excerpt }
import ./possible { Possible }

// - `out_of_reach`: no stated value reaches the moment across stretches declared complete.
// - `depends_on_order`: it's one of these, by the order of entries that share a timestamp.
// - `if_consistent`: it's this if all the record's evidence and declarations are true, but a tie
//   nearby had too many orders to tell whether it connects, or agrees with the other fields.
// - `search_limit_reached`: there's such a tie, and no single value follows without searching it.
pub type Doubt =
  | out_of_reach
  | depends_on_order(List<Value>)
  | if_consistent(Value)
  | search_limit_reached

// The values that working forward and working backward each come to. A list is empty if that side
// comes to no particular value.
pub data Conflict { forward: List<Value>, backward: List<Value> }

pub type Verdict = known(Value) | unknown(Doubt) | contradicted(Conflict)

pub Verdict is Shown {
  fn text(self) -> Text {
    match self {
      :known(value) => "known to be {value}"
      :unknown(:out_of_reach) => "unknown"
      :unknown(:depends_on_order(values)) =>
        "unknown: {alternatives(values)}, by the order of a tie"
      :unknown(:if_consistent(value)) => "unknown: {value} if the evidence is consistent"
      :unknown(:search_limit_reached) => "unknown: a tie needs a higher search_limit"
      :contradicted(Conflict { forward, backward }) => "contradicted: {alternatives(forward)} going forward, {alternatives(backward)} going backward"
    }
  }
}

fn alternatives(values: [Value]) -> Text {
  if values.is_empty() { "no value" } else { values.map(value => "{value}").join(" or ") }
}

// The evidence is in order of time. It's what a known value follows from, what a contradiction is
// between, or the nearest there is to an unknown value. An `if_consistent` value has what it
// follows from, and the undecided tie. Entries that share a timestamp are listed by id, which says
// nothing of their order.
//
// `ordered_by` has the rest of the evidence, if any of those entries took an order from another
// field.
pub data Answer { verdict: Verdict, evidence: [Fragment], ordered_by: List<Excerpt> = [] }

// Whether a verdict can be right, if this is the value that the field really had.
pub spec fn admits(verdict: Verdict, real: Value) -> Bool {
  match verdict {
    :known(value) | :unknown(:if_consistent(value)) => value == real
    :unknown(:depends_on_order(values)) => values.has(real)
    :unknown(:out_of_reach | :search_limit_reached) => true
    :contradicted(_) => false
  }
}

// Weighs what the two sides of a moment say of it.
pub fn judge(earlier: Carried, later: Carried) -> Verdict {
  spec is_disputed = earlier.is_disputed or later.is_disputed

  // It's contradicted exactly when a side is disputed, or no value fits both.
  claim (result is :contradicted(_))
    == (is_disputed or every value: Value { not fits_both(value, earlier, later) })

  // Otherwise a value is known exactly when it's the one value that fits both.
  claim every known: Value {
    (result == :known(known))
      == (not is_disputed
        and every value: Value { fits_both(value, earlier, later) == (value == known) })
  }

  claim if result is :unknown(:depends_on_order(listed)) {
    every value: Value { listed.has(value) == fits_both(value, earlier, later) }
  }

  values = earlier.values.intersection(later.values)
  if earlier.is_disputed or later.is_disputed or values.is_empty() {
    return :contradicted(conflict_between(earlier.values, later.values))
  }

  if values.only() is some(value) { return :known(value) }
  :unknown(if values.is_finite() { :depends_on_order(values.sorted()) } else { :out_of_reach })
}

spec fn fits_both(value: Value, earlier: Carried, later: Carried) -> Bool {
  earlier.values.has(value) and later.values.has(value)
}

pub fn conflict_between(forward: Possible, backward: Possible) -> Conflict {
  Conflict { forward: particular(forward), backward: particular(backward) }
}

fn particular(values: Possible) -> List<Value> {
  if values.is_finite() { values.sorted() } else { [] }
}
