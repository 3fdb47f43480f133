// What the evidence says about a field's value at one moment.

import ./chain { Carried }
import ./facts { Fragment, Value }
import ./possible { Possible }

// - `out_of_reach`: no stated value reaches the moment across stretches declared complete.
// - `depends_on_order`: it's one of these, by the order of entries that share a timestamp.
// - `search_limit_reached`: some such entries had too many orders to tell whether they connect.
pub type Doubt = out_of_reach | depends_on_order(List<Value>) | search_limit_reached

// The values that working forward and working backward each come to. A list is empty if that side
// comes to no particular value.
pub data Conflict { forward: List<Value>, backward: List<Value> }

pub type Verdict = known(Value) | unknown(Doubt) | contradicted(Conflict)

pub Verdict is Shown {
  fn text(self) -> Text {
    match self {
      :known(value) => "known to be {value}"
      :unknown(:out_of_reach) => "unknown"
      :unknown(:depends_on_order(values)) =>
        "unknown: {alternatives(values)}, by the order of a tie"
      :unknown(:search_limit_reached) => "unknown: a tie needs a higher search_limit"
      :contradicted(Conflict { forward, backward }) => "contradicted: {alternatives(forward)} going forward, {alternatives(backward)} going backward"
    }
  }
}

fn alternatives(values: [Value]) -> Text {
  if values.is_empty() { "no value" } else { values.map(value => "{value}").join(" or ") }
}

// The evidence is in order of time. It's what a known value follows from, what a contradiction is
// between, or the nearest there is to an unknown value. Entries that share a timestamp are listed
// by id, which says nothing of their order.
pub data Answer { verdict: Verdict, evidence: [Fragment] }

// Weighs what the two sides of a moment say of it.
pub fn judge(earlier: Carried, later: Carried) -> Verdict {
  // A value is only known if it's the one value that both sides allow, and neither is disputed.
  claim if result is :known(known) {
    every value: Value {
      (earlier.values.has(value) and later.values.has(value)) == (value == known)
    }
  }

  claim if earlier.is_disputed or later.is_disputed { result is :contradicted(_) }

  values = earlier.values.intersection(later.values)
  if earlier.is_disputed or later.is_disputed or values.is_empty() {
    return :contradicted(conflict_between(earlier.values, later.values))
  }

  if values.only() is some(value) { return :known(value) }
  :unknown(if values.is_finite() { :depends_on_order(values.sorted()) } else { :out_of_reach })
}

pub fn conflict_between(forward: Possible, backward: Possible) -> Conflict {
  Conflict { forward: particular(forward), backward: particular(backward) }
}

fn particular(values: Possible) -> List<Value> {
  if values.is_finite() { values.sorted() } else { [] }
}
