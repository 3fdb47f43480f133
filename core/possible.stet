// The values that a field could have at one point in its history.

import ./facts { Value }

// The endless part of a set of values. An amount can be added to any number, and a new value can
// overwrite anything.
pub type Unlisted = nothing | any_number | anything

pub data Possible { listed: Set<Value> = Set(), unlisted: Unlisted = :nothing }

pub fn Possible.anything() -> Possible { Possible { unlisted: :anything } }

pub fn Possible.one_of(values: [Value]) -> Possible { Possible { listed: Set.of(values) } }

pub fn Possible.has(self, value: Value) -> Bool {
  match @unlisted {
    :nothing => @listed.has(value)
    :any_number => value is :number(_) or @listed.has(value)
    :anything => true
  }
}

pub fn Possible.is_finite(self) -> Bool { @unlisted == :nothing }

pub fn Possible.is_empty(self) -> Bool {
  claim result == every value: Value { not @has(value) }

  prove @is_finite() or @has(:number(0))
  @is_finite() and @listed.is_empty()
}

pub spec fn Possible.is_exactly(self, only: Value) -> Bool {
  every value: Value { @has(value) == (value == only) }
}

// Returns the value, if there's exactly one.
pub fn Possible.only(self) -> Value? {
  claim every value: Value { (result == value) == @is_exactly(value) }

  prove @is_finite() or (@has(:number(0)) and @has(:number(1)))
  if @is_finite() and @listed.size == 1 { @listed.key_at(0) } else { none }
}

// The listed values, in an order that doesn't depend on how they were found.
pub fn Possible.sorted(self) -> List<Value> {
  claim every value: Value { result.has(value) == @listed.has(value) }

  @listed.keys().sorted_by(value => value.sort_key())
}

pub fn Possible.add_all(edit self, other: Possible) {
  claim every value: Value { @has(value) == ((old self).has(value) or other.has(value)) }
  claim every value in @listed { (old @listed).has(value) or other.listed.has(value) }

  @listed.add_all(other.listed)
  if Int(other.unlisted) > Int(@unlisted) { @unlisted = other.unlisted }
}

pub fn Possible.intersection(self, other: Possible) -> Possible {
  claim every value: Value { result.has(value) == (@has(value) and other.has(value)) }

  var listed = @listed.filter(value => other.has(value))
  if not @is_finite() { listed.add_all(other.listed.filter(value => @has(value))) }
  unlisted = if Int(other.unlisted) < Int(@unlisted) { other.unlisted } else { @unlisted }
  Possible { listed, unlisted }
}

pub fn Possible.overlaps(self, other: Possible) -> Bool {
  claim result == any value: Value { @has(value) and other.has(value) }

  prove @is_finite() or other.is_finite() or (@has(:number(0)) and other.has(:number(0)))
  if @listed.any(value => other.has(value)) { return true }
  not @is_finite() and (not other.is_finite() or other.listed.any(value => @has(value)))
}
