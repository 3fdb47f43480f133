// The values that a field could have at one point in its history.

import ./facts { Value }
import ./listed { Listed }

// The endless part of a set of values. An amount can be added to any number, and a new value can
// overwrite anything.
pub type Unlisted = nothing | any_number | anything

pub data Possible { listed: Listed = :stated(Set()), unlisted: Unlisted = :nothing }

pub fn Possible.anything() -> Possible { Possible { unlisted: :anything } }

pub fn Possible.one_of(values: [Value]) -> Possible { Possible { listed: :stated(Set.of(values)) } }

pub fn Possible.has(self, value: Value) -> Bool {
  match @unlisted {
    :nothing => @listed.has(value)
    :any_number => value is :number(_) or @listed.has(value)
    :anything => true
  }
}

pub fn Possible.is_finite(self) -> Bool { @unlisted == :nothing }

pub fn Possible.is_empty(self) -> Bool {
  claim result == every value: Value { not @has(value) }

  prove @is_finite() or @has(:number(0))
  @is_finite() and @listed.is_empty()
}

pub spec fn Possible.is_exactly(self, only: Value) -> Bool {
  every value: Value { @has(value) == (value == only) }
}

// Returns the value, if there's exactly one.
pub fn Possible.only(self) -> Value? {
  claim every value: Value { (result == value) == @is_exactly(value) }

  prove @is_finite() or (@has(:number(0)) and @has(:number(1)))
  if @is_finite() { @listed.only() } else { none }
}

// The listed values, in an order that doesn't depend on how they were found.
pub fn Possible.sorted(self) -> List<Value> {
  claim every value: Value { result.has(value) == @listed.has(value) }

  @listed.values().sorted_by(value => value.sort_key())
}

pub fn Possible.add_all(edit self, other: Possible) {
  claim every value: Value { @has(value) == ((old self).has(value) or other.has(value)) }
  claim every value: Value {
    @listed.has(value) == ((old @listed).has(value) or other.listed.has(value))
  }

  @listed.add_all(other.listed)
  if Int(other.unlisted) > Int(@unlisted) { @unlisted = other.unlisted }
}

pub fn Possible.intersection(self, other: Possible) -> Possible {
  claim every value: Value { result.has(value) == (@has(value) and other.has(value)) }

  if @is_plainly_within(other) { return self }
  if other.is_plainly_within(self) { return other }
  both = @may_share(other).filter(value => @has(value) and other.has(value))
  unlisted = if Int(other.unlisted) < Int(@unlisted) { other.unlisted } else { @unlisted }
  Possible { listed: :stated(Set.of(both)), unlisted }
}

pub fn Possible.overlaps(self, other: Possible) -> Bool {
  claim result == any value: Value { @has(value) and other.has(value) }

  if not @is_finite() and not other.is_finite() { return true }
  if @is_plainly_within(other) { return not @is_empty() }
  if other.is_plainly_within(self) { return not other.is_empty() }
  @may_share(other).any(value => @has(value) and other.has(value))
}

pub fn Possible.has_all(self, other: Possible) -> Bool {
  Int(other.unlisted) <= Int(@unlisted) and other.listed.values().all(value => @has(value))
}

// Whether the other has all of these values, if that shows without going through them.
fn Possible.is_plainly_within(self, other: Possible) -> Bool {
  other.unlisted == :anything
    or (other.unlisted == :any_number and @is_finite() and @listed is :shifted(_, _))
}

// The shortest list at hand with every listed value that's in both.
fn Possible.may_share(self, other: Possible) -> List<Value> {
  if @is_finite() and @listed.count() <= other.listed.count() { return @listed.values() }
  if other.is_finite() { other.listed.values() } else { @listed.values() + other.listed.values() }
}
