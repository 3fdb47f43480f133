// A finite set of values, to which an amount can be added without copying it.
//
// One tie can leave hundreds of possible values, and a million amounts can follow it.

import ./facts { Value }

// Evidence only has numbers that fit in an Int, so no sum of it comes near these bounds.
type Sum = i128 where -(1 << 125) <= it <= 1 << 125

// `shifted` has each of its numbers plus the offset. `==` doesn't see that two cases have the same
// values.
pub type Listed = stated(Set<Value>) | shifted(Frozen<Set<Sum>>, Sum)

pub fn Listed.has(self, value: Value) -> Bool {
  match self {
    :stated(values) => values.has(value)
    :shifted(numbers, offset) => value is :number(number)
      and number.checked_sub(offset) is some(difference)
      and Sum.of(difference) is some(original)
      and numbers.has(original)
  }
}

pub fn Listed.count(self) -> Size {
  match self {
    :stated(values) => values.size
    :shifted(numbers, _) => numbers.size
  }
}

pub fn Listed.is_empty(self) -> Bool {
  claim result == every value: Value { not @has(value) }

  prove @count() == 0 or @has(@at(0))
  @count() == 0
}

// Returns the value, if there's exactly one.
pub fn Listed.only(self) -> Value? {
  claim every only: Value {
    (result == only) == every value: Value { @has(value) == (value == only) }
  }

  prove @count() < 2 or (@has(@at(0)) and @has(@at(1)) and @at(0) != @at(1))
  if @count() == 1 { @at(0) } else { none }
}

fn Listed.at(self, index: Size) -> Value {
  require index < @count()

  match self {
    :stated(values) => values.key_at(index)
    :shifted(numbers, offset) => :number(numbers.key_at(index) + offset)
  }
}

pub fn Listed.values(self) -> List<Value> {
  claim every value: Value { result.has(value) == @has(value) }

  match self {
    :stated(values) => values.keys()
    :shifted(numbers, offset) => numbers.map(number => Value.number(number + offset))
  }
}

pub fn Listed.add_all(edit self, other: Listed) {
  claim every value: Value { @has(value) == ((old self).has(value) or other.has(value)) }

  if edit self is :stated(values) {
    values.extend(other.values())
  } else {
    self = :stated(Set.of(@values() + other.values()))
  }
}

// Adds an amount to each number, and leaves out the other values.
pub fn Listed.plus(self, amount: i128) -> Listed {
  claim every value: Value {
    result.has(value)
      == (value is :number(last)
        and last.checked_sub(amount) is some(first)
        and @has(:number(first)))
  }

  match self {
    :stated(values) => :shifted(Frozen.of(numbers_among(values)), amount)
    :shifted(numbers, offset) => :shifted(numbers, offset + amount)
  }
}

fn numbers_among(values: Set<Value>) -> Set<Sum> {
  claim every number: i128 {
    values.has(:number(number)) == (Sum.of(number) is some(sum) and result.has(sum))
  }

  var numbers = Set<Sum>()
  for value in values {
    invariant every each: i128 {
      (values.has(:number(each)) and not _rest.has(:number(each)))
        == (Sum.of(each) is some(sum) and numbers.has(sum))
    }

    if value is :number(number) { numbers.add(number) }
  }

  numbers
}
