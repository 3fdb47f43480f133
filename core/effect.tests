fn numbers(values: [Int]) -> Possible { Possible.one_of(values.map(value => Value.number(value))) }

fn are_same(a: Possible, b: Possible) -> Bool {
  a.sorted() == b.sorted() and a.unlisted == b.unlisted
}

test "an amount is added going forward, and taken off going backward" {
  expect are_same(Effect.shift(5).forward(numbers([1, 2])), numbers([6, 7]))
  expect are_same(Effect.shift(5).backward(numbers([1, 2])), numbers([-4, -3]))
}

test "an amount can only be added to a number" {
  expect Effect.shift(0).forward(Possible.one_of([:absent, :text("1")])).is_empty()
  expect Effect.shift(5).backward(Possible.anything()) == Possible { unlisted: :any_number }
}

test "a new value hides the one before it" {
  effect = Effect.routes([Route.around([:set(:number(3))])])
  expect effect.forward(numbers([9])) == numbers([3])
  expect effect.backward(numbers([3])) == Possible.anything()
  expect effect.backward(numbers([4])).is_empty()
}

test "an old and a new value have to match on both sides" {
  effect = Effect.routes([Route.around([:changed(:number(1), :number(2))])])
  expect effect.forward(Possible.anything()) == numbers([2])
  expect effect.backward(Possible.anything()) == numbers([1])
  expect effect.forward(numbers([2])).is_empty() and effect.backward(numbers([1])).is_empty()
}

test "any entry of a broken tie may be its first or its last" {
  route = Route.around([:changed(:number(1), :number(2)), :changed(:number(5), :number(6))])
  expect route == Route { before: numbers([1, 5]), after: numbers([2, 6]) }
}
