fn side(numbers: [Int], is_disputed: Bool = false) -> Carried {
  Carried {
    values: Possible.one_of(numbers.map(number => Value.number(number))),
    origin: 0,
    is_disputed,
  }
}

fn silent() -> Carried { Carried { values: Possible.anything(), origin: 0 } }

expect judge(side([1]), silent()) == :known(:number(1))
expect judge(side([1, 2]), side([2, 3])) == :known(:number(2))
expect judge(silent(), side([2, 1])) == :unknown(:depends_on_order([:number(1), :number(2)]))
expect judge(silent(), silent()) == :unknown(:out_of_reach)
expect judge(side([1]), side([1, 2], is_disputed: true)) is :contradicted(_)
