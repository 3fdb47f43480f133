import ./steps { Caveat }

fn side(numbers: [Int], caveat: Caveat = :clear) -> Carried {
  Carried {
    values: Possible.one_of(numbers.map(number => Value.number(number))),
    origin: 0,
    caveat,
  }
}

fn silent() -> Carried { Carried { values: Possible.anything(), origin: 0 } }

expect judge(side([1]), silent()) == :known(:number(1))
expect judge(side([1, 2]), side([2, 3])) == :known(:number(2))
expect judge(silent(), side([2, 1])) == :unknown(:depends_on_order([:number(1), :number(2)]))
expect judge(silent(), silent()) == :unknown(:out_of_reach)
expect judge(side([1, 2], :unsearched), silent()) == :unknown(:search_limit_reached)
expect judge(side([1], :unsearched), silent()) == :known(:number(1))
expect judge(side([1]), side([1, 2], :disputed)) is :contradicted(_)
