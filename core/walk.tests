import ./by_hand

fn leads(entries: [Fact], first: Value, last: Value, steps: Size = 1_000_000) -> Bool {
  var budget = Budget { steps }
  connects(entries, first, last, edit budget)
}

test "a walk agrees with trying every order, for every tie of up to four entries" {
  set_time_limit(120s)
  kinds = by_hand.entries_between(by_hand.stated) + [:added(-1), :added(0), :added(1), :added(2)]
  for entries in by_hand.selections(kinds, each(1..=4)) {
    for first in by_hand.stated {
      ends = by_hand.replays(entries, first).map(replay => replay.end)
      for last in Set.of(ends + by_hand.stated) {
        expect leads(entries, first, last) == ends.has(last)
      }
    }
  }
}

test "a walk finds which of sixteen amounts came before a change" {
  // The amounts are even, and add up to 131,070.
  amounts = List.filled_by(16, index => Fact.added(2 << index))
  expect leads(amounts + [:changed(:number(77_776), :number(77_777))], :number(0), :number(131_071))
  expect not leads(amounts + [:changed(:number(7), :number(8))], :number(0), :number(131_071))
  expect leads(
    amounts + [:changed(:number(7), :number(8))],
    :number(0),
    :number(131_071),
    100,
  ) fails search.OverBudget {}
}

test "a long chain with a few amounts in it takes one turn for each entry" {
  entries = List.filled_by(50_000, index => {
    if index % 100 == 0 { Fact.added(1) } else { :changed(:number(index), :number(index + 1)) }
  })

  expect leads(entries.reversed(), :number(0), :number(50_000), 50_000 * choice_cost)
}

test "a walk finds which of a thousand different amounts came before a change" {
  amounts = List.filled_by(1000, index => index * 7919 % 20_011 - 10_000)
  (before, total) = (amounts[..300].sum(), amounts.sum())
  change = Fact.changed(:number(before), :number(before + 1))
  expect leads(amounts.map(amount => Fact.added(amount)) + [change], :number(0), :number(total + 1))
}
