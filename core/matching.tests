import ./by_hand
import ./effect { Effect }

test "counting edges agrees with trying every order, for every tie of up to five entries" {
  set_time_limit(120s)
  for entries in by_hand.selections(by_hand.entries_between(by_hand.stated), each(1..=5)) {
    effect = Effect.routes(routes(entries))
    for start in by_hand.stated + [:absent] {
      ends = by_hand.replays(entries, start).map(replay => replay.end)
      expect effect.forward(Possible.one_of([start])) == Possible.one_of(ends)
    }
  }
}

test "a long chain is matched, whatever order it's given in" {
  entries = List.filled_by(5000, index => {
    before = index * 7 % 5000
    Fact.changed(:number(before), :number(before + 1))
  })

  expect routes(entries) == [Route.around([:changed(:number(0), :number(5000))])]
}
