import ./by_hand
import ./effect { Effect }

fn search(entries: [Fact], steps: Size) -> Effect {
  var budget = Budget { steps }
  :routes(routes(entries, edit budget))
}

test "the search agrees with trying every order, for every tie of up to four entries" {
  set_time_limit(120s)
  kinds = by_hand.entries_between(by_hand.stated) + [:added(-1), :added(0), :added(1), :added(2)]
  for entries in by_hand.selections(kinds, each(1..=4)) {
    if entries.all(entry => entry is :added(_)) { continue }
    effect = search(entries, 1000)
    for start in by_hand.universe(7) {
      ends = by_hand.replays(entries, start).map(replay => replay.end)
      expect effect.forward(Possible.one_of([start])) == Possible.one_of(ends)
    }
  }
}

test "equal amounts are cheap to search" {
  entries = List.filled(200, Fact.added(1)) + [:set(:number(0))]
  expect search(entries, 100_000).forward(Possible.anything()).listed.count() == 201
}

test "a search that outgrows its budget says so" {
  expect search(List.filled(200, Fact.added(1)) + [:set(:number(0))], 100) fails OverBudget {}
  distinct_amounts = List.filled_by(each(30, 100), index => Fact.added(index))
  expect search(distinct_amounts + [:set(:number(0))], 1_000_000) fails OverBudget {}
}

test "values are only too far apart if all of the entries can't span them" {
  entries: List<Fact> = [:changed(:number(0), :number(1)), :added(5), :added(3)]
  expect search(entries + [:changed(:number(9), :number(10))], 0) fails OverBudget {}
  expect search(entries + [:changed(:number(10), :number(11))], 0) == :routes([])
}
