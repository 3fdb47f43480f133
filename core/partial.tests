import ./by_hand
import ./small_ties { SmallTie }
import ./walk

fn check(tie: SmallTie, rule: Precedence, found: [Outcome]) {
  for first in by_hand.universe(4) {
    replays = tie.replays(first)
    for last in Set.of(by_hand.universe(4) + replays.map(replay => replay.end)) {
      orders = replays.filter(replay => replay.end == last).map(replay => replay.order)
      fitting = found.filter(each => each.route.before.has(first) and each.route.after.has(last))
      match fitting {
        [] => expect orders.is_empty()
        [Outcome { order: some(turns), .. }] =>
          expect orders == [turns.map(turn => rule.positions[turn])]
        else => expect orders.size > 1
      }
    }
  }
}

test "the outcomes agree with trying every order that remains" {
  set_time_limit(120s)
  for tie in small_ties.samples(3) {
    if tie.entries.all(entry => entry.fact is :added(_)) { continue }
    rule = Precedence.of(tie.entries, tie.lent)
    var budget = Budget { steps: 10_000 }
    check(tie, rule, outcomes(kinds_of(tie.entries, rule, 25), edit budget))
    if tie.entries.all(entry => entry.fact is :set(_)) {
      check(tie, rule, outcomes_of_sets(tie.entries, rule))
    }
  }
}

test "a walk keeps to the orders that remain, and finds one unless amounts are equal" {
  for tie in small_ties.samples(4) {
    kinds = kinds_of(tie.entries, Precedence.of(tie.entries, tie.lent), 25)
    entries = tie.entries.map(entry => entry.fact)
    amounts = entries.filter(entry => entry is :added(_))
    for first in by_hand.stated {
      ends = tie.replays(first).map(replay => replay.end)
      for last in by_hand.stated {
        var budget = Budget { steps: 100_000 }
        if walk.connects(entries, first, last, edit budget, kinds) {
          expect ends.has(last)
        } else {
          expect not ends.has(last) or Set.of(amounts).size < amounts.size
        }
      }
    }
  }
}
