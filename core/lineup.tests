import ./by_hand
import ./small_ties

test "a lineup does what its remaining orders do, or says that it wasn't searched" {
  set_time_limit(120s)
  limit = each(0, 30, 10_000)
  for tie in small_ties.samples(5) {
    found = Lineup.of(tie.entries, Precedence.of(tie.entries, tie.lent), limit)
    expect found.is_whole() == (tie.remaining.size == 1)
    expect found.is_searched or (limit < 10_000 and not found.is_whole())
    for first in by_hand.universe(2) {
      replays = tie.replays(first)
      reached = found.effect.forward(Possible.one_of([first]))
      for last in Set.of(by_hand.stated + replays.map(replay => replay.end)) {
        orders = replays.filter(replay => replay.end == last).map(replay => replay.order)
        if not orders.is_empty() {
          expect reached.has(last)
            and found.bounds.before.has(first)
            and found.bounds.after.has(last)
        }

        around = Route { before: Possible.one_of([first]), after: Possible.one_of([last]) }
        order = found.order(tie.entries, around, limit)
        if order == :search_limit_reached {
          expect limit < 10_000
          expect not orders.is_empty() or not found.connects(tie.entries, around, 10_000)
          continue
        }

        expect order == match orders {
          [] => Order.none_fits
          [only] => :settled(only.map(position => tie.entries[position].id))
          else => :ambiguous
        }
      }
    }
  }
}
