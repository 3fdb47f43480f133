// What happens when a tie is beyond the search limit, whether or not the evidence is consistent.

import fragments { Fact, Past }
import ../bench/shorthand { at, changed, held, set }
import ./helpers { cited, if_consistent, known, limit_reached, past_of, stock, verdict }
import ./worlds { World, damaged_worlds, disputed_worlds, moment }

// A tie at second 10 with these changes, and twelve amounts that add up to 546.
fn large_tie(changes: [Fact]) -> List<(Int, Fact)> {
  List.filled_by(12, index => (10, Fact.added(7 * (index + 1)))) + changes.map(each => (10, each))
}

test "no value is known from a large tie that may not connect" {
  // No amounts add up to 90, so no order fits.
  facts = large_tie([changed(100, 110), changed(200, 210)]) + [(20, held(700))]
  past = past_of(facts, search_limit: 10_000)
  expect past.ties.map(tie => tie.order) == [:search_limit_reached]
  expect [0, 9].all(second => verdict(past, second) == if_consistent(134))
  expect [10, 19].all(second => verdict(past, second) == if_consistent(700))
  expect verdict(past, 20) == known(700) and verdict(past, -1) == :unknown(:out_of_reach)
}

test "a large tie whose values are too far apart to connect is a contradiction at any limit" {
  facts = large_tie([changed(100, 110), changed(5000, 5010)]) + [(20, held(700))]
  past = past_of(facts, search_limit: each(0, fragments.default_search_limit))
  expect past.gaps.map(gap => gap.is_contradiction) == [true]
  expect past.ties.map(tie => tie.order) == [:none_fits]
  expect verdict(past, 9) == :unknown(:out_of_reach) and verdict(past, 10) is :contradicted(_)
}

test "a counter is carried over a large tie once an order is found" {
  facts = large_tie([changed(155, 165), changed(200, 210)]) + [(20, held(700))]
  past = past_of(facts, search_limit: 10_000)
  expect past.ties.map(tie => tie.order) == [:search_limit_reached] and past.gaps.is_empty()
  expect verdict(past, 9) == known(134) and verdict(past, 10) == known(700)
}

test "the doubt stops at the nearest stated values, and cites the tie" {
  facts: List<(Int, Fact)> = [
    (5, set(1)),
    (10, set(0)),
    (10, :added(1)),
    (15, set(3)),
    (15, set(4)),
    (17, :added(0)),
    (20, changed(3, 9)),
  ]
  past = past_of(facts, search_limit: 0)
  expect verdict(past, 5) == if_consistent(1) and verdict(past, 10) == limit_reached
  expect verdict(past, 19) == if_consistent(3) and cited(past, 19) == "1 2 3 4 5 6"
  expect verdict(past, 4) == :unknown(:out_of_reach) and verdict(past, 20) == known(9)
}

test "the doubt reaches as far as the trail is declared complete, and no further" {
  far_ties: List<(Int, Fact)> = [
    (1, changed(1, 2)),
    (1, changed(2, 3)),
    (30, changed(4, 5)),
    (30, changed(4, 6)),
  ]
  past = past_of(far_ties + [(10, set(0)), (10, :added(1))], [(1, 1), (5, 20), (30, 30)], 0)
  expect past.ties.map(tie => tie.order)
    == [:settled(["0", "1"]), :search_limit_reached, :none_fits]
  for moment in [at(5) - 1us, at(20)] {
    expect past.value_at(stock, moment).verdict == limit_reached
  }

  for moment in [at(5) - 2us, at(20) + 1us] {
    expect past.value_at(stock, moment).verdict == :unknown(:out_of_reach)
  }
}

test "the doubt doesn't hide backups that disagree" {
  past = past_of([(5, held(1)), (5, held(2)), (10, set(0)), (10, :added(1))], search_limit: 0)
  expect verdict(past, 7) is :contradicted(_) and verdict(past, 10) == limit_reached
}

test "one order of a tie doesn't stop a dispute that a full search carries over it" {
  dispute: List<(Int, Fact)> = [(0, held(1)), (0, :held(:absent)), (5, :added(0))]
  tie = [set(5), changed(5, 2), :added(10), :added(20), :added(30)].map(entry => (10, entry))
  facts = dispute + tie + [(20, held(62))]
  expect verdict(past_of(facts), 15) is :contradicted(_)
  expect verdict(past_of(facts, search_limit: 100), 15) == if_consistent(62)
}

test "the limit doesn't carry a dispute over a tie that a full search stops it at" {
  facts: List<(Int, Fact)> = [
    (0, held(1)),
    (0, held(-4)),
    (10, changed(1, 2)),
    (10, :added(5)),
    (20, held(7)),
  ]
  expect verdict(past_of(facts), 15) == known(7)
  expect verdict(past_of(facts, search_limit: 0), 15) == if_consistent(7)
}

test "a contradiction elsewhere doesn't put a tie in doubt once its order is found" {
  chained: List<(Int, Fact)> = [(20, changed(700, 1)), (20, changed(1, 2)), (30, held(3))]
  past = past_of(large_tie([changed(165, 175)]) + [(0, held(144))] + chained, search_limit: 10_000)
  expect past.gaps.map(gap => gap.is_contradiction) == [true]
  expect verdict(past, 10) == known(700) and verdict(past, 25) is :contradicted(_)
}

fn each_limit(seed: u64, check: fn(World, Past, Past)) {
  for world in damaged_worlds(seed) + disputed_worlds(seed) {
    exact = world.past()
    for limit in [0, 5, 20, 50, 100] { check(world, world.past(limit), exact) }
  }
}

test "a low limit gives the full search's verdict, or says why not, or finds a contradiction" {
  set_time_limit(120s)
  each_limit(1, (world, past, exact) => {
    for tick in -1..world.ticks() {
      searched = exact.value_at(stock, moment(tick)).verdict
      match past.value_at(stock, moment(tick)).verdict {
        :contradicted(_) => {
          expect not world.is_consistent()

          // Only a gap that a full search would find or narrow down can move a contradiction.
          expect searched is :contradicted(_) or exact.gaps.any(gap => gap.is_contradiction)
        }
        :unknown(:if_consistent(value)) =>
          expect searched == :known(value) or not world.is_consistent()
        :unknown(:search_limit_reached) => {}
        found => expect found == searched
      }
    }
  })
}

test "a low limit gives each tie the full search's order, or says why not" {
  set_time_limit(120s)
  each_limit(2, (_world, past, exact) => {
    for index, tie in past.ties {
      if tie.order == :search_limit_reached or tie.order == exact.ties[index].order { continue }

      // A contradiction that a full search would narrow down takes in the ties that it spans.
      expect tie.order == :none_fits
      expect past.gaps.any(
        gap => gap.is_contradiction and gap.stretch.from <= tie.at <= gap.stretch.to
      )
    }
  })
}

test "a low limit makes up no gap, and loses none except at a tie that it marks" {
  set_time_limit(120s)
  each_limit(3, (_world, past, exact) => {
    for gap in past.gaps {
      expect exact.gaps.any(
        each => each.stretch.from <= gap.stretch.to and gap.stretch.from <= each.stretch.to
      )
    }

    for gap in exact.gaps {
      (from, to) = (gap.stretch.from, gap.stretch.to)
      expect past.gaps.any(each => each.stretch.from <= to and from <= each.stretch.to)
        or past.ties.any(tie => tie.order == :search_limit_reached and from <= tie.at <= to)
    }
  })
}
