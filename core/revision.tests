import random { Rng }
import ./coverage { Coverage, Layer, Span }
import ./facts { Fact, Fragment }
import ./lineup { Lineup, Lineups }
import ./precedence { Precedence, Row }

const ticks = 30

// Two rows to a tick. Most make a round trip, so that values and breaks reach a long way.
fn random_ties(edit rng: Rng) -> List<Fragment> {
  var found = List<Fragment>()
  for tick in 0..ticks {
    (one, other) = (rng.below(3), rng.below(3))
    second: Fact = match rng.below(10) {
      0 => :set(:number(one))
      1 => :added(1)
      else => :changed(:number(other), :number(one))
    }

    for (id, fact) in [("a", Fact.changed(:number(one), :number(other))), ("b", second)] {
      found.push(Fragment { id, at: Moment.epoch() + 1us * tick, fact, source: :row })
    }
  }

  found
}

test "a survey that has its steps replaced trusts and says what a new one would" {
  var rng = random.new(1)
  for _ in 0..100 {
    fragments = random_ties(edit rng)
    hole = rng.below(ticks)
    declared = Layer.of([Span { first: 0, last: hole - 1 }, Span { first: hole + 1, last: ticks }])
    covered = Coverage { layers: [Frozen.of(declared)] }
    var lineups = Lineups(), revised = Survey.of(fragments, covered, 1000, lineups).0
    var pass = Revision.of(revised)
    for _ in 0..ticks {
      tick = rng.below(ticks)
      tie = fragments[2 * tick..2 * tick + 2]
      var order = tie.map(entry => Row { id: entry.id, sequence: none })
      rng.shuffle(edit order)
      lent = Lineup.of(tie, Precedence.of(tie, [Frozen.of(order)]), 1000)
      lineups[tick] = Frozen.of(if rng.below(2) == 0 { lent.ruled_out(tie, 1000) } else { lent })

      afresh = Survey.of(fragments, covered, 1000, lineups).0
      pass.replace_step(edit revised, 2 * tick + 1, afresh.row[2 * tick + 1])
      expect revised.is_trusted == afresh.is_trusted
      for point in 0..=afresh.row.size {
        expect revised.reading.earlier[point].says_same_as(afresh.reading.earlier[point])
        expect revised.reading.later[point].says_same_as(afresh.reading.later[point])
      }
    }
  }
}
