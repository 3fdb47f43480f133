// Small random ties with numbers and lent orders, and the orders that those leave, found by trying
// every order of all the rows.

import random { Rng }
import ./by_hand
import ./facts { Fact, Fragment, Source, Value }
import ./precedence { Row, RowOrder }

// Each order in `remaining` is a list of positions among the entries.
pub data SmallTie { entries: List<Fragment>, lent: List<RowOrder>, remaining: Set<List<Int>> }

// The remaining orders that connect from this value.
pub fn SmallTie.replays(self, start: Value) -> List<by_hand.Replay> {
  by_hand.replays(@entries.map(entry => entry.fact), start)
    .filter(each => @remaining.has(each.order))
}

pub fn samples(seed: u64) -> List<SmallTie> {
  var rng = random.new(seed)
  List.filled_by(3000, _ => small_tie(edit rng))
}

pub fn permutations(size: Size) -> List<List<Int>> {
  by_hand.replays(List.filled(size, Fact.added(0)), :number(0)).map(replay => replay.order)
}

fn small_tie(edit rng: Rng) -> SmallTie {
  // The rows really happened in this order, and the last of them may not be in the field.
  (size, style) = (2 + rng.below(4), rng.below(6))
  var places = List.filled_by(size + rng.below(2), place => place)
  rng.shuffle(edit places)
  rows = places.map(place => {
    sources: List<Source> = [:single, :row, :row, :numbered_row(place * 2 / 3)]
    source = sources[min(rng.below(6), 3)]
    Fragment { id: "{place}", at: Moment.epoch(), fact: any_fact(style, edit rng), source }
  })

  indexes = List.filled_by(rows.size, index => index).sorted_by(index => places[index])
  paths = List.filled_by(rng.below(3), _ => {
    indexes.filter(index => rows[index].source != :single and rng.below(2) == 0)
  })

  remaining = permutations(rows.size).filter(order => {
    order.filter_map(index => rows[index].sequence()).is_sorted()
      and paths.all(path => order.filter(index => path.has(index)) == path)
  })

  SmallTie {
    entries: rows[..size],
    lent: paths.map(path => {
      Frozen.of(path.map(index => Row { id: rows[index].id, sequence: rows[index].sequence() }))
    }),
    remaining: Set.of(remaining.map(order => order.filter(index => index < size))),
  }
}

// The first three styles have one kind of entry each, and the others mix them.
fn any_fact(style: Int, edit rng: Rng) -> Fact {
  (before, after) = (by_hand.stated[rng.below(3)], by_hand.stated[rng.below(4)])
  kind = if style < 3 { style } else { rng.below(3) }
  match kind {
    0 => :added(rng.below(3) - 1)
    1 => :set(after)
    else => :changed(before, after)
  }
}
