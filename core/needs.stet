// What else has to be cited with a tie that would act differently alone.
//
// What's cited of a field skips nothing, so it can take in a tie that the finding doesn't rest on.

import ./grounds { Grounds, Ledger }

// A finding that cites the tie at this position can only be worked out again with these grounds.
pub data Need { trail: Int, position: Size, grounds: Grounds }

// The same for one or more ties, in order, whose need is shared with other trails.
pub data SharedNeed { trail: Int, positions: List<Size>, grounds: Frozen<Grounds> }

// All of a record's needs.
pub type Needs { by_trail: Map<Int, Ledger>, shared: Map<Int, List<SharedNeed>> }

// Each trail's shared needs are in order.
pub fn Needs.of(all: [Need], shared: [SharedNeed]) -> Needs {
  var by_trail = Map<Int, Ledger>()
  for trail, own in all.group_by(need => need.trail) {
    var ledger = Ledger(own.map(need => need.position).sorted())
    for need in own { ledger.add(need.position, need.grounds) }
    by_trail[trail] = ledger
  }

  Needs { by_trail, shared: shared.group_by(need => need.trail) }
}

// Adds what the ties among these grounds need, and then what those that this takes in do.
pub fn Needs.meet(self, edit grounds: Grounds) {
  loop {
    before = copy grounds.parts
    for part in before {
      if @by_trail.get(part.trail) is some(own) { grounds.add(own.within(part.start, part.end)) }
      shared = @shared.get(part.trail) else continue
      start = shared.partition_point(need => need.positions[need.positions.size - 1] < part.start)
      end = shared.partition_point(need => need.positions[0] < part.end)
      for need in shared[start..end] {
        next = need.positions[need.positions.partition_point(position => position < part.start)]
        if next < part.end { grounds.add(need.grounds.value) }
      }
    }

    if grounds.parts == before { return }
  }
}
