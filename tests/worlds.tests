// Small random histories of one field, and a slow model of what evidence about them allows. The
// model tries every value and every order at each tick, and calls none of the package's code.

import fragments { Evidence, Fact, Fragment, Past, Value }
import random { Rng }
import ../core/by_hand
import ./helpers { stock }

pub const ticks = 6

// A tick is a microsecond, so that being off by one shows.
pub fn moment(tick: Int) -> Moment { Moment.epoch() + 1us * tick }

pub data World { fragments: List<Fragment>, is_complete: List<Bool> }

// Every change of a history that really could have happened, and a few backups.
pub fn true_world(edit rng: Rng) -> World {
  var facts = List<(Int, Fact)>(), value = any_value(edit rng)
  for tick in 0..ticks {
    for _ in 0..[0, 0, 1, 1, 2, 2, 3, 4][rng.below(8)] {
      entry = entry_from(value, edit rng)
      value = by_hand.apply(entry, value) else panic("the entry was made to connect")
      facts.push((tick, entry))
    }

    if rng.below(4) == 0 { facts.push((tick, :held(value))) }
  }

  rng.shuffle(edit facts)
  World {
    fragments: List.filled_by(facts.size, index => Fragment {
      id: "{index}",
      at: moment(facts[index].0),
      fact: facts[index].1,
    }),
    is_complete: List.filled_by(ticks, _ => rng.below(4) > 0),
  }
}

// The same with some fragments lost, perhaps from ticks that are declared complete, and now and
// then a backup that's wrong.
pub fn damaged_world(edit rng: Rng) -> World {
  var world = true_world(edit rng)
  losses = rng.below(4)
  world.fragments.retain(_ => rng.below(8) >= losses)
  if rng.below(5) == 0 {
    fact = Fact.held(any_value(edit rng))
    world.fragments.push(Fragment { id: "stray", at: moment(rng.below(ticks)), fact })
  }

  world
}

fn any_value(edit rng: Rng) -> Value { by_hand.stated[rng.below(by_hand.stated.size)] }

fn entry_from(value: Value, edit rng: Rng) -> Fact {
  match rng.below(7) {
    0 => :set(any_value(edit rng))
    1 | 2 if value is :number(_) => :added(rng.below(3) - 1)
    else => :changed(value, any_value(edit rng))
  }
}

pub fn World.past(self, search_limit: Size = fragments.default_search_limit) -> Past {
  var evidence = Evidence()
  for fragment in @fragments { evidence.add(fragment.id, fragment.at, stock, fragment.fact) }
  for tick, is_complete in @is_complete {
    if is_complete { evidence.declare_complete(moment(tick), moment(tick)) }
  }

  evidence.reconstruct(search_limit)
}

// Returns the values that some history has before each tick, and after the last. They're all empty
// if no history fits the evidence.
pub fn World.possible(self) -> List<Set<Value>> {
  var reached: List<Set<Value>> = [Set.of(@universe())]
  for tick in 0..ticks { reached.push(@after(tick, reached[tick].keys())) }
  for tick in reverse 0..ticks {
    reached[tick] = reached[tick].filter(value => {
      if not @is_complete[tick] { return not reached[tick + 1].is_empty() }
      @after(tick, [value]).has_any(reached[tick + 1])
    })
  }

  reached
}

pub fn World.is_consistent(self) -> Bool { not @possible()[0].is_empty() }

// This is wide enough that the amounts can't carry any stated number out of it.
pub fn World.universe(self) -> List<Value> {
  by_hand.universe(10 + @fragments.count(fragment => fragment.fact is :added(_)))
}

fn World.after(self, tick: Int, before: [Value]) -> Set<Value> {
  facts = @fragments.filter(fragment => fragment.at == moment(tick)).map(fragment => fragment.fact)
  entries = facts.filter(fact => fact is not :held(_))
  ends = if @is_complete[tick] {
    before.flat_map(value => by_hand.replays(entries, value).map(replay => replay.end))
  } else {
    @universe()
  }

  Set.of(ends.filter(end => facts.all(fact => fact is not :held(_) or fact == :held(end))))
}
