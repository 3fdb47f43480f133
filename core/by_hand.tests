// Replays entries in every order. The tests compare the package with this, so it calls none of the
// package's code.

import ./facts { Fact, Value }

// Returns none if the entry doesn't connect.
pub fn apply(entry: Fact, value: Value) -> Value? {
  match entry {
    :held(held) => if value == held { value } else { none }
    :changed(before, after) => if value == before { after } else { none }
    :set(after) => after
    :added(amount) => if value is :number(number) { :number(number + amount) } else { none }
  }
}

pub data Replay { order: List<Int>, end: Value }

// Returns each order in which the entries connect from this value.
pub fn replays(entries: [Fact], start: Value) -> List<Replay> {
  var found: List<Replay> = [Replay { order: [], end: start }]
  for _ in entries {
    var longer = List<Replay>()
    for replay in found {
      for index, entry in entries {
        if not replay.order.has(index) and apply(entry, replay.end) is some(end) {
          longer.push(Replay { order: replay.order + [index], end })
        }
      }
    }

    found = longer
  }

  found
}

// With so few values, entries often match.
pub const stated: List<Value> = [:number(0), :number(1), :number(2), :text("a")]

// The numbers up to this far from 0, and values of the other kinds.
pub fn universe(reach: Int) -> List<Value> {
  var values: List<Value> = [:absent, :text("a"), :text("never stated")]
  for number in -reach..=reach { values.push(:number(number)) }
  values
}

// Returns every way to pick this many entries, with repeats and regardless of order.
pub fn selections(entries: [Fact], size: Int) -> List<List<Fact>> {
  if size == 0 { return [[]] }
  var found = List<List<Fact>>()
  for index, entry in entries {
    for rest in selections(entries[index..], size - 1) { found.push(rest + [entry]) }
  }

  found
}

// Every entry that goes to one of these values, from one of them or from nothing that's recorded.
pub fn entries_between(values: [Value]) -> List<Fact> {
  values.flat_map(after => values.map(before => Fact.changed(before, after)) + [:set(after)])
}
