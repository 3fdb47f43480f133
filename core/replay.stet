// What it means for entries to connect. Claims are stated in these terms, and no code uses them.

import ./facts { Fact, Value }

// Whether an entry could have taken a field from one value to the other. A backup isn't an entry.
pub spec fn follows(entry: Fact, before: Value, after: Value) -> Bool {
  match entry {
    :changed(old_value, new_value) => before == old_value and after == new_value
    :set(new_value) => after == new_value
    :added(amount) => before is :number(first) and after is :number(last) and last == first + amount
    :held(_) => false
  }
}

// Some entries in one order, with the value before each and after the last.
pub spec data Replay { entries: List<Fact>, values: List<Value> }

pub spec fn Replay.connects(self) -> Bool {
  @values.size == @entries.size + 1 and every index in 0..@entries.size {
    follows(@entries[index], @values[index], @values[index + 1])
  }
}

// Whether it connects, and uses each of these entries once.
pub spec fn Replay.is_of(self, entries: [Fact]) -> Bool {
  @connects() and is_permutation(@entries, entries)
}

pub spec fn Replay.first(self) -> Value { @values.get(0) else :absent }

pub spec fn Replay.last(self) -> Value { @values.get(@entries.size) else :absent }
