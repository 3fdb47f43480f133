// Small random histories of a record whose rows change several fields, and a slow model of lending.
// The model lists every order of each tick's rows, and calls none of the package's code.

import fragments { Answer, Evidence, Fact, Field, Fragment, Past, Source, Value }
import random { Rng }
import ../core/by_hand
import ../core/small_ties { permutations }
import ./worlds { World, any_value, moment }

pub const ticks = 4

// Each list has an item for each field. A world's fragments are in the order that they happened.
// `values` has the real value before each tick and after the last, and `lost` the lost entries.
pub data Record {
  fields: List<Field>,
  worlds: List<World>,
  values: List<List<Value>>,
  lost: List<List<Fragment>>,
}

// Entries are only lost where the trail isn't declared complete.
pub fn true_records(seed: u64, count: Size) -> List<Record> {
  var rng = random.new(seed)
  List.filled_by(count, _ => true_record(edit rng))
}

// The same, where a field may have lost any entry, or have its rows swapped, or a wrong backup.
pub fn damaged_records(seed: u64, count: Size) -> List<Record> {
  var rng = random.new(seed), found = true_records(seed, count)
  for edit record in found {
    for fault in 0..=rng.below(3) {
      edit world = record.worlds[rng.below(record.fields.size)]
      tick = rng.below(ticks)
      is_row = world.fragments.map(each => each.at == moment(tick) and each.source != :single)
      first = is_row.find(true) else continue
      last = is_row.find_last_where(each => each) else continue
      match rng.below(4) {
        0 => { _ = world.fragments.remove(first) }
        1 => world.fragments.push(Fragment {
          id: "stray {fault}",
          at: moment(tick),
          fact: :held(any_value(edit rng)),
        })
        else => world.fragments[first].fact =
          replace(edit world.fragments[last].fact, copy world.fragments[first].fact)
      }
    }
  }

  found
}

// Three counters that each connect, and are declared complete. At the first tick, each has some of
// the rows in an order of its own. At the second they agree, which can settle those orders.
pub fn discordant_records(seed: u64, count: Size) -> List<Record> {
  var rng = random.new(seed)
  fields = List.filled_by(3, index => Field { record: "r", name: "{index}" })
  List.filled_by(count, _ => {
    Record { fields, worlds: fields.map(_ => discordant_world(edit rng)), values: [], lost: [] }
  })
}

fn discordant_world(edit rng: Rng) -> World {
  var world = World { fragments: [], is_complete: List.filled(ticks, true) }, value = 0
  var shuffled = [0, 1, 2, 3].filter(_ => rng.below(10) < 7)
  rng.shuffle(edit shuffled)
  for tick, rows in [shuffled, [0, 1].list()] {
    for row in rows {
      before = replace(edit value, rng.below(9))
      fact: Fact = if rng.below(2) == 0 {
        :added(value - before)
      } else {
        :changed(:number(before), :number(value))
      }

      world.fragments.push(Fragment { id: "{tick} {row}", at: moment(tick), fact, source: :row })
    }
  }

  world
}

fn true_record(edit rng: Rng) -> Record {
  fields = List.filled_by(2 + rng.below(3), index => Field { record: "r", name: "{index}" })
  var record = Record {
    worlds: fields.map(_ => World {
      fragments: [],
      is_complete: List.filled_by(ticks, _ => rng.below(6) > 0),
    }),
    values: fields.map(_ => [any_value(edit rng)].list()),
    lost: fields.map(_ => List<Fragment>()),
    fields,
  }

  number_odds = [0, 0, 3, 6, 9][rng.below(5)]
  for tick in 0..ticks {
    var sequence = rng.below(5) - 3
    changes = List.filled_by([0, 1, 2, 2, 3, 3, 4][rng.below(7)], index => {
      sequence += rng.below(3)
      source: Source = match rng.below(10) {
        9 => :single
        roll => if roll < number_odds { :numbered_row(sequence) } else { :row }
      }

      ("{rng.below(9)} {tick} {index}", source)
    })

    for field in 0..record.fields.size { record.live_through(field, tick, changes, edit rng) }
  }

  record
}

fn Record.live_through(edit self, field: Int, tick: Int, changes: [(Text, Source)], edit rng: Rng) {
  var value = copy @values[field][tick]
  for (id, source) in changes {
    if rng.below(5) == 0 { continue }
    fact: Fact = match rng.below(7) {
      0..=1 => :set(any_value(edit rng))
      2 if value is :number(_) => :added(rng.below(3) - 1)
      else => :changed(value, any_value(edit rng))
    }

    value = by_hand.apply(fact, value) else panic("the entry was made to connect")
    entry = Fragment { id, at: moment(tick), fact, source }
    is_lost = not @worlds[field].is_complete[tick] and rng.below(3) == 0
    if is_lost { @lost[field].push(entry) } else { @worlds[field].fragments.push(entry) }
  }

  if rng.below(4) == 0 {
    @worlds[field].fragments.push(Fragment {
      id: "backup {tick}",
      at: moment(tick),
      fact: :held(value),
    })
  }

  @values[field].push(value)
}

pub fn Record.past(self, search_limit: Size = fragments.default_search_limit) -> Past {
  var evidence = Evidence(), rows = Map<(Text, Int, Int?), List<(Text, Fact)>>()
  for index, field in @fields {
    for each in @worlds[index].fragments {
      if each.source == :single {
        evidence.add(each.id, each.at, field, each.fact)
      } else {
        rows.get_or_insert((each.id, each.at.micros(), each.sequence()), [])
          .push((field.name, each.fact))
      }
    }

    for tick, is_complete in @worlds[index].is_complete {
      if is_complete {
        evidence.declare_complete(moment(tick), moment(tick), :field(field))
      }
    }
  }

  for (id, tick, sequence), entries in rows {
    evidence.add_row(id, moment(tick), "r", entries, sequence)
  }

  evidence.reconstruct(search_limit)
}

pub fn Record.index_of(self, field: Field) -> Int {
  @fields.find(field) else panic("no such field")
}

// The same declarations, with nothing but what an answer about one field cites.
pub fn Record.cited_by(self, past: Past, field: Int, answer: Answer) -> Record {
  var cited = copy self
  for edit world in cited.worlds { world.fragments.clear() }
  cited.worlds[field].fragments.extend(answer.evidence)
  for each in answer.ordered_by {
    cited.worlds[@index_of(each.field)].fragments.extend(past.fragments_in(each))
  }

  cited
}

// Works each wanted answer out again from what it cites, and returns their number. A known value
// has to come out the same, and a contradiction has to show again.
pub fn Record.rework_answers(self, past: Past, is_wanted: fn(Answer) -> Bool) -> Int {
  var checked = 0
  for index, field in @fields {
    for tick in -1..@worlds[index].ticks() {
      answer = past.value_at(field, moment(tick))
      if not is_wanted(answer) { continue }
      again = @cited_by(past, index, answer).past()
      if answer.verdict is :contradicted(_) {
        expect again.gaps.any(gap => gap.is_contradiction) or not again.disputes.is_empty()
      } else {
        expect again.value_at(field, moment(tick)).verdict == answer.verdict
      }

      checked += 1
    }
  }

  checked
}

// Every order of a tick's rows that keeps to their numbers.
pub fn Record.row_orders(self, tick: Int) -> List<List<Text>> {
  entries = @worlds
    .flat_map(world => world.fragments)
    .filter(each => each.at == moment(tick) and each.source != :single)
  rows = Set.of(entries.map(each => (copy each.id, each.sequence()))).keys()
  permutations(rows.size)
    .filter(order => order.filter_map(index => rows[index].1).is_sorted())
    .map(order => order.map(index => rows[index].0))
}

// Whether the ids that two orders share come the same way in both.
pub fn agree(one: [Text], other: [Text]) -> Bool {
  one.filter(id => other.has(id)) == other.filter(id => one.has(id))
}

// Returns each field's world, with the orders that remain once every settled tie has lent its own.
pub fn Record.after_lending(self) -> List<World> {
  var remaining = List.filled_by(ticks, tick => @row_orders(tick))
  loop {
    narrowed = @worlds.map(world => World { ..world, row_orders: remaining })
    for world in narrowed {
      possible = world.possible()
      for tick in 0..ticks {
        if world.is_complete[tick] and world.orders(tick, possible) is [only] {
          remaining[tick].retain(order => agree(order, only))
        }
      }
    }

    if narrowed[0].row_orders == remaining { return narrowed }
  }
}
