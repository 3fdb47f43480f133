// True histories of a counter, with ties, that lose the entries of several ticks. What a gap says
// is compared with what was really lost.

import fragments { Fact, Fragment, Value }
import random { Rng }
import ../bench/shorthand { changed, held, set }
import ./worlds { World, moment }

const ticks = 12

// `values` has the real value before each tick, and after the last.
data Story { world: World, values: List<Int>, lost_ticks: List<Int> }

fn story(edit rng: Rng) -> Story {
  var facts = List<(Int, Fact)>(), values: List<Int> = [0], lost_ticks = List<Int>()
  for tick in 0..ticks {
    is_lost = rng.below(3) == 0
    if is_lost { lost_ticks.push(tick) }
    var value = values[tick]
    for _ in 0..rng.below(4) {
      next = rng.below(4)
      if not is_lost { facts.push((tick, entry(value, next, edit rng))) }
      value = next
    }

    values.push(value)
    if rng.below(3) > 0 { continue }
    facts.push((tick, held(value)))
    if rng.below(4) == 0 { facts.push((tick, held(rng.below(4)))) }  // This one may be wrong.
  }

  world = World {
    fragments: List.filled_by(facts.size, index => Fragment {
      id: "{index}",
      at: moment(facts[index].0),
      fact: facts[index].1,
    }),
    is_complete: List.filled_by(ticks, tick => not lost_ticks.has(tick)),
  }

  Story { world, values, lost_ticks }
}

fn entry(before: Int, after: Int, edit rng: Rng) -> Fact {
  match rng.below(8) {
    0 => set(after)
    1..=3 => :added(after - before)
    else => changed(before, after)
  }
}

// A gap's end may be on either side of the entries with its timestamp.
fn Story.had(self, value: Value, tick: Int) -> Bool {
  value == :number(@values[tick]) or value == :number(@values[tick + 1])
}

// Checks each gap against what really happened, and counts the amounts that span several losses.
fn Story.check_gaps(self, search_limit: Size) -> Int {
  var amounts_found = 0
  for gap in @world.past(search_limit).gaps {
    (from, to) = (gap.stretch.from.micros(), gap.stretch.to.micros())
    if gap.before is some(value) { expect @had(value, from) }
    if gap.after is some(value) { expect @had(value, to) }
    :amount(amount) = gap.missing else continue
    lost = @lost_ticks.filter(tick => from < tick <= to)
    expect amount == lost.sum(tick => @values[tick + 1] - @values[tick])
    for tick in lost {
      expect gap.look_in.any(each => each.from <= moment(tick) <= each.to)
    }

    if lost.size > 1 { amounts_found += 1 }
  }

  amounts_found
}

test "a gap's sides are real, and its amount is what was lost from its places to look" {
  set_time_limit(120s)
  var rng = random.new(1), amounts_found = 0
  limit = each(0, fragments.default_search_limit)
  for _ in 0..10_000 { amounts_found += story(edit rng).check_gaps(limit) }
  expect amounts_found > 2000
}

// If one backup in a dispute is true, the side that fits the trail is the right one, so picking it
// wouldn't show. Here both are false.
test "a gap's sides and amount rest on neither side of a dispute" {
  set_time_limit(120s)
  var rng = random.new(2), amounts_found = 0
  limit = each(0, fragments.default_search_limit)
  for _ in 0..10_000 {
    var told = story(edit rng)
    for tick in 0..ticks {
      if rng.below(4) > 0 { continue }
      told.world.fragments.retain(each => each.at != moment(tick) or each.fact is not :held(_))
      for wrong in [(told.values[tick + 1] + 1 + rng.below(3)) % 4, 99] {
        told.world.fragments.push(Fragment {
          id: "{tick} {wrong}",
          at: moment(tick),
          fact: held(wrong),
        })
      }
    }

    amounts_found += told.check_gaps(limit)
  }

  expect amounts_found > 500
}
