// One field's values, gaps, ties and citations, compared with the slow model on random histories.

import fragments { Fact, Fragment, Order, Past, Stretch }
import random
import ../core/by_hand
import ./helpers { includes, place, stock }
import ./worlds { Shape, World, damaged_worlds, disputed_worlds, moment, rounds, true_world }

fn complete_where(world: World, is_complete: fn(Int) -> Bool) -> World {
  World { ..world, is_complete: List.filled_by(world.ticks(), tick => is_complete(tick)) }
}

// No missing change can reconcile backups that disagree, so one of them is believed.
fn can_connect(world: World) -> Bool { world.resolutions().any(each => each.is_consistent()) }

fn is_about_numbers(fact: Fact) -> Bool {
  fact is :added(_) | :held(:number(_)) | :set(:number(_)) | :changed(:number(_), :number(_))
}

fn is_ever_contradicted(past: Past) -> Bool {
  for tick in -1..Shape.long.ticks {
    if past.value_at(stock, moment(tick)).verdict is :contradicted(_) { return true }
  }

  false
}

test "a value is known exactly when every history that fits the evidence has it" {
  for world in damaged_worlds(1).filter(each => each.is_consistent()) {
    past = world.past()
    for index, values in world.possible() {
      match past.value_at(stock, moment(index - 1)).verdict {
        :known(value) => expect values.keys() == [value]
        :unknown(:depends_on_order(listed)) => expect Set.of(listed) == values and values.size > 1
        other => expect other == :unknown(:out_of_reach) and values.size > 20
      }
    }
  }
}

test "a low search limit never gives a wrong value, or a false contradiction" {
  for world in damaged_worlds(2).filter(each => each.is_consistent()) {
    for limit in [0, 20] {
      past = world.past(limit)
      expect not is_ever_contradicted(past)
      for index, values in world.possible() {
        verdict = past.value_at(stock, moment(index - 1)).verdict
        if verdict is :known(value) | :unknown(:if_consistent(value)) {
          expect values.keys() == [value]
        }
      }
    }
  }
}

test "the evidence that's cited is enough to show a value or a contradiction" {
  set_time_limit(120s)
  limit = each(20, fragments.default_search_limit)
  for world in damaged_worlds(3) {
    past = world.past(limit)
    for tick in -1..world.ticks() {
      answer = past.value_at(stock, moment(tick))
      cited = World { ..world, fragments: answer.evidence }
      match answer.verdict {
        :known(value) => expect cited.possible()[tick + 1].keys() == [value]
        :contradicted(_) => expect not cited.is_consistent()
        :unknown(_) => {}
      }
    }
  }
}

test "there's a contradiction exactly when no history fits" {
  for world in damaged_worlds(4) {
    past = world.past()
    is_reported = past.gaps.any(gap => gap.is_contradiction) or not past.disputes.is_empty()
    expect is_reported == not world.is_consistent()
    expect is_ever_contradicted(past) == not world.is_consistent()
  }
}

test "there's a dispute exactly where backups of one moment differ" {
  for world in damaged_worlds(11) {
    var expected = List<(Moment, Set<Fragment>)>()
    for tick in 0..world.ticks() {
      backups = world.fragments.filter(fragment => place(fragment) == (tick, true))
      if backups.any(backup => backup.fact != backups[0].fact) {
        expected.push((moment(tick), Set.of(backups)))
      }
    }

    expect world.past().disputes.map(each => (each.at, Set.of(each.evidence))) == expected
  }
}

test "each gap needs a missing change, and none is needed outside the places to look" {
  set_time_limit(120s)
  for world in damaged_worlds(5) + disputed_worlds(5) {
    gaps = world.past().gaps
    for gap in gaps {
      cited = World { ..world, fragments: gap.evidence }
      expect not can_connect(complete_where(cited, tick => includes(gap.stretch, moment(tick))))
    }

    places = gaps.flat_map(gap => gap.look_in)
    expect can_connect(
      complete_where(world, tick => not places.any(each => includes(each, moment(tick))))
    )
  }
}

test "a gap's stretch takes in no other gap" {
  set_time_limit(120s)
  limit = each(0, fragments.default_search_limit)
  for world in damaged_worlds(13) + disputed_worlds(13) {
    gaps = world.past(limit).gaps
    for index in 1..gaps.size {
      expect gaps[index - 1].stretch.to <= gaps[index].stretch.from
    }
  }
}

test "when one entry is lost, a gap has its time and its amount" {
  set_time_limit(120s)
  var rng = random.new(6), amounts_found = 0
  limit = each(0, 20, fragments.default_search_limit)
  for round in 0..rounds * 6 {
    var world = true_world(if round < rounds * 5 { :busy } else { :long }, edit rng)
    expect world.past(limit).gaps.is_empty()
    index = world.fragments.find_where(fragment => fragment.fact is not :held(_)) else continue
    lost = world.fragments.remove(index)
    world.is_complete[lost.at.micros()] = false

    gaps = world.past(limit).gaps
    expect gaps.size <= 1
    gap = gaps.first() else continue
    expect not gap.is_contradiction and gap.look_in.any(each => includes(each, lost.at))
    :amount(amount) = gap.missing else continue
    if lost.fact is :added(added) { expect amount == added }
    if lost.fact is :changed(:number(before), :number(after)) { expect amount == after - before }
    amounts_found += 1
  }

  expect amounts_found > rounds / 2
}

// How far a known number moves across a hole that has no entries.
fn moved_across(hole: Stretch, world: World, past: Past) -> i128? {
  // A place to look has a complete tick at each end, if the gap reaches that far.
  first = if world.is_complete[hole.from.micros()] { hole.from + 1us } else { hole.from }
  last = if world.is_complete[hole.to.micros()] { hole.to - 1us } else { hole.to }
  if world.fragments.any(each => first <= each.at <= last and each.fact is not :held(_)) {
    return none
  }

  :known(:number(before)) = past.value_at(stock, hole.from).verdict else return none
  :known(:number(after)) = past.value_at(stock, last).verdict else return none
  after - before
}

test "a gap has the amount that the known numbers around its holes give" {
  set_time_limit(120s)
  var checked = 0
  for world in damaged_worlds(14) + damaged_worlds(15) {
    past = world.past()
    for gap in past.gaps.filter(each => not each.is_contradiction) {
      amounts = gap.look_in.filter_map(hole => moved_across(hole, world, past))
      if amounts.size < gap.look_in.size { continue }
      expect gap.missing == :amount(amounts.sum())
      checked += 1
    }
  }

  expect checked > 100
}

test "a gap among numbers is a counter's, and one beside a text isn't" {
  for gap in damaged_worlds(9).flat_map(world => world.past().gaps) {
    if gap.evidence.all(fragment => is_about_numbers(fragment.fact)) {
      expect gap.missing != :not_a_counter
    }

    if gap.before is some(:text(_)) or gap.after is some(:text(_)) {
      expect gap.missing == :not_a_counter
    }

    if gap.missing is :amount(_) {
      expect gap.before is some(:number(_)) and gap.after is some(:number(_))
    }
  }
}

test "an unknown value cites the whole of the nearest step on each side" {
  for world in damaged_worlds(10) {
    past = world.past()
    for tick in -1..world.ticks() {
      answer = past.value_at(stock, moment(tick))
      if answer.verdict is not :unknown(_) { continue }
      places = world.fragments.map(place)
      previous = places.filter(each => each.0 <= tick).max()
      next = places.filter(each => each.0 > tick).min()
      for fragment in world.fragments {
        if previous == place(fragment) or next == place(fragment) {
          expect answer.evidence.has(fragment)
        }
      }
    }
  }
}

test "a tie is ordered exactly when one order fits" {
  for world in damaged_worlds(7).filter(each => each.is_consistent()) {
    possible = world.possible()
    anything = Set.of(world.universe())
    for tie in world.past().ties {
      tick = tie.at.micros()
      is_complete = world.is_complete[tick]
      (before, after) = if is_complete {
        (possible[tick], possible[tick + 1])
      } else {
        (anything, anything)
      }

      var orders = Set<List<Text>>()
      for start in before {
        for replay in by_hand.replays(tie.entries.map(entry => entry.fact), start) {
          if after.has(replay.end) { orders.put(replay.order.map(index => tie.entries[index].id)) }
        }
      }

      expected: Order = match orders.keys() {
        [] => :none_fits
        [ids] => if is_complete { :settled(ids) } else { :settled_if_complete(ids) }
        else => :ambiguous
      }

      expect tie.order == expected
    }
  }
}

test "a tie is only settled by evidence that nothing disputes" {
  set_time_limit(120s)
  var rng = random.new(12), settled = 0
  for _ in 0..rounds * 2 {
    var world = true_world(:busy, edit rng)
    index = world.fragments.find_where(fragment => fragment.fact is :held(_)) else continue
    backup = world.fragments.remove(index)
    undisputed = world.past()
    world.fragments += [backup, Fragment { id: "rival", at: backup.at, fact: :held(:number(99)) }]
    for position, tie in world.past().ties {
      if tie.order is not :settled(_) { continue }
      expect tie.order == undisputed.ties[position].order
      settled += 1
    }
  }

  expect settled > rounds
}

// A fragment is renamed by putting a word before its id.
fn old_id(id: Str) -> Text { id.cut(' ').1 else panic("every fragment was renamed") }

fn with_old_ids(order: Order) -> Order {
  match order {
    :settled(ids) => :settled(ids.map(id => old_id(id)))
    :settled_if_complete(ids) => :settled_if_complete(ids.map(id => old_id(id)))
    else => order
  }
}

test "no answer depends on the ids, or on the order in which evidence is added" {
  set_time_limit(120s)
  var rng = random.new(8)
  limit = each(5, 8, 20, fragments.default_search_limit)
  for world in damaged_worlds(8) {
    var other = copy world
    rng.shuffle(edit other.fragments)
    past = world.past(limit)
    expect other.past(limit).gaps == past.gaps and other.past(limit).ties == past.ties

    for index, edit fragment in other.fragments { fragment.id = "{index} {fragment.id}" }
    renamed = other.past(limit)
    expect renamed.ties.map(tie => with_old_ids(tie.order)) == past.ties.map(tie => tie.order)
    expect renamed.gaps.map(gap => (gap.stretch, gap.missing))
      == past.gaps.map(gap => (gap.stretch, gap.missing))
    for tick in -1..world.ticks() {
      expect renamed.value_at(stock, moment(tick)).verdict
        == past.value_at(stock, moment(tick)).verdict
    }
  }
}
