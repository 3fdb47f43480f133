// The values that are given beside a tie that's beyond the search limit.

import fragments { Fact, Past, Tie, Verdict }
import ../bench/shorthand { at, changed, held, set }
import ./helpers { cited, if_consistent, known, limit_reached, past_of, stock, verdict }
import ./worlds { World, damaged_worlds, disputed_worlds, moment, rounds }

// Five days, with a tie on the third that has this change and two amounts.
fn five_days(change: Fact) -> List<(Int, Fact)> {
  [
    (1, held(100)),
    (2, :added(10)),
    (3, change),
    (3, :added(5)),
    (3, :added(7)),
    (4, :added(-2)),
    (5, held(125)),
  ]
}

fn daily(past: Past) -> List<Verdict> { List.filled_by(5, index => verdict(past, index + 1)) }

test "an undecided tie gives the same balances, whether or not it connects" {
  past = past_of(five_days(each(changed(115, 120), changed(114, 119))), [(1, 5)], 0)
  expect daily(past)
    == [known(100), if_consistent(110), if_consistent(127), if_consistent(125), known(125)]
  expect past.ties.map(tie => tie.order) == [:search_limit_reached] and past.gaps.is_empty()
  expect "{verdict(past, 3)}" == "unknown: 127 if the evidence is consistent"
  expect past.record_at("bolts", at(3)).map(answer => answer.1.verdict) == [if_consistent(127)]
}

test "a full search makes those balances known, or contradicts them" {
  connected = past_of(five_days(changed(115, 120)), [(1, 5)])
  expect daily(connected) == [known(100), known(110), known(127), known(125), known(125)]

  broken = past_of(five_days(changed(114, 119)), [(1, 5)])
  expect broken.ties.map(tie => tie.order) == [:none_fits]
  expect verdict(broken, each(2, 3, 4)) is :contradicted(_)
}

test "a balance is carried forward over an undecided tie, as far as the trail is complete" {
  past = past_of(five_days(changed(115, 120))[..6], [(1, 4)], 0)
  expect daily(past)[1..4] == [if_consistent(110), if_consistent(127), if_consistent(125)]
  expect verdict(past, 5) == :unknown(:out_of_reach)
  expect cited(past, 2) == "0 1 2 3 4 5"
}

test "a balance is carried backward over an undecided tie" {
  expect verdict(past_of(five_days(changed(115, 120))[1..], [(1, 5)], 0), 1) == if_consistent(100)
}

test "no balance is carried over an undecided tie that has only a new value" {
  past = past_of([(1, held(100)), (3, set(50)), (3, :added(5)), (3, :added(7))], [(1, 5)], 0)
  expect daily(past)
    == [known(100), if_consistent(100), limit_reached, limit_reached, limit_reached]
}

test "no balance is carried over a contradiction to an undecided tie" {
  broken = [(1, held(100)), (2, changed(100, 110)), (2, changed(115, 120))]
  past = past_of(broken.list() + [(4, changed(120, 121)), (4, :added(1))], [(1, 5)], 0)
  expect verdict(past, 2) is :contradicted(_) and verdict(past, each(3, 4, 5)) == limit_reached
}

test "forty entries in one day don't hide the balance" {
  var facts: List<(Int, Fact)> = [(1, held(10_000)), (5, held(24_167))], balance = 10_000
  for number in 1..=40 {
    amount = 7919 * number * number % 10_007 - 5000
    fact: Fact = if number % 4 == 0 { changed(balance, balance + amount) } else { :added(amount) }
    facts.push((3, fact))
    balance += amount
  }

  expect daily(past_of(facts, [(1, 5)]))[1..4]
    == [if_consistent(10_000), if_consistent(24_167), if_consistent(24_167)]
}

// The same evidence, without the declarations that a contradiction has shown to be wrong.
fn still_believed(world: World, past: Past) -> World {
  var believed = copy world
  for gap in past.gaps.filter(each => each.is_contradiction) {
    for tick in gap.stretch.from.micros()..=gap.stretch.to.micros() {
      believed.is_complete[tick] = false
    }
  }

  believed
}

test "an undecided tie holds back no value that net changes add up to" {
  set_time_limit(120s)
  limit = each(0, 20)
  var given = 0
  for world in damaged_worlds(1) + disputed_worlds(1) {
    past = world.past(limit)
    for point, values in still_believed(world, past).added_up() {
      answer = past.value_at(stock, moment(point - 1))
      if answer.verdict == limit_reached { expect values.is_empty() }
      :unknown(:if_consistent(value)) = answer.verdict else continue
      if values.is_empty() { continue }
      expect values.keys() == [value]
      given += 1
    }
  }

  expect given > rounds / 2
}

// A contradiction marks each tie in it `:none_fits`, even one that's beyond the limit.
fn may_be_undecided(tie: Tie, past: Past) -> Bool {
  if tie.order != :none_fits { return tie.order == :search_limit_reached }
  past.gaps.any(gap => gap.is_contradiction and gap.stretch.from <= tie.at <= gap.stretch.to)
}

test "an :if_consistent value cites enough to work it out, and a whole tie that's undecided" {
  set_time_limit(120s)
  limit = each(0, 20)
  for world in damaged_worlds(2) {
    past = world.past(limit)
    undecided = past.ties.filter(tie => may_be_undecided(tie, past))
    for tick in -1..world.ticks() {
      answer = past.value_at(stock, moment(tick))
      :unknown(:if_consistent(value)) = answer.verdict else continue
      expect undecided.any(tie => tie.entries.all(entry => answer.evidence.has(entry)))

      // What's cited allows no other value, and is enough for the same answer by itself.
      alone = World { ..world, fragments: answer.evidence }
      expect alone.possible()[tick + 1].all(possible => possible == value)
      expect alone.past(limit).value_at(stock, moment(tick)).verdict == answer.verdict
    }
  }
}
