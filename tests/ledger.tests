// Long histories of a counter, with one fragment to a tick. Without ties, a walk down the ledger
// tells exactly what each gap should say, and what each unknown value should cite.

import fragments { Conflict, Fact, Fragment, Gap, Stretch, Value }
import random { Rng }
import ../bench/shorthand { changed, held, set }
import ./helpers { stock }
import ./worlds { World, moment }

const ticks = 60

fn ledgers(seed: u64) -> List<World> {
  var rng = random.new(seed)
  List.filled_by(1000, _ => ledger(edit rng))
}

fn ledger(edit rng: Rng) -> World {
  var found = List<Fragment>(), value = 0
  for tick in 0..ticks {
    if rng.below(12) == 0 { value += rng.below(100) - 50 }  // This change is lost.
    next = value + rng.below(100) - 50
    fact: Fact = match rng.below(24) {
      0 => held(value)
      1 => changed(value, next)
      2 => set(next)
      3..=11 => :added(next - value)
      else => continue
    }

    if fact is not :held(_) { value = next }
    found.push(Fragment { id: "{tick}", at: moment(tick), fact })
  }

  hole_odds = rng.below(6)
  World { fragments: found, is_complete: List.filled_by(ticks, _ => rng.below(12) >= hole_odds) }
}

fn number_before(fragment: Fragment) -> i128? {
  if fragment.fact is :held(:number(number)) | :changed(:number(number), _) { number } else { none }
}

fn number_after(fragment: Fragment) -> i128? {
  match fragment.fact {
    :held(:number(number)) | :changed(_, :number(number)) | :set(:number(number)) => number
    else => none
  }
}

fn expected_gaps(world: World) -> List<Gap> {
  var gaps = List<Gap>(), opened_at: Int? = none
  for index, fragment in world.fragments {
    if fragment.fact is :added(_) { continue }
    if opened_at is some(start) and gap_over(world.fragments[start..=index], world) is some(gap) {
      gaps.push(gap)
    }

    opened_at = index
  }

  gaps
}

// The first and last of these fragments state values, and the others are amounts.
fn gap_over(evidence: [Fragment], world: World) -> Gap? {
  (first, last) = (evidence[0], evidence[evidence.size - 1])
  (before, after) = (try number_after(first), try number_before(last))
  var missing = after - before
  for fragment in evidence {
    if fragment.fact is :added(amount) { missing -= amount }
  }

  if missing == 0 { return none }
  stretch = Stretch { from: first.at, to: last.at }
  holes = holes_between(first, last, world)
  Gap {
    field: stock,
    stretch,
    before: Value.number(before),
    after: Value.number(after),
    missing: :amount(missing),
    is_contradiction: holes.is_empty(),
    look_in: if holes.is_empty() { [stretch] } else { holes },
    evidence,
  }
}

// Each run of ticks that aren't declared complete, with the tick on each side of it.
fn holes_between(first: Fragment, last: Fragment, world: World) -> List<Stretch> {
  // A backup includes whatever is missing from its own tick.
  start = first.at.micros() + if first.fact is :held(_) { 1 } else { 0 }
  var holes = List<Stretch>()
  for tick in start..=last.at.micros() {
    if world.is_complete[tick] { continue }
    if tick == start or world.is_complete[tick - 1] {
      holes.push(Stretch { from: max(moment(tick - 1), first.at), to: last.at })
    }

    holes[holes.size - 1].to = min(moment(tick + 1), last.at)
  }

  holes
}

test "every part of every gap is what a walk down the ledger finds" {
  var long_gaps = 0
  for world in ledgers(1) {
    gaps = world.past().gaps
    expect gaps == expected_gaps(world)
    long_gaps += gaps.count(gap => gap.look_in.size > 2 and gap.evidence.size > 4)
  }

  expect long_gaps > 100
}

test "a contradiction gives what the ledger comes to from each of its ends" {
  for world in ledgers(3) {
    past = world.past()
    for gap in expected_gaps(world).filter(each => each.is_contradiction) {
      (opening, closing) = (gap.evidence[0], gap.evidence[gap.evidence.size - 1])
      var forward = number_after(opening) else panic("a gap opens with a stated value")
      :amount(missing) = gap.missing else panic("a ledger's gaps have amounts")
      for tick in opening.at.micros() + 1..closing.at.micros() {
        for fragment in gap.evidence {
          if fragment.at == moment(tick) and fragment.fact is :added(amount) { forward += amount }
        }

        answer = past.value_at(stock, moment(tick))
        expect answer.verdict == :contradicted(Conflict {
          forward: [:number(forward)],
          backward: [:number(forward + missing)],
        })

        expect answer.evidence == gap.evidence
      }
    }
  }
}

test "an unknown value cites the nearest fragment on each side, and skips none between" {
  for world in ledgers(2) {
    past = world.past()
    for tick in -1..=ticks {
      answer = past.value_at(stock, moment(tick))
      if answer.verdict is not :unknown(_) { continue }
      position = world.fragments.count(fragment => fragment.at <= moment(tick))
      for index in [position - 1, position] {
        if world.fragments.get(index) is some(nearest) { expect answer.evidence.has(nearest) }
      }

      start = world.fragments.find(answer.evidence[0]) else panic("it cites what was given")
      expect answer.evidence == world.fragments[start..start + answer.evidence.size]
    }
  }
}

test "numbered rows that share timestamps are missing as much as the ledger is" {
  for world in ledgers(4) {
    // A backup ends its timestamp, since it includes the entries that share it.
    var tied = copy world, tick = 0
    for index, edit fragment in tied.fragments {
      fragment.at = moment(tick)
      if fragment.fact is not :held(_) { fragment.source = :numbered_row(index) }
      if fragment.fact is :held(_) or index % 7 == 6 { tick += 1 }
    }

    expect total_missing(tied.past(0).gaps) == total_missing(expected_gaps(world))
  }
}

fn total_missing(gaps: [Gap]) -> i128 {
  gaps.sum(gap => {
    :amount(amount) = gap.missing else panic("a gap has no amount: {gap}")
    amount
  })
}
