// Works out both sides of each contradiction by hand, from nothing but the evidence that it cites.

import fragments { Conflict, Evidence, Fragment, Value }
import ../bench/shorthand { at, changed, held }
import ../core/by_hand
import ./helpers { cited, place, stock, verdict }
import ./worlds { damaged_worlds, disputed_worlds, moment, rounds }

test "a contradiction cites the whole of the tie that one of its sides comes from" {
  var evidence = Evidence()
  evidence.add("a", at(1), stock, changed(100, 105))
  evidence.add("b", at(1), stock, changed(90, 100))
  evidence.add("c", at(3), stock, held(120))
  evidence.declare_complete(at(1), at(5))
  past = evidence.reconstruct()
  expect verdict(past, 2)
    == :contradicted(Conflict { forward: [:number(105)], backward: [:number(120)] })
  expect cited(past, 2) == "a b c"
}

// Returns what a value can become over these fragments, in any order that connects, and whichever
// backup of each moment is right.
fn outcomes(start: Value, evidence: [Fragment]) -> Set<Value> {
  var values = Set.of([start])
  for group in evidence.chunks_by(place) {
    facts = group.map(fragment => fragment.fact)
    if facts[0] is :held(_) {
      values.retain(value => facts.has(:held(value)))
    } else {
      replays = values.keys().flat_map(value => by_hand.replays(facts, value))
      values = Set.of(replays.map(replay => replay.end))
    }
  }

  values
}

// A side that could be any number lists no values.
fn is_listed(side: [Value], values: [Value]) -> Bool {
  if Set.of(values).size > 20 { side.is_empty() } else { Set.of(side) == Set.of(values) }
}

fn follows_from(
  conflict: Conflict,
  earlier: [Fragment],
  later: [Fragment],
  universe: [Value],
) -> Bool {
  is_listed(conflict.forward, universe.flat_map(start => outcomes(start, earlier).keys()))
    and is_listed(
      conflict.backward,
      universe.filter(start => not outcomes(start, later).is_empty()),
    )
}

test "a contradiction cites enough to work out both its sides" {
  set_time_limit(120s)
  var checked = 0
  for world in damaged_worlds(1) + disputed_worlds(1) {
    (past, universe) = (world.past(), world.universe())
    for tick in -1..world.ticks() {
      answer = past.value_at(stock, moment(tick))
      :contradicted(conflict) = answer.verdict else continue

      // The sides meet before the tick's entries, after them, or after its backups.
      expect [(tick + 1, false), (tick, true), (tick, false)].any(meeting => {
        split = answer.evidence.count(fragment => place(fragment) < meeting)
        follows_from(conflict, answer.evidence[..split], answer.evidence[split..], universe)
      })

      checked += 1
    }
  }

  expect checked > rounds
}
