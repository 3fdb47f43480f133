// Checks that awkward evidence takes about as long to reconstruct as plain evidence of its size.
// That only shows on a real clock, which tests don't have.

import fragments { Evidence, Fact, Field }
import ../bench/cascades { Cascade }
import ../bench/rows
import ../bench/shorthand { at, changed, held, set }

const size = 10_000

// A row has two entries, and lending goes over each a few times.
const row_count = 1200

// A cascade is timed over this many days, and over eight times as many.
const days = 100

// Each shape takes a few times as long as the plain one at most, so this leaves room for noise.
const slowdown_limit = 12

data TooSlow { shapes: List<Text> }

// A counter that goes up by one at a time, between some facts that open it and some that close it.
fn counter(opening: [Fact], closing: [Fact], tie_size: Int = 1) -> Evidence {
  var evidence = Evidence()
  field = Field { record: "bolts", name: "stock" }
  for index, fact in opening { evidence.add("opening {index}", at(-1), field, fact) }
  for index in 0..size {
    evidence.add("{index}", at(index / tie_size), field, :added(1))
  }

  for index, fact in closing { evidence.add("closing {index}", at(size), field, fact) }
  evidence.declare_complete(at(-1), at(size))
  evidence
}

// Many records, under declarations that each end a microsecond before the next one starts.
fn back_to_back() -> Evidence {
  var evidence = Evidence()
  for index in 0..size / 2 {
    evidence.declare_complete(at(index), at(index + 1) - 1us)
    field = Field { record: "{index}", name: "stock" }
    evidence.add("backup", at(0), field, held(1))
    evidence.add("today", at(size / 2), field, held(1))
  }

  evidence
}

fn shapes() -> List<(Text, Evidence)> {
  // This tie can end at any number from 0 to 255.
  reset = List.filled_by(8, index => Fact.added(1 << index)) + [set(0)]
  sets = List.filled_by(500, index => set(index))
  cycle = List.filled_by(500, index => changed(index, (index + 1) % 500))
  [
    ("amounts after a reset", counter(reset, [held(size)])),
    ("amounts after many sets", counter(sets, [])),
    ("tied amounts after many sets", counter(sets, [held(size + 499)], tie_size: 2)),
    ("tied amounts with no end", counter(sets, [], tie_size: 2)),
    ("a contradiction after many sets", counter(sets, [held(-1)])),
    ("amounts before a cycle", counter([held(0)], cycle)),
    ("a gap before amounts and a cycle", counter([:held(:absent)], cycle)),
    ("amounts after a dispute", counter(List.filled_by(500, index => held(index)), [held(size)])),
    ("declarations back to back", back_to_back()),
  ]
}

fn row_shapes() -> List<(Text, Evidence)> {
  rows.Shape.all.map(shape => {
    evidence = shape.gather(row_count)
    shape.check(evidence.reconstruct(), row_count)
    (copy shape.name, evidence)
  })
}

fn best_time<E>(work: fn() fails E) -> Duration {
  times = List.filled_by(5, _ => {
    started = Clock.monotonic()
    work()
    Clock.monotonic() - started
  })

  times.sorted()[0]
}

fn is_slow<E>(name: Str, plain: Evidence, work: fn() fails E) -> Bool {
  (usual, taken) = (best_time(() => { _ = plain.reconstruct() }), best_time(work))
  Console.print("{name}: {taken}, against {usual}")
  taken > usual * slowdown_limit
}

// Eight times the days would take 64 times as long if the work grew by their square.
fn grows_too_fast(shape: Cascade) -> Bool {
  times = [days, 8 * days].map(last_day => {
    evidence = shape.gather(last_day)
    best_time(() => shape.check(evidence.reconstruct(), last_day))
  })

  Console.print("{shape.name}: {times[1]}, against {times[0]} for an eighth of the days")
  times[1] > times[0] * 24
}

fn main() {
  plain = counter([held(0)], [held(size)])
  var slow = List<Text>()
  for (name, evidence) in shapes() + row_shapes() {
    if is_slow(name, plain, () => { _ = evidence.reconstruct() }) { slow.push(name) }
  }

  for shape in rows.Shape.all {
    (name, past) = ("statements of {shape.name}", shape.gather(row_count).reconstruct())
    if is_slow(name, plain, () => shape.check_statements(past, row_count)) { slow.push(name) }
  }

  for shape in Cascade.all {
    if grows_too_fast(shape) { slow.push(shape.name) }
  }

  if not slow.is_empty() { fail TooSlow { shapes: slow } }
}
