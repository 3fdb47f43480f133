// Times the package on a million entries or rows, in each of several shapes, and checks its
// answers.

import fragments { Evidence, Fact, Field }
import ./rows
import ./shorthand { at, changed, held }

const entries = 1_000_000

// Each counter goes up by one at a time. `tie_size` entries share each second, and one entry in
// `stated_every` gives its values. The others give only the amount.
table Shape    | fields: Int | tie_size: Int | stated_every: Int {
  many_records | 100_000     | 1             | 3
  long_counter | 1           | 1             | entries
  small_ties   | 1000        | 4             | 2
  large_ties   | 100         | 100           | 3
  one_tie      | 1           | entries       | 1
}

fn field(number: Int) -> Field { Field { record: "record {number}", name: "count" } }

fn gather(shape: Shape, seconds: Int) -> Evidence {
  var evidence = Evidence()
  for number in 0..shape.fields {
    for count in 0..seconds * shape.tie_size {
      is_stated = count % shape.stated_every == 0
      fact: Fact = if is_stated { changed(count, count + 1) } else { :added(1) }
      evidence.add("{count}", at(count / shape.tie_size), field(number), fact)
    }

    evidence.add("today", at(seconds), field(number), held(seconds * shape.tie_size))
  }

  evidence.declare_complete(Moment.epoch(), at(seconds))
  evidence
}

fn main() {
  for shape in Shape.all {
    seconds = entries / shape.fields / shape.tie_size
    started = Clock.monotonic()
    past = gather(shape, seconds).reconstruct()
    built = Clock.monotonic()
    for question in 0..entries {
      second = question / shape.fields % seconds
      answer = past.value_at(field(question % shape.fields), at(second))
      if answer.verdict != :known(:number((second + 1) * shape.tie_size)) { panic("wrong answer") }
    }

    if not past.gaps.is_empty() { panic("false gap") }
    Console.print("{shape.name}: built in {built - started}, asked in {Clock.monotonic() - built}")
  }

  for shape in rows.Shape.all {
    started = Clock.monotonic()
    past = shape.gather(entries).reconstruct()
    shape.check(past, entries)
    built = Clock.monotonic()
    shape.check_statements(past, entries)
    Console.print("{shape.name}: built in {built - started}, listed in {Clock.monotonic() - built}")
  }
}
