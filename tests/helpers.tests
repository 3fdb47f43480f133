// Short ways to write evidence about one field, and to read what's found.

import fragments { Evidence, Fact, Field, Fragment, Line, Past, Stretch, Verdict }
import ../bench/shorthand { at }

pub const stock = Field { record: "bolts", name: "stock" }

pub const limit_reached: Verdict = :unknown(:search_limit_reached)

pub fn known(number: Int) -> Verdict { :known(:number(number)) }

pub fn if_consistent(number: Int) -> Verdict { :unknown(:if_consistent(:number(number))) }

// Each fact comes with its second, and its position is its id.
pub fn evidence_of(facts: [(Int, Fact)]) -> Evidence {
  var evidence = Evidence()
  for index, (second, fact) in facts { evidence.add("{index}", at(second), stock, fact) }
  evidence
}

pub fn past_of(
  facts: [(Int, Fact)],
  complete: [(Int, Int)] = [(0, 99)],
  search_limit: Size = fragments.default_search_limit,
) -> Past {
  var evidence = evidence_of(facts)
  for (first, last) in complete { evidence.declare_complete(at(first), at(last)) }
  evidence.reconstruct(search_limit)
}

pub fn verdict(past: Past, second: Int) -> Verdict { past.value_at(stock, at(second)).verdict }

pub fn cited(past: Past, second: Int) -> Text {
  past.value_at(stock, at(second)).evidence.map(fragment => fragment.id).join(" ")
}

// A statement that takes in all of a test's times.
pub fn whole(past: Past, field: Field = stock) -> List<Line> {
  from past

  past.statement(field, at(-1), at(99))
}

pub fn includes(stretch: Stretch, time: Moment) -> Bool { stretch.from <= time <= stretch.to }

// A backup comes after the entries with its timestamp. The package has its own function for this,
// which the tests mustn't rely on.
pub fn place(fragment: Fragment) -> (Int, Bool) {
  (fragment.at.micros(), fragment.fact is :held(_))
}
