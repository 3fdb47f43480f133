// Short ways to write evidence about one field.

import fragments { Answer, Evidence, Fact, Field, Past, Verdict }
import ../bench/shorthand { at }

pub const stock = Field { record: "bolts", name: "stock" }

pub fn known(number: Int) -> Verdict { :known(:number(number)) }

pub fn if_consistent(number: Int) -> Verdict { :unknown(:if_consistent(:number(number))) }

// Each fact comes with its second, and its position is its id.
pub fn evidence_of(facts: [(Int, Fact)]) -> Evidence {
  var evidence = Evidence()
  for index, (second, fact) in facts { evidence.add("{index}", at(second), stock, fact) }
  evidence
}

pub fn past_of(
  facts: [(Int, Fact)],
  complete: [(Int, Int)] = [(0, 99)],
  search_limit: Size = fragments.default_search_limit,
) -> Past {
  var evidence = evidence_of(facts)
  for (first, last) in complete { evidence.declare_complete(at(first), at(last)) }
  evidence.reconstruct(search_limit)
}

pub fn verdict(past: Past, second: Int) -> Verdict { past.value_at(stock, at(second)).verdict }

pub fn cited(past: Past, second: Int) -> Text {
  past.value_at(stock, at(second)).evidence.map(fragment => fragment.id).join(" ")
}
