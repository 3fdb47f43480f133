// The values that are given beside a tie that's beyond the search limit.

import fragments { Fact, Past, Verdict }
import ./helpers { at, changed, cited, held, if_consistent, known, past_of, set, stock, verdict }

const limit_reached: Verdict = :unknown(:search_limit_reached)

// Five days, with a tie on the third that has this change and two amounts.
fn account(change: Fact) -> List<(Int, Fact)> {
  [
    (1, held(100)),
    (2, :added(10)),
    (3, change),
    (3, :added(5)),
    (3, :added(7)),
    (4, :added(-2)),
    (5, held(125)),
  ]
}

fn daily(past: Past) -> List<Verdict> { List.filled_by(5, index => verdict(past, index + 1)) }

test "an undecided tie gives the same balances, whether or not it connects" {
  past = past_of(account(each(changed(115, 120), changed(114, 119))), [(1, 5)], 0)
  expect daily(past)
    == [known(100), if_consistent(110), if_consistent(127), if_consistent(125), known(125)]
  expect past.ties.map(tie => tie.order) == [:search_limit_reached] and past.gaps.is_empty()
  expect "{verdict(past, 3)}" == "unknown: 127 if the evidence is consistent"
  expect past.record_at("bolts", at(3)).map(answer => answer.1.verdict) == [if_consistent(127)]
}

test "a full search makes those balances known, or contradicts them" {
  connected = past_of(account(changed(115, 120)), [(1, 5)])
  expect daily(connected) == [known(100), known(110), known(127), known(125), known(125)]

  broken = past_of(account(changed(114, 119)), [(1, 5)])
  expect broken.ties.map(tie => tie.order) == [:none_fits]
  expect verdict(broken, each(2, 3, 4)) is :contradicted(_)
}

test "a balance is carried forward over an undecided tie, as far as the trail is complete" {
  past = past_of(account(changed(115, 120))[..6], [(1, 4)], 0)
  expect daily(past)[1..4] == [if_consistent(110), if_consistent(127), if_consistent(125)]
  expect verdict(past, 5) == :unknown(:out_of_reach)
  expect cited(past, 2) == "0 1 2 3 4 5"
}

test "a balance is carried backward over an undecided tie" {
  expect verdict(past_of(account(changed(115, 120))[1..], [(1, 5)], 0), 1) == if_consistent(100)
}

test "no balance is carried over an undecided tie that has only a new value" {
  past = past_of([(1, held(100)), (3, set(50)), (3, :added(5)), (3, :added(7))], [(1, 5)], 0)
  expect daily(past)
    == [known(100), if_consistent(100), limit_reached, limit_reached, limit_reached]
}

test "no balance is carried over a contradiction to an undecided tie" {
  broken = [(1, held(100)), (2, changed(100, 110)), (2, changed(115, 120))]
  past = past_of(broken.list() + [(4, changed(120, 121)), (4, :added(1))], [(1, 5)], 0)
  expect verdict(past, 2) is :contradicted(_) and verdict(past, each(3, 4, 5)) == limit_reached
}

test "forty entries in one day don't hide the balance" {
  var facts: List<(Int, Fact)> = [(1, held(10_000)), (5, held(24_167))], balance = 10_000
  for number in 1..=40 {
    amount = 7919 * number * number % 10_007 - 5000
    fact: Fact = if number % 4 == 0 { changed(balance, balance + amount) } else { :added(amount) }
    facts.push((3, fact))
    balance += amount
  }

  expect daily(past_of(facts, [(1, 5)]))[1..4]
    == [if_consistent(10_000), if_consistent(24_167), if_consistent(24_167)]
}
