// How far back the backups that disagree reach.

import fragments { Conflict, Fact, Past }
import ./accounts { known_as, set_to }
import ./helpers { at, cited, held, known, past_of, set, stock, verdict }

const limits: List<Size> = [fragments.default_search_limit, 10_000_000_000]

fn text_held(text: Str) -> Fact { :held(:text(text)) }

fn statuses() -> List<(Int, Fact)> {
  [
    (1, text_held("new")),
    (3, set_to("open")),
    (3, set_to("late")),
    (5, text_held("open")),
    (5, text_held("shut")),
  ]
}

fn expect_dispute_from_day_3(past: Past) {
  expect [3, 4, 5].all(day => verdict(past, day) is :contradicted(_))
  expect past.ties.map(tie => tie.order) == [:ambiguous]
  expect past.disputes.size == 1 and past.gaps.is_empty()
}

test "a dispute doesn't reach back over unordered new values" {
  past = past_of(statuses(), [(1, 5)], each(limits))
  expect verdict(past, each(1, 2)) == known_as("new")
  expect_dispute_from_day_3(past)
}

test "what comes before those new values is out of a dispute's reach" {
  past = past_of(statuses()[1..], [(1, 5)], each(limits))
  expect verdict(past, each(1, 2)) == :unknown(:out_of_reach)
  expect_dispute_from_day_3(past)
}

test "a sum before those new values is known, and so is its line" {
  facts: List<(Int, Fact)> = [
    (1, held(100)),
    (2, :added(5)),
    (3, set(1)),
    (3, set(7)),
    (5, held(1)),
    (5, held(2)),
  ]
  past = past_of(facts, [(1, 5)], each(limits))
  expect verdict(past, 2) == known(105) and cited(past, 2) == "0 1"
  expect past.statement(stock, at(1), at(2)).map(line => line.answer.verdict) == [known(105)]
  expect_dispute_from_day_3(past)
}

test "a dispute reaches back over unordered amounts" {
  facts: List<(Int, Fact)> = [
    (1, held(100)),
    (3, :added(5)),
    (3, :added(7)),
    (5, held(112)),
    (5, held(113)),
  ]
  past = past_of(facts, [(1, 5)], each(limits))
  expect verdict(past, 1) == known(100)
  expect verdict(past, 2)
    == :contradicted(Conflict { forward: [:number(100)], backward: [:number(100), :number(101)] })
  expect_dispute_from_day_3(past)
}
