// How far the backups that disagree reach.

import fragments { Conflict, Fact, Fragment, Past, Value }
import random
import ../bench/shorthand { at, held, set }
import ../core/by_hand
import ./accounts { known_as, set_to }
import ./helpers { cited, known, past_of, stock, verdict }
import ./records { damaged_records, ticks }
import ./worlds { moment }

const limits: List<Size> = [fragments.default_search_limit, 10_000_000_000]

fn text_held(text: Str) -> Fact { :held(:text(text)) }

fn statuses() -> List<(Int, Fact)> {
  [
    (1, text_held("new")),
    (3, set_to("open")),
    (3, set_to("late")),
    (5, text_held("open")),
    (5, text_held("shut")),
  ]
}

fn expect_dispute_from_day_3(past: Past) {
  expect [3, 4, 5].all(day => verdict(past, day) is :contradicted(_))
  expect past.ties.map(tie => tie.order) == [:ambiguous]
  expect past.disputes.size == 1 and past.gaps.is_empty()
}

test "a dispute doesn't reach back over unordered new values" {
  past = past_of(statuses(), [(1, 5)], each(limits))
  expect verdict(past, each(1, 2)) == known_as("new")
  expect_dispute_from_day_3(past)
}

test "what comes before those new values is out of a dispute's reach" {
  past = past_of(statuses()[1..], [(1, 5)], each(limits))
  expect verdict(past, each(1, 2)) == :unknown(:out_of_reach)
  expect_dispute_from_day_3(past)
}

test "a sum before those new values is known, and so is its line" {
  facts: List<(Int, Fact)> = [
    (1, held(100)),
    (2, :added(5)),
    (3, set(1)),
    (3, set(7)),
    (5, held(1)),
    (5, held(2)),
  ]
  past = past_of(facts, [(1, 5)], each(limits))
  expect verdict(past, 2) == known(105) and cited(past, 2) == "0 1"
  expect past.statement(stock, at(1), at(2)).map(line => line.answer.verdict) == [known(105)]
  expect_dispute_from_day_3(past)
}

test "a dispute doesn't reach forward over unordered new values" {
  past = past_of(
    [(1, text_held("open")), (1, text_held("shut")), (3, set_to("open")), (3, set_to("late"))],
    [(1, 5)],
  )
  expect [1, 2].all(day => verdict(past, day) is :contradicted(_))
  for day in 3..=5 {
    expect verdict(past, day) == :unknown(:depends_on_order([:text("late"), :text("open")]))
    expect cited(past, day) == "2 3"
  }

  expect past.ties.map(tie => tie.order) == [:ambiguous]
  expect past.disputes.size == 1 and past.gaps.is_empty()
}

test "an undisputed backup is still cited before the new values that it puts in order" {
  past = past_of([(3, set_to("open")), (3, set_to("late")), (5, text_held("open"))], [(1, 5)])
  expect past.ties.map(tie => tie.order) == [:settled(["1", "0"])]
  expect [3, 4, 5].all(day => verdict(past, day) == known_as("open"))
  for day in [1, 2] {
    expect verdict(past, day) == :unknown(:out_of_reach) and cited(past, day) == "0 1 2"
  }
}

test "a dispute reaches back over unordered amounts" {
  facts: List<(Int, Fact)> = [
    (1, held(100)),
    (3, :added(5)),
    (3, :added(7)),
    (5, held(112)),
    (5, held(113)),
  ]
  past = past_of(facts, [(1, 5)], each(limits))
  expect verdict(past, 1) == known(100)
  expect verdict(past, 2)
    == :contradicted(Conflict { forward: [:number(100)], backward: [:number(100), :number(101)] })
  expect_dispute_from_day_3(past)
}

test "a dispute reaches back over a tie exactly when it rules out a value that could come before" {
  set_time_limit(120s)
  entries = by_hand.entries_between([0, 1, 2].map(number => Value.number(number))) + [:added(1)]
  (one, other) = each((0, 1), (0, 2), (1, 2), (0, 9), (1, 9), (2, 9))
  for tie in by_hand.selections(entries, each(1, 2, 3)) {
    ends = by_hand.universe(15).map(start => by_hand.replays(tie, start).map(replay => replay.end))
    fitting = ends.count(each => each.has(:number(one)) or each.has(:number(other)))

    // If neither backup connects, there's a gap.
    if fitting == 0 { continue }
    past = past_of(tie.map(entry => (3, entry)) + [(5, held(one)), (5, held(other))])
    expect (verdict(past, 2) is :contradicted(_))
      == (fitting < ends.count(each => not each.is_empty()))
  }
}

test "a dispute never reaches back over new values, whether they're numbered, lent an order or not" {
  set_time_limit(120s)
  var rng = random.new(1), drawn = damaged_records(12, 3000), checked = 0
  limit = each(0, fragments.default_search_limit)
  for edit record in drawn {
    (index, tick) = (rng.below(record.fields.size), rng.below(ticks))
    edit world = record.worlds[index]
    for edit each in world.fragments {
      if each.at == moment(tick) and each.fact is :changed(_, value) { each.fact = :set(value) }
    }

    tie = world.fragments.filter(each => each.at == moment(tick) and each.fact is not :held(_))
    if tie.is_empty() or tie.any(each => each.fact is :added(_)) { continue }
    disputed_at = moment(tick + rng.below(ticks - tick))
    for number in [rng.below(3), 9] {
      world.fragments.push(Fragment { id: "rival {number}", at: disputed_at, fact: held(number) })
    }

    // Only an earlier dispute or a gap may contradict the moment before.
    (past, field, before) = (record.past(limit), record.fields[index], moment(tick - 1))
    if past.disputes.any(each => each.field == field and each.at <= before)
        or past.gaps.any(
          gap => gap.field == field and gap.stretch.from <= before <= gap.stretch.to
        ) {
      continue
    }

    expect past.value_at(field, before).verdict is not :contradicted(_)
    checked += 1
  }

  expect checked > 1000
}
