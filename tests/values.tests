import fragments { Conflict, Evidence, Fact, Field, Scope, Value }
import ../bench/shorthand { at, changed, held, set }
import ./helpers { cited, evidence_of, known, past_of, stock, verdict }

test "working backward from today stops at an entry with only a new value" {
  past = past_of([(10, set(3)), (20, changed(3, 8)), (30, :added(2)), (40, held(10))], [(0, 40)])
  expect verdict(past, 35) == known(10) and verdict(past, 25) == known(8)
  expect verdict(past, 15) == known(3) and cited(past, 15) == "0 1"
  expect verdict(past, 5) == :unknown(:out_of_reach) and cited(past, 5) == "0"
  expect verdict(past, 41) == :unknown(:out_of_reach)
}

test "each side of a hole is reached from its own known point" {
  past =
    past_of([(0, held(5)), (10, :added(1)), (80, :added(2)), (99, held(50))], [(0, 20), (70, 99)])
  expect verdict(past, 20) == known(6) and cited(past, 20) == "0 1"
  expect verdict(past, 50) == :unknown(:out_of_reach)
  expect verdict(past, 70) == known(48) and cited(past, 70) == "2 3"
}

test "values that match are no proof that nothing happened between them" {
  past = past_of([(10, held(5)), (20, changed(5, 6)), (30, held(6))], [])
  expect verdict(past, each(15, 20, 25)) == :unknown(:out_of_reach)
  expect verdict(past, 10) == known(5) and cited(past, 10) == "0"
}

test "a value that depends on the order of a tie is unknown until something settles it" {
  expect verdict(past_of([(10, set(1)), (10, set(2))]), 10)
    == :unknown(:depends_on_order([:number(1), :number(2)]))
  expect verdict(past_of([(10, set(1)), (10, set(2)), (20, changed(1, 9))]), 10) == known(1)
}

test "a contradiction stays between the fragments that fail to connect" {
  past = past_of([(10, held(1)), (20, changed(1, 2)), (30, changed(7, 8)), (40, held(8))])
  expect verdict(past, 15) == known(1) and verdict(past, 30) == known(8)
  expect verdict(past, 25)
    == :contradicted(Conflict { forward: [:number(2)], backward: [:number(7)] })
  expect cited(past, 25) == "1 2"
}

test "a contradiction can take no time" {
  expect verdict(past_of([(10, set(1)), (10, held(2))]), 10)
    == :contradicted(Conflict { forward: [:number(1)], backward: [:number(2)] })
  expect verdict(past_of([(10, changed(1, 2)), (10, changed(5, 6))]), 10) is :contradicted(_)
}

test "a contradiction shows even between neighboring microseconds" {
  var evidence = evidence_of([(0, held(2))])
  evidence.add("next", at(0) + 1us, stock, changed(3, 0))
  evidence.declare_complete(at(0), at(1))
  expect evidence.reconstruct().value_at(stock, at(0) + 1us).verdict is :contradicted(_)
}

test "a contradiction includes an amount that comes a microsecond after a backup" {
  var evidence = evidence_of([(0, held(2)), (1, held(50))])
  evidence.add("next", at(0) + 1us, stock, :added(10))
  evidence.declare_complete(at(0), at(1))
  expect evidence.reconstruct().value_at(stock, at(0) + 1us).verdict
    == :contradicted(Conflict { forward: [:number(12)], backward: [:number(50)] })
}

test "nothing is known from a tie that must have a change missing" {
  past = past_of([(10, changed(1, 0)), (10, changed(2, 0))])
  expect verdict(past, 11) == :unknown(:out_of_reach) and cited(past, 11) == "0 1"
}

test "backups that disagree contradict every moment that they reach" {
  past = past_of([(5, set(1)), (10, held(1)), (10, held(2)), (20, :added(5)), (30, set(0))])
  expect verdict(past, each(7, 10, 15)) is :contradicted(_)
  expect verdict(past, 25)
    == :contradicted(Conflict { forward: [:number(6), :number(7)], backward: [] })
  expect verdict(past, 30) == known(0)
}

test "a tie beyond the search limit is never guessed at" {
  facts: List<(Int, Fact)> = [(10, set(0)), (10, :added(1))]
  expect verdict(past_of(facts, search_limit: 0), 10) == :unknown(:search_limit_reached)
  expect verdict(past_of(facts), 10) == :unknown(:depends_on_order([:number(0), :number(1)]))
}

test "sums beyond an Int are exact, even at the ends of time" {
  (dawn, dusk) = (
    Moment.epoch() - Duration.from_ms(Int.max_value()),
    Moment.epoch() + Duration.from_ms(Int.max_value()),
  )
  var evidence = Evidence()
  evidence.add("first", dawn, stock, held(Int.max_value()))
  evidence.add("last", dusk, stock, :added(Int.max_value()))
  evidence.declare_complete(dawn, dusk)
  past = evidence.reconstruct()
  expect past.value_at(stock, dawn).verdict == known(Int.max_value())
  expect past.value_at(stock, dusk).verdict == :known(:number(i128(Int.max_value()) * 2))
}

test "a declaration covers only its scope" {
  fields = [
    stock,
    Field { record: "bolts", name: "price" },
    Field { record: "nuts", name: "stock" },
  ]
  cases: List<(Scope, List<Bool>)> = [
    (:everything, [true, true, true]),
    (:record("bolts"), [true, true, false]),
    (:fields_named("stock"), [true, false, true]),
    (:field(stock), [true, false, false]),
    (:record("stock"), [false, false, false]),
  ]

  for (scope, expected) in cases {
    var evidence = Evidence()
    for field in fields { evidence.add("today", at(9), field, held(1)) }
    evidence.declare_complete(at(0), at(9), scope)
    past = evidence.reconstruct()
    expect fields.map(field => past.value_at(field, at(5)).verdict == known(1)) == expected
  }
}

test "a record is answered field by field" {
  var evidence = evidence_of([(9, held(1))])
  evidence.add("old", at(2), Field { record: "bolts", name: "price" }, held(3))
  for record in ["bolt", "bolts2"] {
    evidence.add("old", at(9), Field { record, name: "x" }, held(3))
  }

  past = evidence.reconstruct()
  answers = past.record_at("bolts", at(9))
  expect answers.map(answer => answer.0) == ["price", "stock"]
  expect answers.map(answer => answer.1.verdict) == [:unknown(:out_of_reach), known(1)]
  expect past.record_at("nuts", at(9)).is_empty()
}

test "a field without evidence is unknown" {
  expect verdict(past_of([]), 5) == :unknown(:out_of_reach) and cited(past_of([]), 5) == ""
}

test "bad evidence is refused, and changes nothing" {
  var evidence = evidence_of([(0, held(1)), (5, :added(1))])
  expect evidence.add("1", at(5), stock, :added(1)) fails :duplicate_id(_, "1")
  huge = Value.number(i128(Int.max_value()) + 1)
  for fact in [Fact.held(huge), :set(huge), :changed(huge, :absent), :changed(:absent, huge)] {
    expect evidence.add("2", at(6), stock, fact) fails :number_too_large(_, "2")
  }

  expect evidence.declare_complete(at(9), at(0)) fails :ends_before_start(_)
  expect verdict(evidence.reconstruct(), 9) == :unknown(:out_of_reach)
  evidence.declare_complete(at(0), at(9))
  expect verdict(evidence.reconstruct(), 9) == known(2)
}
