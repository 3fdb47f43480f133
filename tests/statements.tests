// A field's entries, each with the value that it left.

import fragments { Conflict, Evidence, Fact, Line, Verdict }
import ../bench/shorthand { at, changed, held, set }
import ./accounts {
  account, balance, known_as, late_and_held, listed, row, set_to, status, undeclared, went,
}
import ./helpers { if_consistent, known, past_of, stock, verdict, whole }

const out_of_reach: Verdict = :unknown(:out_of_reach)

fn contradicted(forward: [Int], backward: [Int]) -> Verdict {
  :contradicted(Conflict {
    forward: forward.map(each => fragments.Value.number(each)),
    backward: backward.map(each => fragments.Value.number(each)),
  })
}

fn values(lines: [Line]) -> List<(Text, Verdict)> {
  lines.map(line => (copy line.entry.id, copy line.answer.verdict))
}

fn cited(line: Line) -> Text { line.answer.evidence.map(each => each.id).join(" ") }

fn with_hole() -> Evidence {
  var evidence = Evidence()
  evidence.add("first", at(1), stock, held(100))
  evidence.add("last", at(9), stock, held(145))
  evidence.add("p", at(3), stock, :added(20))
  evidence.add("q", at(8), stock, :added(-5))
  evidence.declare_complete(at(1), at(4))
  evidence.declare_complete(at(6), at(9))
  evidence
}

test "each entry has a line with the value that it left, and backups and gaps have none" {
  past = with_hole().reconstruct()
  lines = past.statement(stock, at(1), at(9))
  expect values(lines) == [("p", known(120)), ("q", known(145))]
  expect cited(lines[0]) == "first p"
}

test "a stretch includes both its ends, may be empty, and can't end before it starts" {
  past = with_hole().reconstruct()
  lines = whole(past)
  expect past.statement(stock, at(3), at(3)) == lines[..1]
  expect past.statement(stock, at(8), at(9)) == lines[1..]
  expect past.statement(stock, at(4), at(7)).is_empty() and whole(past, balance).is_empty()
  expect past.statement(each(stock, balance), at(9), at(1)) fails :ends_before_start(_)
}

test "an entry in a hole is out of reach" {
  var evidence = with_hole()
  evidence.add("m", at(5), stock, :added(7))
  expect values(whole(evidence.reconstruct()))
    == [("p", known(120)), ("m", out_of_reach), ("q", known(145))]
}

test "lines follow a lent order, and cite it" {
  past = account(late_and_held()).reconstruct()
  expect values(whole(past, balance)) == [("b", known(110)), ("a", known(120))]
  expect values(whole(past, status)) == [("b", known_as("held")), ("a", known_as("late"))]
  for line in whole(past, status) {
    expect listed(past, line.answer.ordered_by) == ["balance: a b"] and line.place == :settled
  }
}

test "running values are worked backward from a later backup" {
  var evidence = Evidence()
  evidence.add("today", at(5), balance, held(57))
  evidence.add_row("z", at(3), "account", [("balance", :added(5))], 1)
  evidence.add_row("y", at(3), "account", [("balance", :added(-20))], 2)
  evidence.add_row("x", at(3), "account", [("balance", :added(7))], 9)
  evidence.declare_complete(at(1), at(5))
  expect values(whole(evidence.reconstruct(), balance))
    == [("z", known(70)), ("y", known(50)), ("x", known(57))]
}

test "a contradicted moment's line is contradicted" {
  past = past_of([(1, held(100)), (5, held(130)), (3, :added(20)), (6, :added(1))], [(1, 6)])
  expect values(whole(past)) == [("2", contradicted([120], [130])), ("3", known(131))]
}

test "a hundred thousand numbered rows have their lines with no search" {
  set_time_limit(120s)
  rows = List.filled_by(
    100_000,
    index => row("{index + 1}", [("balance", :added(index + 1))], index + 1),
  )
  past = account(rows.reversed()).reconstruct(0)
  lines = whole(past, balance)
  expect lines.size == 100_000 and lines[99_999].answer.verdict == known(5_000_050_100)
  for number in 1..=100_000 {
    line = lines[number - 1]
    expect line.entry.id == "{number}"
      and line.answer.verdict == known(100 + number * (number + 1) / 2)
  }
}

test "each line of a contradicted tie has what both directions come to after its entry" {
  var evidence =
    account([row("b", [("balance", :added(5))], 1), row("a", [("balance", :added(7))], 2)])
  evidence.add("today", at(each(3, 5)), balance, held(130))
  past = evidence.reconstruct()
  lines = whole(past, balance)
  expect values(lines) == [("b", contradicted([105], [123])), ("a", contradicted([112], [130]))]
  expect lines.all(line => line.place == :none_fits and cited(line) == "backup a b today")
}

test "a dispute contradicts a tie's lines up to its first stated value" {
  var evidence =
    account([row("a", [("balance", :added(5))], 1), row("b", [("balance", set(9))], 2)])
  evidence.add("rival", at(1), balance, held(101))
  expect values(whole(evidence.reconstruct(), balance))
    == [("a", contradicted([105, 106], [])), ("b", known(9))]
}

test "a backup only gives its value to an entry of its moment if that's complete, or the entry agrees" {
  expect values(whole(past_of([(3, :added(5)), (3, held(12))]))) == [("0", known(12))]
  expect values(whole(past_of([(3, set(12)), (3, held(12))], []))) == [("0", known(12))]

  past = past_of([(3, each(set(9), Fact.added(5))), (3, held(12))], [])
  expect verdict(past, 3) == known(12) and values(whole(past)) == [("0", out_of_reach)]
}

test "numbers order lines that aren't declared complete, and make no value known" {
  past = undeclared(late_and_held(2, 1)).reconstruct()
  expect values(whole(past, status)) == [("b", out_of_reach), ("a", out_of_reach)]
  expect whole(past, status).all(line => line.place == :settled_if_complete)
}

test "amounts' lines cite the order that they're lent, though their sum doesn't" {
  past = account([
    row("a", [("balance", :added(1)), ("status", went("held", "late"))]),
    row("b", [("balance", :added(2)), ("status", went("open", "held"))]),
  ]).reconstruct()
  lines = whole(past, balance)
  expect values(lines) == [("b", known(102)), ("a", known(103))]
  expect listed(past, lines[0].answer.ordered_by) == ["status: a b"]
  expect lines[1].answer == past.value_at(balance, at(3))
  expect listed(past, lines[1].placed_by) == ["balance: a b", "status: a b"]
}

test "a running value isn't known beside an undecided tie, and cites it" {
  past = account([
    row("a", [("balance", :added(5))], 1),
    row("b", [("balance", :added(7))], 2),
    row("c", [("balance", :added(1))], day: 4),
    row("d", [("balance", set(0))], day: 4),
  ]).reconstruct(0)
  lines = whole(past, balance).sorted_by(line => copy line.entry.id)
  expect lines.map(line => line.answer.verdict)
    == [if_consistent(105), if_consistent(112), :unknown(:search_limit_reached), if_consistent(0)]
  expect lines.map(line => line.place)
    == [:settled, :settled, :search_limit_reached, :search_limit_reached]
  expect cited(lines[0]) == "backup a b c d"
}

test "a line prints as one line of text, which says if its place is open" {
  past = account([
    row("a\nb", [("status", set_to("one\ntwo"))], 7, day: 2),
    row("c", [("status", set_to("held"))]),
    row("d", [("status", set_to("late"))]),
  ]).reconstruct()
  expect whole(past, status).map(line => "{line}").sorted()[..2] == [
    "a\u{FFFD}b: "
      + `was set to "one\ntwo" at 1970-01-01T00:00:02.000Z, number 7; then known to be "one\ntwo"`,
    `c: was set to "held" at 1970-01-01T00:00:03.000Z; then known to be "held"`
      + " (its tie fits in more than one order)",
  ]
}

fn one_of(numbers: [Int]) -> Verdict {
  :unknown(:depends_on_order(numbers.map(each => fragments.Value.number(each))))
}

test "no entry of an ambiguous tie is taken to be its last" {
  past = past_of([(1, held(100)), (3, :added(7)), (3, :added(5))])
  expect values(whole(past)) == [("1", one_of([107, 112])), ("2", one_of([105, 112]))]
  expect whole(past).all(line => line.place == :ambiguous) and verdict(past, 3) == known(112)
}

test "an entry that has to come last has the moment's answer, though the rest are unordered" {
  past = past_of([(1, held(100)), (3, changed(112, 0)), (3, :added(5)), (3, :added(7))])
  lines = whole(past)
  expect lines.map(line => line.place) == [:ambiguous, :ambiguous, :settled]
  expect lines[2].entry.id == "1" and lines[2].answer == past.value_at(stock, at(3))
}

test "amounts with too many sums to list say so, unless no value reaches them" {
  amounts = List.filled_by(12, index => (3, Fact.added(1 << index)))
  facts = amounts + [(1, held(100))]
  expect whole(past_of(facts)).all(line => line.answer.verdict == :unknown(:search_limit_reached))
  expect whole(past_of(amounts)).all(line => line.answer.verdict == out_of_reach)
  for line in whole(past_of(facts, search_limit: 10_000_000)) {
    expect line.answer.verdict is :unknown(:depends_on_order(sums)) and sums.size == 2048
  }
}

test "an ambiguous tie keeps all its lines beside a contradiction" {
  lines = whole(past_of([(3, set(1)), (3, set(2)), (5, held(9))]))
  expect lines.map(line => line.answer.verdict) == List.filled(2, contradicted([1, 2], [9]))
  expect lines.all(line => line.place == :ambiguous)
}

test "the ids don't choose how unordered entries are listed" {
  facts = [set(1), set(2), each(set(3), Fact.added(3))].map(fact => (3, fact))
  limit = each(0, fragments.default_search_limit)
  expect whole(past_of(facts, search_limit: limit)).map(line => line.entry.fact)
    == whole(past_of(facts.reversed(), search_limit: limit)).map(line => line.entry.fact)
}

test "amounts' lines aren't known while an undecided tie may oppose the order that they're lent" {
  evidence = account([
    row("a", [("balance", :added(1)), ("status", went("held", "late")), ("fee", changed(0, 10))]),
    row("b", [("balance", :added(2)), ("status", went("open", "held")), ("fee", :added(5))]),
    row("c", [("fee", set(0))], day: 2),
  ])
  expect values(whole(evidence.reconstruct(), balance))
    == [("b", one_of([102, 103])), ("a", one_of([101, 103]))]

  past = evidence.reconstruct(0)
  lines = whole(past, balance)
  expect values(lines) == [("b", if_consistent(102)), ("a", if_consistent(103))]
  expect lines.all(line => listed(past, line.answer.ordered_by) == ["fee: a b", "status: a b"])
  expect past.value_at(balance, at(3)).verdict == known(103)
}

test "a value that an entry states cites only its tie, and its place cites the rest" {
  past = past_of([(1, held(1)), (3, changed(2, 1)), (3, changed(1, 2))])
  first = whole(past)[0]
  expect first.answer.verdict == known(2) and cited(first) == "1 2"
  expect listed(past, first.placed_by) == ["stock: 0 1 2"]
}
