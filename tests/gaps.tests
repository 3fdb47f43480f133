import fragments { Evidence, Fact, Field, Gap, Refusal, Stretch }
import ../bench/shorthand { at, changed, held, set }
import ./helpers { known, past_of, stock, verdict }

fn between(first: Int, last: Int) -> Stretch { Stretch { from: at(first), to: at(last) } }

fn only_gap(facts: [(Int, Fact)], complete: [(Int, Int)] = []) -> Gap {
  past = past_of(facts, complete)
  expect past.gaps.size == 1
  past.gaps[0]
}

test "entries that connect leave no gap" {
  expect past_of([(1, held(1)), (2, :added(2)), (3, changed(3, 9)), (4, set(0))], []).gaps
    .is_empty()
}

test "a counter's gap has its exact amount" {
  gap = only_gap([
    (0, set(7)),
    (10, held(7)),
    (20, :added(5)),
    (30, :added(-2)),
    (40, changed(4, 9)),
  ])
  expect gap.field == stock and gap.stretch == between(10, 40) and gap.look_in == [gap.stretch]
  expect gap.before == :number(7) and gap.after == :number(4) and gap.missing == :amount(-6)
  expect gap.evidence.map(fragment => fragment.id) == ["1", "2", "3", "4"]
  expect not gap.is_contradiction
}

test "the amount can be more than an Int holds" {
  gap = only_gap([(1, held(Int.min_value())), (2, held(Int.max_value()))])
  expect gap.missing == :amount(i128(Int.max_value()) * 2 + 1)
}

test "other gaps give the values on each side" {
  gap = only_gap([(1, :set(:text("draft"))), (2, :changed(:text("sent"), :absent))])
  expect gap.before == :text("draft") and gap.after == :text("sent")
  expect gap.missing == :not_a_counter
  expect only_gap([(1, :held(:absent)), (2, :added(1))]).missing == :not_a_counter
}

test "declarations narrow down where to look" {
  facts: List<(Int, Fact)> = [(10, held(1)), (50, held(3))]
  gap = only_gap(facts, [(0, 20), (30, 40)])
  expect gap.look_in == [between(20, 30), between(40, 50)] and not gap.is_contradiction

  contradiction = only_gap(facts, [(0, 30), (30, 50)])
  expect contradiction.look_in == [between(10, 50)] and contradiction.is_contradiction
}

test "each gap of a field is reported by itself" {
  past = past_of([(10, held(1)), (20, changed(2, 3)), (30, held(5)), (40, held(9))], [(20, 30)])
  expect past.gaps.map(gap => gap.missing) == [:amount(1), :amount(2), :amount(4)]
  expect past.gaps.map(gap => gap.is_contradiction) == [false, true, false]
}

test "matching values settle the amount beside a tie" {
  gap = only_gap([(1, held(100)), (2, changed(125, 130)), (2, changed(120, 125))])
  expect gap.missing == :amount(20) and gap.stretch == between(1, 2)
}

test "the known values on each side of a hole give its amount, whatever tie they come from" {
  (facts, before, after) = each(
    ([(1, held(100)), (8, changed(120, 100)), (8, changed(100, 90))], 100, 120),
    ([(1, held(100)), (8, changed(120, 125)), (8, set(0))], 100, 120),
    ([(2, Fact.changed(:absent, :number(100))), (2, Fact.added(10)), (9, held(130))], 110, 130),
  )
  gap = only_gap(facts, [(1, 4), (6, 9)])
  expect gap.missing == :amount(20)
    and gap.before == :number(before)
    and gap.after == :number(after)
  expect gap.look_in == [between(4, 6)] and not gap.is_contradiction and gap.evidence.size == 3
}

test "a gap over two holes adds up what the known values show to be missing from each" {
  facts = [(1, held(100)), (5, changed(120, 125)), (5, set(0)), (9, held(125))]
  gap = only_gap(facts, [(1, 2), (4, 6), (8, 9)])
  expect gap.missing == :amount(20 + 125) and gap.look_in == [between(2, 4), between(6, 8)]
}

test "a tie in one gap's stretch still gives the next gap its known side" {
  ties = [(5, changed(120, 125)), (5, set(0)), (6, changed(0, 1)), (6, changed(1, 0))]
  past = past_of(ties.list() + [(1, held(100)), (9, held(7))], [(1, 2), (4, each(6, 9))])
  expect past.gaps.map(gap => gap.missing) == [:amount(20), :amount(7)]
}

test "a hole's amount is given even if the value where its gap's stretch starts is open" {
  // The first tie ends at 1 or 2, and that's enough to make the second end at 2.
  ties = [(2, set(1)), (2, set(2)), (3, set(0)), (3, changed(0, 2))]
  gap = only_gap(ties.list() + [(9, held(0))], [(1, 4), (6, 9)])
  expect gap.stretch == between(2, 9) and gap.missing == :amount(-2) and gap.before is none
}

test "a gap can be inside a tie" {
  facts = [(1, held(100)), (2, changed(100, 110)), (2, changed(115, 120)), (3, held(120))]
  gap = only_gap(facts, [(1, 3)])
  expect gap.missing == :amount(5) and gap.stretch == between(2, 2)

  // Without the declaration, the tie could have gone from 115 to 110.
  undeclared = only_gap(facts)
  expect undeclared.missing == :amount(5) and undeclared.stretch == between(1, 3)
}

test "an amount that depends on the order of a tie isn't guessed" {
  gap = only_gap([(1, set(1)), (1, set(2)), (2, held(10))])
  expect gap.missing == :ambiguous and gap.before is none and gap.after == :number(10)
}

test "an amount that rests on a value beyond a hole is for a stretch that takes the hole in" {
  // The tie goes from 10 to 25, or from 5 to 20. So either 90 or 95 went missing before it.
  facts: List<(Int, Fact)> = [(0, held(100)), (5, changed(10, 20)), (5, :added(5)), (9, held(25))]
  gap = only_gap(facts, [(4, 6)])
  expect gap.missing == :amount(-90) and gap.look_in == [between(0, 4), between(6, 9)]

  narrow = only_gap(facts, [(4, 9)])
  expect narrow.missing == :amount(-90) and narrow.stretch == between(0, 5)
}

test "a value beyond a hole doesn't order a tie to give an amount" {
  // If 7 became 1 in the hole, the tie may have ended at either 1 or 2.
  gap = only_gap([(0, held(7)), (5, changed(1, 2)), (5, set(1)), (9, held(10))], [(5, 9)])
  expect gap.missing == :ambiguous and gap.before is none
}

test "a backup in dispute doesn't order a tie to give an amount" {
  facts = [(0, held(1)), (0, held(5)), (5, changed(1, 2)), (5, changed(2, 1)), (9, held(10))]
  gap = only_gap(facts, [(0, 9)])
  expect gap.missing == :ambiguous and gap.before is none
}

test "later backups in dispute don't order a tie to give an amount" {
  facts = [(1, held(10)), (3, changed(1, 2)), (3, changed(2, 1)), (5, held(1)), (5, held(7))]
  gap = only_gap(facts, [(1, 5)])
  expect gap.stretch == between(1, 3) and gap.missing == :ambiguous
  expect gap.before == :number(10) and gap.after is none
}

test "a gap doesn't take in the next one to get an amount" {
  past = past_of([(1, held(10)), (3, changed(1, 2)), (3, changed(2, 1)), (5, held(20))], [(1, 5)])
  expect past.gaps.map(gap => gap.stretch) == [between(1, 3), between(3, 5)]
  expect past.gaps.map(gap => gap.missing) == [:ambiguous, :ambiguous]
}

test "a counter is still a counter, however many entries its ambiguous gap has" {
  amounts = List.filled_by(each(0..6), index => (2 + index, Fact.added(1)))
  expect only_gap([(1, set(1)), (1, set(2)), (9, held(50))].list() + amounts).missing == :ambiguous
}

test "a tie that may hide the missing change isn't trusted" {
  // Either 2 became 1 before the tie, or the tie went from 2 to 3, unrecorded to 1, and back to 2.
  past = past_of([(1, held(2)), (2, changed(1, 2)), (2, changed(2, 3))])
  expect past.gaps.map(gap => gap.missing) == [:ambiguous]
  expect verdict(past, 3) == :unknown(:out_of_reach)
}

test "backups that disagree are a dispute, and not a gap" {
  past = past_of([(1, held(1)), (1, held(1)), (2, held(1)), (2, held(2))], [])
  expect past.gaps.is_empty() and past.disputes.size == 1
  expect past.disputes[0].field == stock and past.disputes[0].at == at(2)
  expect past.disputes[0].evidence.map(fragment => fragment.id) == ["2", "3"]
}

test "entries that fail to connect are a gap, even if each matches a backup between them" {
  facts = [(0, changed(0, 1)), (5, held(1)), (5, held(7)), (9, changed(7, 8))]
  gap = only_gap(facts)
  expect gap.missing == :amount(6) and gap.stretch == between(0, 9) and not gap.is_contradiction
  expect only_gap(facts, [(0, 9)]).is_contradiction
}

test "a dispute and a gap in text can be printed" {
  past = past_of([(1, held(1)), (1, held(2)), (2, :set(:text("draft"))), (3, :held(:absent))], [])
  expect "{past.disputes[0]}" == "bolts.stock at {at(1)}: 0 held 1, but 1 held 2"
  expect "{past.gaps[0]}"
    == "bolts.stock is missing a change between \"draft\" and absent, from {at(2)} to {at(3)}"
}

test "a text's line breaks and quotes are escaped" {
  gap = only_gap([(2, :set(:text("1 High St\n\"Elms\""))), (3, :held(:absent))])
  expect "{gap}".contains(`between "1 High St\n\"Elms\"" and absent`)
}

test "each finding prints as one line, whatever is in its ids, names and values" {
  odd = each("a\nb", "a\rb", "a\u{1b}[2K")
  field = Field { record: odd, name: odd }
  facts: List<Fact> = [set(1), set(2), :held(:text(odd)), :held(:absent)]
  var evidence = Evidence()
  for index, fact in facts { evidence.add("{odd}{index}", at(1), field, fact) }
  past = evidence.reconstruct()
  lines = [
    "{past.gaps[0]}",
    "{past.ties[0]}",
    "{past.disputes[0]}",
    "{past.disputes[0].evidence[0]}",
    "{past.value_at(field, at(1)).verdict}",
    "{Refusal.duplicate_id(field, odd)}",
    "{Refusal.number_too_large(field, odd)}",
  ]
  for line in lines { expect line.bytes.all(byte => byte >= ' ') }
}
