// A limit that's high enough to search every tie leaves nothing undecided.

import fragments { Past, Stretch, Verdict }
import ../bench/shorthand { at, changed, set }
import ./accounts { Row, on_day, orders_of, row, without_backups, x, y, z }
import ./helpers { known }
import ./records { damaged_records, discordant_records, ticks }
import ./worlds { moment }

fn expect_y_against_z_on_day_1(past: Past) {
  day_1 = Stretch { from: at(1), to: at(1) }
  expect past.gaps.map(gap => (gap.field, gap.stretch, gap.is_contradiction))
    == [(y, day_1, true), (z, day_1, true)]
  for field in [y, z] {
    expect orders_of(past, field)[0] == :none_fits and on_day(past, field, 1) is :contradicted(_)
  }
}

// Day 2's rows go e, f. Then y needs b, c, d on day 1, and z needs c, a, b.
fn opposed_by_next_day() -> List<Row> {
  [
    row("a", [("x", :added(2)), ("z", changed(8, 9))], day: 1),
    row("b", [("x", set(3)), ("y", :added(2)), ("z", changed(9, 7))], day: 1),
    row("c", [("y", set(0)), ("z", changed(7, 8))], day: 1),
    row("d", [("x", :added(2)), ("y", changed(0, 1))], day: 1),
    row("e", [("y", :added(1)), ("z", changed(7, 9))], day: 2),
    row("f", [("x", changed(5, 1)), ("y", changed(2, 2)), ("z", changed(9, 8))], day: 2),
  ]
}

test "opposite orders are reported, though one rests on the order that the next day was lent" {
  past = without_backups(opposed_by_next_day())
    .reconstruct(each(fragments.default_search_limit, 10_000_000_000))
  expect_y_against_z_on_day_1(past)
  expect orders_of(past, each(y, z)) == [:none_fits, :settled(["e", "f"])]
  expect orders_of(past, x) == [:ambiguous] and on_day(past, x, 1) == known(5)
  expect [x, y, z].map(field => on_day(past, field, 2)) == [known(1), known(2), known(8)]
}

test "opposite orders are reported, and a third field's order stands" {
  past = without_backups([
    row("a", [("y", :added(1)), ("z", :added(-1))], day: 1),
    row("b", [("x", changed(3, 3)), ("y", changed(2, 0)), ("z", changed(2, 0))], day: 1),
    row("c", [("x", changed(3, 0)), ("y", :added(2))], day: 1),
    row("d", [("x", changed(0, 0)), ("y", :added(2))], day: 2),
    row("e", [("x", :added(-1)), ("y", changed(4, 3)), ("z", changed(-1, 2))], day: 3),
    row("f", [("y", :added(2)), ("z", set(0))], day: 3),
  ]).reconstruct(each(fragments.default_search_limit, 10_000_000_000))
  expect_y_against_z_on_day_1(past)
  expect orders_of(past, each(y, z)) == [:none_fits, :settled(["e", "f"])]
  expect orders_of(past, x) == [:settled(["b", "c"])] and on_day(past, x, 1) == known(0)
  expect [2, 3].map(day => on_day(past, y, day)) == [known(4), known(5)]
  expect [2, 3].map(day => on_day(past, z, day)) == [known(-1), known(0)]
}

test "a tie that's really past the limit still leaves such a conflict undecided" {
  var rows = opposed_by_next_day()
  for index, amount in [3, -3, 4, -4] {
    rows.push(
      row(
        "g{index}",
        [("y", :added(amount)), ("z", changed(10 * index + 8, 10 * index + 18))],
        day: 2,
      )
    )
  }

  past = without_backups(rows).reconstruct(300)
  expect past.gaps.is_empty() and orders_of(past, y)[0] == :search_limit_reached
  expect on_day(past, z, 1) == :unknown(:if_consistent(:number(7)))
  expect_y_against_z_on_day_1(without_backups(rows).reconstruct())
}

fn blames_limit(verdict: Verdict) -> Bool {
  verdict is :unknown(:if_consistent(_) | :search_limit_reached)
}

// No tie in these records has more than four entries.
test "no tie, line or answer blames a limit that's high enough to search every tie" {
  set_time_limit(120s)
  for record in each(discordant_records(1, 10_000), damaged_records(11, 2000)) {
    past = record.past()
    expect past.ties.all(tie => tie.order != :search_limit_reached)
    for field in record.fields {
      for tick in -1..ticks {
        expect not blames_limit(past.value_at(field, moment(tick)).verdict)
      }

      for line in past.statement(field, moment(0), moment(ticks)) {
        expect line.place != :search_limit_reached and not blames_limit(line.answer.verdict)
      }
    }
  }
}
