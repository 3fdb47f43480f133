// The rules for rows, tried on random records.

import fragments { Order, Past }
import random
import ./helpers { includes }
import ./records { Record, agree, damaged_records, ticks, true_records }
import ./worlds { moment }

test "true rows give real values and orders, no false gap, and no contradiction" {
  set_time_limit(120s)
  limit = each(0, 20, fragments.default_search_limit)
  for record in true_records(1, 2000) {
    past = record.past(limit)
    for index, field in record.fields {
      for point, real in record.values[index] {
        match past.value_at(field, moment(point - 1)).verdict {
          :known(value) | :unknown(:if_consistent(value)) => expect value == real
          :unknown(:depends_on_order(values)) => expect values.has(real)
          other => expect other is :unknown(_)
        }
      }
    }

    for tie in past.ties {
      :settled(ids) = tie.order else continue
      real =
        record.worlds[record.index_of(tie.field)].fragments.filter(each => tie.entries.has(each))
      expect ids == real.map(entry => entry.id)
    }

    for gap in past.gaps {
      lost = record.lost[record.index_of(gap.field)].filter(each => includes(gap.stretch, each.at))
      expect not gap.is_contradiction
      expect lost.any(entry => gap.look_in.any(place => includes(place, entry.at)))
    }
  }
}

test "values and orders are exactly those that the slow model of lending leaves" {
  set_time_limit(120s)
  var borrowed = 0
  for record in true_records(each(2, 3), 600) {
    past = record.past()
    for index, world in record.after_lending() {
      possible = world.possible()
      for point, values in possible {
        match past.value_at(record.fields[index], moment(point - 1)).verdict {
          :known(value) => expect values.keys() == [value]
          :unknown(:depends_on_order(listed)) => expect Set.of(listed) == values and values.size > 1
          other => expect other == :unknown(:out_of_reach) and values.size > 20
        }
      }

      for tie in past.ties.filter(each => each.field == record.fields[index]) {
        tick = tie.at.micros()
        expect tie.order == match world.orders(tick, possible) {
          [] => Order.none_fits
          [ids] => if world.is_complete[tick] { :settled(ids) } else { :settled_if_complete(ids) }
          else => :ambiguous
        }

        if not tie.ordered_by.is_empty() { borrowed += 1 }
      }
    }
  }

  expect borrowed > 300
}

test "there's a contradiction exactly where the slow model of lending finds one" {
  set_time_limit(120s)
  for record in damaged_records(4, 800) {
    past = record.past()
    is_reported = past.gaps.any(gap => gap.is_contradiction) or not past.disputes.is_empty()
    expect is_reported == record.after_lending().any(world => not world.is_consistent())
  }
}

test "settled orders agree with each other and the numbers, and a tie that none fits has a gap" {
  set_time_limit(120s)
  limit = each(0, 20, fragments.default_search_limit)
  for record in damaged_records(5, 2000) {
    past = record.past(limit)
    var remaining = List.filled_by(ticks, tick => record.row_orders(tick))
    for tie in past.ties {
      if tie.order is :settled(ids) {
        remaining[tie.at.micros()].retain(order => agree(order, ids))
      }

      if tie.order != :none_fits { continue }
      expect past.gaps.any(gap => gap.field == tie.field and includes(gap.stretch, tie.at))
      if record.worlds[record.index_of(tie.field)].is_complete[tie.at.micros()] {
        expect past.value_at(tie.field, tie.at).verdict is :contradicted(_)
      }
    }

    expect remaining.all(orders => not orders.is_empty())
    for index in 1..past.gaps.size {
      (earlier, later) = (past.gaps[index - 1], past.gaps[index])
      expect earlier.field != later.field or earlier.stretch.to <= later.stretch.from
    }
  }
}

test "a known value or a contradiction can be worked out again from what it cites" {
  set_time_limit(120s)
  for record in each(true_records(6, 1000), damaged_records(6, 1000)) {
    _ = record.rework_answers(record.past(), answer => answer.verdict is not :unknown(_))
  }
}

// Sorts the other way, and changes back if it's done twice.
fn mirrored(text: Str) -> Text {
  text.char_list()
    .map(char => if char.to_digit(10) is some(digit) { "{9 - digit}" } else { "{char}" })
    .join("")
}

// All that's said of a field, in a form that doesn't depend on how names sort.
fn findings(past: Past, name: Str, rename: fn(Str) -> Text) -> List<Text> {
  field = fragments.Field { record: "r", name: rename(name) }
  var lines = List<Text>()
  for tick in -1..ticks {
    answer = past.value_at(field, moment(tick))
    cited = answer.ordered_by.map(each => (rename(each.field.name), past.fragments_in(each).size))
    lines.push("{answer.verdict} {answer.evidence.size} {cited.sorted()}")
  }

  for tie in past.ties.filter(each => each.field == field) {
    lines.push(match tie.order {
      :settled(ids) => "settled " + rename(ids.join(","))
      :settled_if_complete(ids) => rename(ids.join(","))
      other => "{other}"
    })
  }

  for gap in past.gaps.filter(each => each.field == field) {
    lines.push("{gap.stretch} {gap.missing}")
  }

  lines
}

test "no answer depends on how ids or names sort, or on the order of rows and their entries" {
  set_time_limit(120s)
  var rng = random.new(7)
  limit = each(0, 20, 60, fragments.default_search_limit)
  for record in damaged_records(7, 1000) {
    var other = Record {
      ..record,
      fields: record.fields.reversed(),
      worlds: record.worlds.reversed(),
    }

    for edit field in other.fields { field.name = mirrored(field.name) }
    for edit world in other.worlds {
      rng.shuffle(edit world.fragments)
      for edit fragment in world.fragments { fragment.id = mirrored(fragment.id) }
    }

    (past, renamed) = (record.past(limit), other.past(limit))
    for field in record.fields {
      expect findings(past, field.name, text => copy text)
        == findings(renamed, field.name, mirrored)
    }
  }
}

test "no value that's known at a low limit is overturned by a full search" {
  set_time_limit(120s)
  for record in damaged_records(8, 2000) {
    exact = record.past()
    for limit in [0, 8, 20, 60] {
      past = record.past(limit)
      for field in record.fields {
        for tick in -1..ticks {
          verdict = past.value_at(field, moment(tick)).verdict
          if verdict is :known(_) {
            expect exact.value_at(field, moment(tick)).verdict == verdict
          }
        }
      }
    }
  }
}

test "a low limit makes up no gap or contradiction in any field" {
  set_time_limit(120s)
  for record in damaged_records(each(9, 10), 2000) {
    exact = record.past()
    for limit in [0, 8, 20, 60] {
      for gap in record.past(limit).gaps {
        expect exact.gaps.any(real => {
          real.field == gap.field
            and real.stretch.from <= gap.stretch.to
            and gap.stretch.from <= real.stretch.to
            and (real.is_contradiction or not gap.is_contradiction)
        })
      }
    }
  }
}
