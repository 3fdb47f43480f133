// The rules for statements, tried on random records.

import fragments { Line, Past, Place }
import random
import ../core/by_hand
import ./helpers { stock, whole }
import ./records { Record, damaged_records, ticks, true_records }
import ./worlds { disputed_worlds, moment }

fn line_of(id: Str, lines: [Line]) -> read Line {
  from lines

  lines.first_where(line => line.entry.id == id) else panic("each entry has a line")
}

// Damaged records, and lone fields that have many disputes.
fn awkward_records(seed: u64, count: Size) -> List<Record> {
  damaged_records(seed, count) + disputed_worlds(seed)[..count].map(world => {
    Record { fields: [stock], worlds: [world], values: [], lost: [] }
  })
}

test "each entry has one line, in order of time and number, and the same in every stretch" {
  set_time_limit(120s)
  var rng = random.new(1)
  limit = each(0, fragments.default_search_limit)
  for record in awkward_records(1, 500) {
    past = record.past(limit)
    for index, field in record.fields {
      lines = whole(past, field)
      entries = record.worlds[index].fragments.filter(each => each.fact is not :held(_))
      expect lines.size == entries.size and Set.of(lines.map(line => line.entry)) == Set.of(entries)
      expect lines.map(line => line.entry.at).is_sorted()
      for tie in lines.chunks_by(line => line.entry.at) {
        expect tie.filter_map(line => line.entry.sequence()).is_sorted()
      }

      first = moment(rng.below(ticks))
      last = first + 1us * rng.below(ticks)
      expect past.statement(field, first, last)
        == lines.filter(line => first <= line.entry.at <= last)
    }
  }
}

test "lines agree with their moment's answer, and their tie's order" {
  set_time_limit(120s)
  limit = each(0, 20, fragments.default_search_limit)
  for record in awkward_records(2, 500) {
    past = record.past(limit)
    for field in record.fields {
      for lines in whole(past, field).chunks_by(line => line.entry.at) {
        last = lines[lines.size - 1]
        answer = past.value_at(field, last.entry.at)
        is_complete = record.worlds[record.index_of(field)].is_complete[last.entry.at.micros()]
        if answer.verdict is :contradicted(_) {
          expect last.answer == answer
            and lines.all(line => line.answer.verdict is :contradicted(_))
        } else if answer.verdict == :unknown(:out_of_reach)
            or (is_complete and last.place == :settled) {
          // Amounts whose lent order is in doubt cite that doubt as well.
          expect last.answer == answer
            or (limit < 100
              and lines.all(line => line.entry.fact is :added(_))
              and answer.verdict is :known(value)
              and last.answer.verdict == :unknown(:if_consistent(value)))
        }
      }
    }

    for tie in past.ties {
      lines = past.statement(tie.field, tie.at, tie.at)
      places = Set.of(lines.map(line => line.place)).keys()
      listed = lines.map(line => line.entry.id)
      match tie.order {
        :settled(ids) => expect listed == ids and places == [:settled]
        :settled_if_complete(ids) => expect listed == ids and places == [:settled_if_complete]
        :none_fits => expect places == [:none_fits]
        :ambiguous => expect places.has(:ambiguous)
        :search_limit_reached => expect places.has(:search_limit_reached)
      }
    }
  }
}

test "true evidence gives each line the real value after its entry, and its real place" {
  set_time_limit(120s)
  limit = each(0, 20, fragments.default_search_limit)
  for record in true_records(3, 1000) {
    past = record.past(limit)
    for index, world in record.worlds {
      for tick in 0..ticks {
        lines = past.statement(record.fields[index], moment(tick), moment(tick))
        var real = some(copy record.values[index][tick])
        for turn, entry in world.fragments.filter(
          each => each.at == moment(tick) and each.fact is not :held(_)
        ) {
          // Where changes may be lost, only the entry itself can tell what it left.
          real = if world.is_complete[tick] and real is some(before) {
            by_hand.apply(entry.fact, before)
          } else {
            entry.fact.new_value()
          }

          expect lines[turn].place != :settled or lines[turn].entry == entry
          match line_of(entry.id, lines).answer.verdict {
            :known(value) | :unknown(:if_consistent(value)) => expect real == value
            :unknown(:depends_on_order(values)) => expect values.any(value => real == value)
            other => expect other is :unknown(_)
          }
        }
      }
    }
  }
}

test "lines have exactly the values and places that the slow model leaves" {
  set_time_limit(120s)
  var open = 0
  for record in true_records(4, 600) {
    past = record.past()
    for index, world in record.after_lending() {
      possible = world.possible()
      for tick in 0..ticks {
        if not world.is_complete[tick] { continue }
        lines = past.statement(record.fields[index], moment(tick), moment(tick))
        (orders, left) = (world.orders(tick, possible), world.left_by(tick, possible))
        expect orders.has(lines.map(line => line.entry.id))
        for turn, line in lines {
          is_fixed = orders.all(order => order[turn] == line.entry.id)
          expect line.place == if is_fixed { Place.settled } else { :ambiguous }
          open += Int(not is_fixed)
          values = left[line.entry.id]
          match line.answer.verdict {
            :known(value) => expect values.keys() == [value]
            :unknown(:depends_on_order(listed)) =>
              expect Set.of(listed) == values and values.size > 1
            other => expect other == :unknown(:out_of_reach) and values.size > 20
          }
        }
      }
    }
  }

  expect open > 1000
}

// The same declarations, with nothing but a line's entry and what the line cites.
fn cited_by(line: Line, record: Record, past: Past, field: Int, is_last: Bool) -> Record {
  var answer = copy line.answer
  if is_last { answer.ordered_by += line.placed_by }
  var cited = record.cited_by(past, field, answer)
  cited.worlds[field].fragments.push(line.entry)
  for edit world in cited.worlds { world.fragments = Set.of(world.fragments).keys() }
  cited
}

test "a line's known value or contradiction can be worked out again from what it cites" {
  set_time_limit(120s)
  for record in each(true_records(5, 500), awkward_records(5, 500)) {
    past = record.past()
    for index, field in record.fields {
      lines = whole(past, field)
      for turn, line in lines {
        if line.answer.verdict is :unknown(_) { continue }
        is_last = lines.get(turn + 1)?.entry.at != line.entry.at
        again = cited_by(line, record, past, index, is_last).past()
        if line.answer.verdict is :known(_) {
          expect line_of(line.entry.id, whole(again, field)).answer.verdict == line.answer.verdict
        } else {
          expect again.gaps.any(gap => gap.is_contradiction) or not again.disputes.is_empty()
        }
      }
    }
  }
}

test "no line's value or place depends on the ids, or on the order in which evidence is added" {
  set_time_limit(120s)
  var rng = random.new(6)
  limit = each(0, 1000, 3000, fragments.default_search_limit)
  for record in awkward_records(6, 500) {
    var other = copy record, new_ids = Map<Text, Text>()
    for edit world in other.worlds {
      rng.shuffle(edit world.fragments)
      for edit each in world.fragments {
        each.id = new_ids.get_or_insert(each.id, "{new_ids.size}")
      }
    }

    (past, renamed) = (record.past(limit), other.past(limit))
    for field in record.fields {
      lines = whole(renamed, field)
      for line in whole(past, field) {
        same = line_of(new_ids[line.entry.id], lines)
        expect same.answer.verdict == line.answer.verdict and same.place == line.place
        expect same.answer.evidence.size == line.answer.evidence.size
      }
    }
  }
}

test "no line that's known at a low limit is overturned by a full search" {
  set_time_limit(120s)
  for record in awkward_records(7, 1000) {
    exact = record.past()
    for limit in [0, 20, 60, 1000] {
      past = record.past(limit)
      for field in record.fields {
        searched = whole(exact, field)
        for line in whole(past, field).filter(each => each.answer.verdict is :known(_)) {
          expect line_of(line.entry.id, searched).answer.verdict == line.answer.verdict
        }
      }
    }
  }
}
