// Several fields at once, under declarations of every scope and length.

import fragments { Evidence, Field, Scope }
import random { Rng }
import ../bench/shorthand { at, held }
import ./helpers { known, stock, verdict }
import ./worlds { Shape, World, damaged_world, moment }

// Each word is both a record and a name, so that mixing them up shows.
const fields: List<Field> = [
  Field { record: "a", name: "a" },
  Field { record: "a", name: "b" },
  Field { record: "b", name: "a" },
  Field { record: "b", name: "b" },
]

data Declaration { scope: Scope, first: Int, last: Int }

fn any_declaration(edit rng: Rng) -> Declaration {
  field = fields[rng.below(fields.size)]
  scope: Scope = match rng.below(4) {
    0 => :everything
    1 => :record(field.record)
    2 => :fields_named(field.name)
    else => :field(field)
  }

  first = rng.below(Shape.long.ticks)
  Declaration { scope, first, last: min(first + rng.below(8), Shape.long.ticks - 1) }
}

fn Declaration.covers(self, field: Field, tick: Int) -> Bool {
  is_in_scope = match @scope {
    :everything => true
    :record(record) => record == field.record
    :fields_named(name) => name == field.name
    :field(only) => only == field
  }

  is_in_scope and @first <= tick <= @last
}

test "a field among others gets the answers that it would get alone" {
  var rng = random.new(1)
  for _ in 0..500 {
    declarations = List.filled_by(rng.below(16), _ => any_declaration(edit rng))
    histories = fields.map(field => World {
      ..damaged_world(:long, edit rng),
      is_complete: List.filled_by(Shape.long.ticks, tick => {
        declarations.any(each => each.covers(field, tick))
      }),
    })

    var rows = List<(Field, fragments.Fragment)>(), evidence = Evidence()
    for index, world in histories { rows += world.fragments.map(each => (fields[index], each)) }
    rng.shuffle(edit rows)
    for (field, fragment) in rows { evidence.add(fragment.id, fragment.at, field, fragment.fact) }
    for each in declarations {
      evidence.declare_complete(moment(each.first), moment(each.last), each.scope)
    }

    past = evidence.reconstruct()
    alone = List.filled_by(fields.size, index => histories[index].past(field: fields[index]))
    expect past.fields == fields
    expect past.gaps == alone.flat_map(each => each.gaps)
    expect past.ties == alone.flat_map(each => each.ties)
    expect past.disputes == alone.flat_map(each => each.disputes)
    for index, field in fields {
      for tick in -1..=Shape.long.ticks {
        answer = alone[index].value_at(field, moment(tick))
        expect past.value_at(field, moment(tick)) == answer
        expect past.record_at(field.record, moment(tick))[index % 2] == (copy field.name, answer)
      }
    }
  }
}

test "declarations of all four scopes join into one stretch" {
  var evidence = Evidence()
  evidence.add("backup", at(0), stock, held(1))
  evidence.declare_complete(at(0), at(10), :field(stock))
  evidence.declare_complete(at(10), at(20))
  evidence.declare_complete(at(20), at(30), :fields_named("stock"))
  evidence.declare_complete(at(30), at(40), :record("bolts"))
  past = evidence.reconstruct()
  expect verdict(past, 40) == known(1) and verdict(past, 41) == :unknown(:out_of_reach)
}
