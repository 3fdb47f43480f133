// Reconstructs earlier states from present values, backups and an audit trail with holes in it.
//
// Collect what you have in an `Evidence`, declare the stretches for which the trail is complete,
// and call `reconstruct`. The `Past` that it returns answers questions. core/README.md says how.

pub module

import printf { replace_control_chars }
import ./core/answers
import ./core/coverage { Coverage, Layer, Span }
import ./core/facts
import ./core/gaps
import ./core/grounds
import ./core/history { History }
import ./core/lending
import ./core/party { Borrowed, Trail }
import ./core/ties
import ./core/timeline { Findings, Timeline }

pub type Value = facts.Value
pub type Field = facts.Field
pub type Fact = facts.Fact
pub type Fragment = facts.Fragment
pub type Source = facts.Source
pub type Stretch = facts.Stretch

pub type Answer = answers.Answer
pub type Excerpt = grounds.Excerpt
pub type Verdict = answers.Verdict
pub type Doubt = answers.Doubt
pub type Conflict = answers.Conflict

pub type Line = timeline.Line
pub type Place = timeline.Place

pub type Gap = gaps.Gap
pub type Missing = gaps.Missing
pub type Tie = ties.Tie
pub type Order = ties.Order
pub type Dispute = timeline.Dispute

// The steps that a search of one tie's orders may take. This many last a few milliseconds.
pub const default_search_limit = 1_000_000

// The fields that a declaration is about. `fields_named` means that field of every record.
pub type Scope = everything | record(Text) | fields_named(Text) | field(Field)

// All but `ends_before_start` hold the field or the record, and then the id that was refused.
pub type Refusal =
  | duplicate_id(Field, Text)
  | number_too_large(Field, Text)
  | ends_before_start(Stretch)
  | empty_row(Text, Text)
  | duplicate_row(Text, Text)
  | repeated_field(Field, Text)
  | backup_in_row(Field, Text)

pub Refusal is Shown {
  fn text(self) -> Text {
    match self {
      :duplicate_id(field, id) =>
        "{field} already has evidence with the id {replace_control_chars(id)}"
      :number_too_large(field, id) =>
        "{replace_control_chars(id)} gives {field} a number that doesn't fit in an Int"
      :ends_before_start(stretch) => "the stretch from {stretch} ends before it starts"
      :empty_row(record, id) => replace_control_chars("row {id} of {record} has no entries")
      :duplicate_row(record, id) =>
        replace_control_chars("{record} already has a row with the id {id}")
      :repeated_field(field, id) => "row {replace_control_chars(id)} names {field} twice"
      :backup_in_row(field, id) =>
        "row {replace_control_chars(id)} gives {field} a backup's value, and not a change"
    }
  }
}

// `row_ids` has the ids of each record's rows.
pub type Evidence {
  fragments: Map<Field, Map<Text, Fragment>>,
  row_ids: Map<Text, Set<Text>>,
  declared: Map<Scope, List<Span>>,
}

spec fn Evidence.about(self, field: Field) -> [Fragment] {
  if @fragments.get(field) is some(by_id) {
    by_id.entry_list().map(entry => entry.value)
  } else {
    []
  }
}

spec fn is_in_scope(field: Field, scope: Scope) -> Bool {
  match scope {
    :everything => true
    :record(record) => record == field.record
    :fields_named(name) => name == field.name
    :field(only) => only == field
  }
}

spec fn Evidence.is_declared(self, field: Field, time: Int) -> Bool {
  any scope, spans in @declared { is_in_scope(field, scope) and coverage.includes(spans, time) }
}

// Whether a field could really have had this history: it has the backups' values, and nothing is
// missing from the trail where that's declared complete. This is never said of a field with a row's
// entry in a tie, so the claims that use it leave such a field to the tests.
spec fn Evidence.allows(self, field: Field, real: History) -> Bool {
  real.is_candidate(@about(field)) and every time: Int {
    if @is_declared(field, time) { real.is_recorded(@about(field), time) }
  }
}

pub fn Evidence.new() -> Evidence {
  claim every field: Field {
    result.about(field).is_empty() and every time: Int { not result.is_declared(field, time) }
  }

  Evidence { fragments: Map(), row_ids: Map(), declared: Map() }
}

// Adds an entry of the trail, or a value from a backup or today's records, in any order.
//
// Fields may share an id, as those of one backup do. One field can't have it twice, since an amount
// that was imported twice would be counted twice.
pub fn Evidence.add(edit self, id: Str, at: Moment, field: Field, take fact: Fact) fails Refusal {
  claim fails == (old self).refuses(id, field, old fact)
  claim if succeeds {
    @about(field) == (old self).about(field) + [Fragment { id, at, fact: old fact }]
      and every other: Field { other == field or @about(other) == (old self).about(other) }
  }

  claim identical(@declared, old @declared)
  claim if fails { identical(self, old self) }

  @check(id, field, fact)
  @store(field, Fragment { id, at, fact })
}

// Adds an audit row, which has an entry for each field of the record that it names. A record's rows
// that share a timestamp happened in one order, and a lower sequence number comes first.
pub fn Evidence.add_row(
  edit self,
  id: Str,
  at: Moment,
  record: Str,
  entries: [(Text, Fact)],
  sequence: Int? = none,
) fails Refusal {
  claim fails
    == (entries.is_empty() or (old self).has_row(record, id) or any index, (name, fact) in entries {
      fact is :held(_)
        or (old self).refuses(id, Field { record, name }, fact)
        or any earlier in entries[..index] { earlier.0 == name }
    })

  claim if fails { identical(self, old self) }
  claim identical(@declared, old @declared)
  claim every owner: Text {
    every other: Text {
      @has_row(owner, other)
        == ((old self).has_row(owner, other) or (succeeds and owner == record and other == id))
    }
  }

  // Each field that it names gets its entry, with the row's id and number, and no other changes.
  claim if succeeds {
    every (name, fact) in entries {
      field = Field { record, name }
      @about(field)
        == (old self).about(field) + [Fragment { id, at, fact, source: facts.row_source(sequence) }]
    }
  }

  claim every other: Field {
    @about(other) == (old self).about(other)
      or (other.record == record and any entry in entries { entry.0 == other.name })
  }

  if entries.is_empty() { fail :empty_row(record, id) }
  if @has_row(record, id) { fail :duplicate_row(record, id) }
  var names = Set<Text>()
  for index, (name, fact) in entries {
    invariant every each: Text {
      names.has(each) == any earlier in entries[..index] { earlier.0 == each }
    }

    invariant every done in 0..index {
      entries[done].1 is not :held(_)
        and not @refuses(id, Field { record, name: entries[done].0 }, entries[done].1)
        and every earlier in 0..done { entries[earlier].0 != entries[done].0 }
    }

    field = Field { record, name }
    if names.has(name) { fail :repeated_field(field, id) }
    if fact is :held(_) { fail :backup_in_row(field, id) }
    @check(id, field, fact)
    names.add(name)
  }

  source = facts.row_source(sequence)
  for index, (name, fact) in entries {
    invariant every other: Field {
      identical(@fragments.get(other), (old @fragments).get(other))
        or (other.record == record and any done in 0..index { entries[done].0 == other.name })
    }

    invariant every done in 0..index {
      field = Field { record, name: entries[done].0 }
      @about(field)
        == (old self).about(field) + [Fragment { id, at, fact: entries[done].1, source }]
    }

    @store(Field { record, name }, Fragment { id, at, fact, source })
  }

  @row_ids.get_or_insert(record, Set()).add(id)
}

fn Evidence.has_row(self, record: Str, id: Str) -> Bool {
  @row_ids.get(record) is some(ids) and ids.has(id)
}

spec fn Evidence.refuses(self, id: Str, field: Field, fact: Fact) -> Bool {
  is_too_large(fact.old_value()) or is_too_large(fact.new_value()) or @has_id(field, id)
}

spec fn Evidence.has_id(self, field: Field, id: Str) -> Bool {
  @fragments.get(field) is some(by_id) and by_id.has(id)
}

fn Evidence.check(self, id: Str, field: Field, fact: Fact) fails Refusal {
  claim fails == @refuses(id, field, fact)

  if is_too_large(fact.old_value()) or is_too_large(fact.new_value()) {
    fail :number_too_large(field, id)
  }

  if @fragments.get(field) is some(by_id) and by_id.has(id) { fail :duplicate_id(field, id) }
}

fn Evidence.store(edit self, field: Field, take fragment: Fragment) {
  claim identical(@declared, old @declared)
  claim every other: Field {
    other == field or identical(@fragments.get(other), (old @fragments).get(other))
  }

  claim if not (old self).has_id(field, (old fragment).id) {
    @about(field) == (old self).about(field) + [old fragment]
  }

  @fragments.get_or_insert(field, Map()).put(copy fragment.id, fragment)
}

fn is_too_large(value: Value?) -> Bool { value is some(:number(number)) and Int.of(number) is none }

// Declares that every change stamped from `from` to `to`, including both, is in the trail.
pub fn Evidence.declare_complete(edit self, from: Moment, to: Moment, scope: Scope = :everything)
    fails Refusal {
  claim fails == (to < from)
  claim identical(@fragments, old @fragments)
  claim every field: Field {
    every time: Int {
      @is_declared(field, time)
        == ((old self).is_declared(field, time)
          or (is_in_scope(field, scope) and from.micros() <= time <= to.micros()))
    }
  }

  if to < from { fail :ends_before_start(Stretch { from, to }) }
  @declared.get_or_insert(scope, []).push(Span { first: from.micros(), last: to.micros() })
}

// No gap is false. Every history that has the backups' values has a change missing from its
// stretch. If the declarations are right too, it's no contradiction, and one is missing where it
// says to look.
spec fn Evidence.bears_out_gap(self, gap: Gap) -> Bool {
  given = @about(gap.field)
  every real: History {
    (if real.is_candidate(given) { gaps.is_missing_change(real, given, gap.stretch) })
      and if @allows(gap.field, real) {
        not gap.is_contradiction
          and any place in gap.look_in { gaps.is_missing_change(real, given, place) }
      }
  }
}

// No tie is silently ordered. It's only settled if its timestamp is declared complete, and no
// history that the evidence allows has another order.
spec fn Evidence.bears_out_tie(self, tie: Tie) -> Bool {
  ties.has_all_entries(tie, @about(tie.field))
    and (tie.order is not :settled(_) or @is_declared(tie.field, tie.at.micros()))
    and every real: History {
      if @allows(tie.field, real) { ties.is_true_of(tie, real) }
    }
}

// Works out the past from the evidence so far. You can add more, and call this again.
pub fn Evidence.reconstruct(self, search_limit: Size = default_search_limit) -> Past {
  // In every history that the evidence allows, a known or `if_consistent` value is the real one, a
  // value that depends on an order is among those listed, and nothing is called contradicted.
  claim every field: Field {
    every real: History {
      every at: Moment {
        if result.value_at(field, at) returns answer {
          if @allows(field, real) { answers.admits(answer.verdict, real.at(at.micros())) }
        }
      }
    }
  }

  claim every gap in result.gaps { @bears_out_gap(gap) }
  claim every tie in result.ties { @bears_out_tie(tie) }

  // Two stated values that the amounts between them don't connect are always reported as a gap.
  // - Where either value is stated in a tie, or by several backups, that's only tested.
  claim every field: Field { gaps.are_all_listed(result.gaps, field, @about(field)) }

  // Entries that share a timestamp are always reported as a tie.
  claim every field: Field { ties.are_all_listed(result.ties, field, @about(field)) }

  // A statement has exactly one line for each entry in its stretch, and no others.
  claim every field: Field {
    every stretch: Stretch {
      if result.statement(field, stretch.from, stretch.to) returns lines {
        timeline.lists_entries(lines, @about(field), stretch)
      }
    }
  }

  // The line of an entry that's in no tie is as true to every history as its moment's answer is.
  claim every field: Field {
    every real: History {
      every stretch: Stretch {
        if result.statement(field, stretch.from, stretch.to) returns lines {
          if @allows(field, real) {
            every line in lines { timeline.admits(line, real, @about(field)) }
          }
        }
      }
    }
  }

  var layers = Map<Scope, Frozen<Layer>>()
  for scope, spans in @declared {
    invariant every each: Scope {
      layers.has(each) == (@declared.has(each) and not _rest.has(each))
    }

    invariant every each, layer in layers {
      every time: Int { layer.has(time) == coverage.includes(@declared[each], time) }
    }

    layers[scope] = Frozen.of(Layer.of(spans))
  }

  var timelines = Map<Field, Timeline>(), findings = Findings {}
  fields = @fragments.keys().sorted()
  var borrowings = @borrowings(fields, layers, search_limit)
  for index, field in fields {
    invariant every gap in findings.gaps { @bears_out_gap(gap) }
    invariant every done in fields[..index] {
      gaps.are_all_listed(findings.gaps, done, @about(done))
    }

    invariant every tie in findings.ties { @bears_out_tie(tie) }
    invariant every done in fields[..index] {
      ties.are_all_listed(findings.ties, done, @about(done))
    }

    invariant every done in fields[..index] { timelines.has(done) }
    invariant every done, built in timelines { is_permutation(built.fragments, @about(done)) }
    invariant every done, built in timelines {
      every time: Int {
        history.entries_at(built.fragments, time).size
          == history.entries_at(@about(done), time).size
      }
    }

    invariant every done, built in timelines {
      every real: History {
        if @allows(done, real) { built.allows(real) }
      }
    }

    covered = coverage_of(field, layers)
    proof layers_are_declarations(self, layers, field)
    prove every time: Int { covered.has(time) == @is_declared(field, time) }
    fragments = @fragments[field].values()
    prove fragments == @about(field)
    prove every real: History { @allows(field, real) == real.fits(fragments, covered) }
    borrowed = borrowings.swap_remove(field) else Borrowed {}
    (timeline, found) = Timeline.of(field, fragments, covered, search_limit, borrowed)
    prove every gap in found.gaps { @bears_out_gap(gap) }
    prove every tie in found.ties { @bears_out_tie(tie) }
    timelines[field] = timeline
    findings.gaps += found.gaps
    findings.ties += found.ties
    findings.disputes += found.disputes
  }

  Past { fields, gaps: findings.gaps, ties: findings.ties, disputes: findings.disputes, timelines }
}

// `reconstruct` knows so much else that it takes a minute to find this without a lemma.
proof fn layers_are_declarations(
  evidence: Evidence,
  layers: Map<Scope, Frozen<Layer>>,
  field: Field,
) {
  require every scope: Scope { layers.has(scope) == evidence.declared.has(scope) }
  require every scope, layer in layers {
    every time: Int {
      layer.has(time) == coverage.includes(evidence.declared[scope], time)
    }
  }

  claim every time: Int {
    evidence.is_declared(field, time)
      == any scope, layer in layers { is_in_scope(field, scope) and layer.has(time) }
  }
}

// What each field takes from the order of its rows in the others. The fields are in order.
fn Evidence.borrowings(
  self,
  fields: [Field],
  layers: Map<Scope, Frozen<Layer>>,
  search_limit: Size,
) -> Map<Field, Borrowed> {
  var found = Map<Field, Borrowed>()
  if @row_ids.is_empty() { return found }
  for record in fields.chunks_by(field => field.record[..]) {
    if record.size == 1 or not @row_ids.has(record[0].record) { continue }
    trails = record.map(field => Trail(field, @fragments[field].values()))
    for field, borrowed in take lending.work_out(
      trails,
      each => coverage_of(each, layers),
      search_limit,
    ) {
      found.put(field, borrowed)
    }
  }

  found
}

fn coverage_of(field: Field, layers: Map<Scope, Frozen<Layer>>) -> Coverage {
  // Every declaration that's about the field counts, and no other does.
  claim every time: Int {
    result.has(time) == any scope, layer in layers { is_in_scope(field, scope) and layer.has(time) }
  }

  scopes: List<Scope> = [
    :everything,
    :record(field.record),
    :fields_named(field.name),
    :field(field),
  ]
  prove every scope: Scope { scopes.has(scope) == is_in_scope(field, scope) }
  Coverage { layers: scopes.filter_map(scope => copy layers.get(scope)) }
}

// `fields` has every field that there's evidence about, in order of record and then name. What's
// found in them is in the same order, and then in order of time.
pub type Past {
  pub readonly fields: List<Field>,
  pub readonly gaps: List<Gap>,
  pub readonly ties: List<Tie>,
  pub readonly disputes: List<Dispute>,
  timelines: Map<Field, Timeline>,
}

spec fn Past.allows(self, field: Field, real: History) -> Bool {
  if @timelines.get(field) is some(timeline) { timeline.allows(real) } else { true }
}

spec fn Past.about(self, field: Field) -> [Fragment] {
  if @timelines.get(field) is some(timeline) { timeline.fragments } else { [] }
}

// Says what a field held after every change that's stamped at or before a moment.
pub fn Past.value_at(self, field: Field, at: Moment) -> Answer {
  from self
  claim every real: History {
    if @allows(field, real) { answers.admits(result.verdict, real.at(at.micros())) }
  }

  timeline = @timelines.get(field)
    else return Answer { verdict: :unknown(:out_of_reach), evidence: [] }
  timeline.value_at(at)
}

// Lists a field's entries from one moment to another, including both, with the value that each
// left. They're in the order that they happened, as far as each line's `place` is settled.
pub fn Past.statement(self, field: Field, from: Moment, to: Moment) -> List<Line> fails Refusal {
  from self

  claim fails == (to < from)
  claim if succeeds {
    timeline.lists_entries(result, @about(field), Stretch { from, to })
  }

  stretch = Stretch { from, to }
  if to < from { fail :ends_before_start(stretch) }
  own = @timelines.get(field) else return []
  start = @ties.partition_point(tie => tie.field < field)
  end = @ties.partition_point(tie => tie.field <= field)
  own.statement(stretch, @ties[start..end], @timelines)
}

// Returns the fragments of an excerpt that one of this past's answers, lines, gaps or ties cites.
pub fn Past.fragments_in(self, excerpt: Excerpt) -> [Fragment] {
  from self

  @timelines[excerpt.field].fragments[excerpt.start..excerpt.end]
}

// Answers for each field of a record that there's evidence about, in order of their names.
pub fn Past.record_at(self, record: Str, at: Moment) -> List<(Text, Answer)> {
  from self

  start = @fields.partition_point(field => field.record < record)
  end = @fields.partition_point(field => field.record <= record)
  @fields[start..end].map(field => (copy field.name, @value_at(field, at)))
}
