// One field's part in lending: the orders that it offers, and what it makes of those that it's
// lent.

part mending, party_window

import ./chain { Run }
import ./coverage { Coverage, Span }
import ./debts { Debts }
import ./effect { Route }
import ./facts { Field, Fragment }
import ./grounds { Grounds }
import ./lineup { Lineup, Lineups }
import ./link { Attempt, Link, Offer, Search }
import ./loans { Loan }
import ./needs { Needs }
import ./precedence { Precedence, Row }
import ./revision { Revision }
import ./shaken { Shaken }
import ./steps { Step }
import ./survey { Survey }
import ./threats { Threats }
import ./undecided { Undecided }
import ./zones { Zone }

// One field's fragments, in order.
pub type Trail { pub readonly field: Field, pub readonly fragments: List<Fragment> }
  claim steps.is_in_order(@fragments)

pub fn Trail.new(take field: Field, take fragments: List<Fragment>) -> Trail {
  steps.sort(edit fragments)
  Trail { field, fragments }
}

// What a field's timeline takes from lending. `silenced_by_limit` has the timestamps of the ties
// that weren't allowed to lend, or to borrow, because a full search might come out differently.
pub data Borrowed {
  lineups: Lineups = Map(),
  debts: Frozen<Debts>? = none,
  shaken: List<Shaken> = [],
  silenced_by_limit: Set<Int> = Set(),
}

// An attempt at lending starts with a survey of the fragments and `lineups`. `prior_breaks` has the
// breaks that it had then, so that no loan is blamed for them.
pub type Party {
  own: Frozen<Trail>,
  pub readonly trail: Int,
  coverage: Coverage,
  pub readonly search_limit: Size,
  lineups: Lineups,
  pub readonly survey: Survey,
  prior_breaks: List<Run>,
  pub readonly links: Map<Int, Link>,
  pub readonly debts: Debts,
}

// `trail` is this field's index among the record's `fields`. `times` has the timestamps of the ties
// that share rows with another field's.
pub fn Party.new(
  take own: Trail,
  fields: Frozen<List<Field>>,
  trail: Int,
  times: Set<Int>,
  take coverage: Coverage,
  search_limit: Size,
) -> Party {
  fragments = own.fragments
  put_off = if search_limit > 0 { without_searching(fragments, times) } else { Lineups() }
  lineups = lineup.with_numbered(put_off, fragments, search_limit)
  (found, breaks) = Survey.of(fragments, coverage, search_limit, lineups)
  var links = Map<Int, Link>()
  for index, step in found.row {
    if step.kind == :entries and times.has(step.span.first) {
      search: Search = if put_off.has(step.span.first) { :put_off } else { :within_limit }
      links[step.span.first] = Link { step: index, search }
    }
  }

  debts = Debts(fields, trail, links.map((_, link) => found.row[link.step].start))
  Party {
    own: Frozen.of(own),
    trail,
    coverage,
    search_limit,
    lineups,
    survey: found,
    prior_breaks: breaks.all,
    links,
    debts,
  }
}

// Returns a rough lineup for each of these ties that mixes amounts with other entries.
fn without_searching(fragments: [Fragment], times: Set<Int>) -> Lineups {
  var found = Lineups()
  for tie in fragments.chunks_by(steps.place) {
    amounts = tie.count(entry => entry.fact is :added(_))
    if 0 < amounts < tie.size and times.has(tie[0].at.micros()) {
      rough = Lineup.of(tie, Precedence.of(tie, []), 0)
      if not rough.is_searched { found[tie[0].at.micros()] = Frozen.of(rough) }
    }
  }

  found
}

// Gives back every loan.
pub fn Party.start_again(edit self) {
  (found, breaks) = Survey.of(@fragments(), @coverage, @search_limit, @lineups)
  @survey = found
  @prior_breaks = breaks.all
  @forget_attempt()
}

fn Party.forget_attempt(edit self) {
  @debts = @debts.afresh(@links.map((_, link) => @survey.row[link.step].start))
  for _, edit link in @links {
    link.attempt = Attempt {}
    if link.ruled_out is some(reason) { @debts.add(@survey.row[link.step].start, reason) }
  }
}

pub fn Party.borrowed(
  take self,
  take shaken: List<Shaken>,
  take all_needs: Frozen<Needs>?,
) -> Borrowed {
  @debts.needs = all_needs
  var lineups = Lineups()
  for step in @survey.row {
    if step.lineup is some(tie) { lineups[step.span.first] = tie }
  }

  silenced_by_limit = Set.of(@times().filter(time => @links[time].is_silenced_by_limit()))
  Borrowed { lineups, debts: Frozen.of(take @debts), shaken, silenced_by_limit }
}

pub fn Party.times(self) -> List<Int> { @links.keys() }

pub fn Party.fragments(self) -> [Fragment] { @own.fragments }

pub fn Party.zones(self) -> List<Zone> { zones.of(@trail, @fragments(), @survey, @coverage) }

pub fn Party.undecided(self) -> List<Undecided> {
  undecided.find(@fragments(), @survey, @coverage, @search_limit)
}

pub fn Party.link_of(self, step: Step) -> read Link? {
  from self

  if step.kind == :entries { @links.get(step.span.first) } else { none }
}

fn Party.step_at(self, time: Int) -> read Step { @survey.row[@links[time].step] }

fn Party.entries_at(self, time: Int) -> [Fragment] {
  @fragments()[@step_at(time).start..@step_at(time).end]
}

pub fn Party.is_ruled_out(self, time: Int) -> Bool { @links[time].ruled_out is not none }

// Whether the search limit has stopped any of this field's ties from being worked out.
pub fn Party.has_met_limit(self) -> Bool {
  @links.any((_, link) => link.search.has_met_limit or link.is_silenced_by_limit())
    or @survey.row.any(step => step.caveat == :unsearched)
}

// Returns the order that a tie settles, if that may be news to the other fields.
pub fn Party.offer(edit self, time: Int) -> Loan? {
  link = copy @links[time]
  if not @survey.is_trusted[link.step] { @links[time].was_refuted = true }
  step = @step_at(time)
  if step.caveat == :unsearched {
    @links[time].note(:search_limit_reached)
    return none
  }

  if not @survey.is_trusted[link.step] or link.silenced is not none { return none }

  order = lineup.order_of(@entries_at(time), step.lineup, @survey.around(link.step), @search_limit)
  is_news = not link.attempt.has_lent and not step.is_wholly_ordered()
  @links[time].note(order)
  match order {
    :settled(ids) if is_news => {
      @links[time].attempt.has_lent = true
      @loan(time, ids, @survey.grounds_for_order(link.step, @fragments()))
    }
    :none_fits if link.attempt.has_borrowed => @objection(time)
    else => none
  }
}

// A tie that can't follow a lent order may have settled another by itself.
fn Party.objection(edit self, time: Int) -> Loan? {
  index = @links[time].step
  unlent = copy @lineups.get(time)
  order = lineup.order_of(@entries_at(time), unlent, @survey.around(index), @search_limit)
  if order == :search_limit_reached { @links[time].note_objection_cut_short() }
  :settled(ids) = order else return none
  @loan(time, ids, @survey.grounds_around(Run { start: index, end: index + 1 }))
}

fn Party.loan(edit self, time: Int, ids: [Text], rests_on: (Size, Size)) -> Loan {
  var sequences = Map<Text, Int?>()
  for entry in @entries_at(time) {
    if entry.source != :single { sequences[entry.id] = entry.sequence() }
  }

  rows = ids.filter(id => sequences.has(id)).map(id => Row { id, sequence: sequences[id] })
  (start, end) = rests_on
  reason = @debts.grounds_of(start, end)
  @links[time].attempt.offer = Offer { start, end, is_relayed: reason.parts.size > 1 }
  Loan { rows: Frozen.of(rows), lenders: [@trail], grounds: reason }
}

// Narrows a tie by these loans, and returns whether they bear on it. One that's settled has no need
// of them.
pub fn Party.borrow(edit self, time: Int, offered: [Loan]) -> Bool {
  link = copy @links[time]
  if link.silenced == :withdrawn { return false }
  if link.attempt.has_lent or @is_ruled_out(time) or @step_at(time).is_wholly_ordered() {
    return false
  }

  entries = @entries_at(time)
  rule = Precedence.of(entries, offered.map(loan => loan.rows))
  if rule.used_orders.is_empty() { return false }

  narrowed =
    Frozen.of(Lineup.of(entries, rule, if link.search.is_put_off { 0 } else { @search_limit }))
  var owed = Grounds()
  for index in rule.used_orders { owed.add(offered[index].grounds) }
  start = @step_at(time).start
  if @is_indifferent(time) { @debts.add_for_order(start, owed) } else { @debts.add(start, owed) }
  @survey.row[link.step].narrow_to(narrowed)
  @links[time].attempt.has_borrowed = true
  true
}

// Whether every order of a tie plainly does the same.
pub fn Party.is_indifferent(self, time: Int) -> Bool {
  entries = @entries_at(time)
  entries.all(entry => entry.fact is :added(_))
    or entries.all(entry => entry.fact == entries[0].fact)
}

// Carries values outward from ties that have borrowed, and returns the ties to look at again.
pub fn Party.carry_from(edit self, times: [Int]) -> Set<Int> {
  narrowed = times.sorted().map(time => @links[time].step)
  var due = Set.of(times)
  for index in @survey.reading.narrow(@survey.row, @survey.is_trusted, narrowed) {
    step = @survey.row[index]
    if @link_of(step) is not none { due.add(step.span.first) }
  }

  due
}
