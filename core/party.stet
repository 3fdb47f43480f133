// One field's part in lending: the orders that it offers, and what it makes of those that it's
// lent.

import ./chain
import ./coverage { Coverage, Span }
import ./debts { Debts }
import ./effect { Route }
import ./facts { Field, Fragment }
import ./grounds { Grounds }
import ./lineup { Lineup, Lineups }
import ./link { Attempt, Link, Offer, Search }
import ./loans { Loan }
import ./needs { Needs }
import ./precedence { Precedence, Row }
import ./revision { Revision }
import ./shaken { Shaken }
import ./steps { Step }
import ./survey { Survey }
import ./threats { Threats }
import ./ties { Order }
import ./undecided { Undecided }
import ./zones { Zone }

// One field's fragments, in order.
pub type Trail { pub readonly field: Field, pub readonly fragments: List<Fragment> }
  claim steps.is_in_order(@fragments)

pub fn Trail.new(take field: Field, take fragments: List<Fragment>) -> Trail {
  steps.sort(edit fragments)
  Trail { field, fragments }
}

// What a field's timeline takes from lending. `unheard` has the timestamps of the ties that weren't
// allowed to lend, or to borrow, because the search limit put them in doubt.
pub data Borrowed {
  lineups: Lineups = Map(),
  debts: Frozen<Debts>? = none,
  shaken: List<Shaken> = [],
  unheard: Set<Int> = Set(),
}

// A break that lending has caused. `times` has the ties in or beside it that have borrowed.
pub data Blame { times: List<Int>, reason: Grounds }

// A loan changes the survey's steps and its reading, but not its breaks or what it trusts.
// `lineups` has those that the survey starts from.
pub type Party {
  own: Frozen<Trail>,
  pub readonly trail: Int,
  coverage: Coverage,
  pub readonly search_limit: Size,
  lineups: Lineups,
  pub readonly survey: Survey,
  pub readonly links: Map<Int, Link>,
  pub readonly debts: Debts,
}

// `trail` is this field's index among the record's `fields`. `times` has the timestamps of the ties
// that share rows with another field's.
pub fn Party.new(
  take own: Trail,
  fields: Frozen<List<Field>>,
  trail: Int,
  times: Set<Int>,
  take coverage: Coverage,
  search_limit: Size,
) -> Party {
  fragments = own.fragments
  put_off = if search_limit > 0 { without_searching(fragments, times) } else { Lineups() }
  lineups = lineup.with_numbered(put_off, fragments, search_limit)
  found = Survey.of(fragments, coverage, search_limit, lineups)
  var links = Map<Int, Link>()
  for index, step in found.row {
    if step.kind == :entries and times.has(step.span.first) {
      search: Search = if put_off.has(step.span.first) { :put_off } else { :within_limit }
      links[step.span.first] = Link { step: index, search }
    }
  }

  debts = Debts(fields, trail, links.map((_, link) => found.row[link.step].start))
  Party { own: Frozen.of(own), trail, coverage, search_limit, lineups, survey: found, links, debts }
}

// Returns a rough lineup for each of these ties that mixes amounts with other entries.
fn without_searching(fragments: [Fragment], times: Set<Int>) -> Lineups {
  var found = Lineups()
  for tie in fragments.chunks_by(steps.place) {
    amounts = tie.count(entry => entry.fact is :added(_))
    if 0 < amounts < tie.size and times.has(tie[0].at.micros()) {
      rough = Lineup.of(tie, Precedence.of(tie, []), 0)
      if not rough.is_searched { found[tie[0].at.micros()] = Frozen.of(rough) }
    }
  }

  found
}

// Gives back every loan.
pub fn Party.start_again(edit self) {
  @survey = Survey.of(@fragments(), @coverage, @search_limit, @lineups)
  @forget_attempt()
}

fn Party.forget_attempt(edit self) {
  @debts = @debts.afresh(@links.map((_, link) => @survey.row[link.step].start))
  for _, edit link in @links {
    link.attempt = Attempt {}
    if link.ruled_out is some(reason) { @debts.add(@survey.row[link.step].start, reason) }
  }
}

// The same field with only the steps in a span, and only the links at these timestamps. It mustn't
// have borrowed yet.
pub fn Party.window(self, times: [Int], span: Span) -> Party {
  run = @survey.steps_during(span)
  var lineups = Lineups(), links = Map<Int, Link>()
  for time in times {
    link = @links.get(time) else continue
    links[time] = Link { ..link, step: link.step - run.start }
    if @lineups.get(time) is some(tie) { lineups[time] = tie }
  }

  var found = Party {
    own: @own,
    trail: @trail,
    coverage: @coverage,
    search_limit: @search_limit,
    lineups,
    survey: @survey.within(run),
    links,
    debts: @debts.afresh([]),
  }

  found.forget_attempt()
  found
}

// Keeps what outlasts a window's attempt. `revisions` has those that are under way, by their
// trails.
pub fn Party.learn_from(edit self, window: Party, edit revisions: Map<Int, Revision>) {
  for time, link in window.links {
    index = @links[time].step
    was = replace(edit @links[time], Link { ..link, step: index, attempt: Attempt {} })
    if was.search.is_put_off == link.search.is_put_off
        and (was.ruled_out is none) == (link.ruled_out is none) {
      continue
    }

    _ = @lineups.swap_remove(time)
    if window.lineups.get(time) is some(tie) { @lineups[time] = tie }
    (start, end) = (@survey.row[index].start, @survey.row[index].end)
    step = steps.step_of(@fragments(), start, end, @search_limit, @lineups)
    revisions
      .get_or_insert_by(@trail, () => Revision.of(@survey))
      .replace_step(edit @survey, index, step)
  }
}

pub fn Party.borrowed(
  take self,
  take in_doubt: List<Shaken>,
  take all_needs: Frozen<Needs>?,
) -> Borrowed {
  @debts.needs = all_needs
  var lineups = Lineups()
  for step in @survey.row {
    if step.lineup is some(tie) { lineups[step.span.first] = tie }
  }

  unheard = Set.of(@times().filter(time => @links[time].is_silenced_by_limit()))
  Borrowed { lineups, debts: Frozen.of(take @debts), shaken: in_doubt, unheard }
}

pub fn Party.times(self) -> List<Int> { @links.keys() }

pub fn Party.fragments(self) -> [Fragment] { @own.fragments }

pub fn Party.zones(self) -> List<Zone> { zones.of(@trail, @fragments(), @survey, @coverage) }

pub fn Party.undecided(self) -> List<Undecided> {
  undecided.find(@fragments(), @survey, @coverage, @search_limit)
}

pub fn Party.link_of(self, step: Step) -> read Link? {
  from self

  if step.kind == :entries { @links.get(step.span.first) } else { none }
}

fn Party.step_at(self, time: Int) -> read Step { @survey.row[@links[time].step] }

fn Party.entries_at(self, time: Int) -> [Fragment] {
  @fragments()[@step_at(time).start..@step_at(time).end]
}

// Returns the order that a tie settles, if that may be news to the other fields.
pub fn Party.offer(edit self, time: Int) -> Loan? {
  link = copy @links[time]
  if not @survey.is_trusted[link.step] { @links[time].was_refuted = true }
  step = @step_at(time)
  if step.caveat == :unsearched {
    @links[time].note(:search_limit_reached)
    return none
  }

  if not @survey.is_trusted[link.step] or link.silenced is not none { return none }

  order = lineup.order_of(@entries_at(time), step.lineup, @survey.around(link.step), @search_limit)
  is_news = not link.attempt.has_lent and not step.is_wholly_ordered()
  @links[time].note(order)
  match order {
    :settled(ids) if is_news => {
      @links[time].attempt.has_lent = true
      @loan(time, ids, @survey.grounds_for_order(link.step, @fragments()))
    }
    :none_fits if link.attempt.has_borrowed => @objection(time)
    else => none
  }
}

// A tie that can't follow a lent order may have settled another by itself.
fn Party.objection(edit self, time: Int) -> Loan? {
  index = @links[time].step
  unlent = copy @lineups.get(time)
  order = lineup.order_of(@entries_at(time), unlent, @survey.around(index), @search_limit)
  if order == :search_limit_reached { @links[time].note_objection_cut_short() }
  :settled(ids) = order else return none
  @loan(time, ids, (@survey.reading.earlier[index].origin, @survey.reading.later[index + 1].origin))
}

fn Party.loan(edit self, time: Int, ids: [Text], rests_on: (Size, Size)) -> Loan {
  var sequences = Map<Text, Int?>()
  for entry in @entries_at(time) {
    if entry.source != :single { sequences[entry.id] = entry.sequence() }
  }

  rows = ids.filter(id => sequences.has(id)).map(id => Row { id, sequence: sequences[id] })
  (start, end) = rests_on
  reason = @debts.grounds_of(start, end)
  @links[time].attempt.offer = Offer { start, end, is_relayed: reason.parts.size > 1 }
  Loan { rows: Frozen.of(rows), lenders: [@trail], grounds: reason }
}

// Narrows a tie by these loans, and returns whether they bear on it. One that's settled has no need
// of them.
pub fn Party.borrow(edit self, time: Int, offered: [Loan]) -> Bool {
  link = copy @links[time]
  if link.silenced == :withdrawn { return false }
  if link.attempt.has_lent or @is_ruled_out(time) or @step_at(time).is_wholly_ordered() {
    return false
  }

  entries = @entries_at(time)
  rule = Precedence.of(entries, offered.map(loan => loan.rows))
  if rule.used_orders.is_empty() { return false }

  narrowed =
    Frozen.of(Lineup.of(entries, rule, if link.search.is_put_off { 0 } else { @search_limit }))
  var owed = Grounds()
  for index in rule.used_orders { owed.add(offered[index].grounds) }
  start = @step_at(time).start
  if @is_indifferent(time) { @debts.add_for_order(start, owed) } else { @debts.add(start, owed) }
  @survey.row[link.step].narrow_to(narrowed)
  @links[time].attempt.has_borrowed = true
  true
}

// Whether every order of a tie plainly does the same.
pub fn Party.is_indifferent(self, time: Int) -> Bool {
  entries = @entries_at(time)
  entries.all(entry => entry.fact is :added(_))
    or entries.all(entry => entry.fact == entries[0].fact)
}

// Carries values outward from ties that have borrowed, and returns the ties to look at again.
pub fn Party.carry_from(edit self, times: [Int]) -> Set<Int> {
  narrowed = times.sorted().map(time => @links[time].step)
  var due = Set.of(times)
  for index in @survey.reading.narrow(@survey.row, @survey.is_trusted, narrowed) {
    step = @survey.row[index]
    if @link_of(step) is not none { due.add(step.span.first) }
  }

  due
}

// Stops putting off the search of each tie that wasn't lent a whole order that fits, and returns
// their timestamps.
pub fn Party.search_the_rest(edit self) -> List<Int> {
  if not @links.any((_, link) => link.search.is_put_off) { return [] }
  misfits = @misfits()
  rest = @times().filter(time => {
    link = @links[time]
    fits = link.is_settled() or not @survey.is_declared[link.step]
    link.search.is_put_off
      and (not @step_at(time).is_wholly_ordered() or not fits or misfits.has(time))
  })

  for time in rest {
    @links[time] = Link { step: @links[time].step, search: :within_limit }
    _ = @lineups.swap_remove(time)
    @lineups = lineup.with_numbered(replace(edit @lineups, Map()), @entries_at(time), @search_limit)
  }

  rest
}

// Finds out, for each `unchecked` tie, whether the limit would stop its search with nothing lent.
// If it wouldn't, the tie was only put off, and mustn't be taken to have met the limit.
pub fn Party.check_against_limit(edit self) {
  for time in @links.filter_map((time, link) => if link.search == :unchecked {
    time
  } else {
    none
  }) {
    entries = @entries_at(time)
    unlent = copy lineup.with_numbered(Map(), entries, @search_limit).get(time)
    order = lineup.order_of(entries, unlent, @survey.around(@links[time].step), @search_limit)
    @links[time].search = if order == :search_limit_reached { :too_large } else { :put_off }
  }
}

pub fn Party.is_ruled_out(self, time: Int) -> Bool { @links[time].ruled_out is not none }

// Whether the search limit has stopped any of this field's ties from being worked out.
pub fn Party.has_met_limit(self) -> Bool {
  @links.any((_, link) => link.search.has_met_limit or link.is_silenced_by_limit())
    or @survey.row.any(step => step.caveat == :unsearched)
}

// Silences an opposed tie if a full search might not settle its order, and returns whether it did.
// Another field could only add to a conflict that's outright, unless the tie has borrowed.
pub fn Party.silence_threatened(edit self, time: Int, is_outright: Bool, threats: Threats) -> Bool {
  offer = @links[time].attempt.offer else return false
  is_threatened = threats.reach(@debts.grounds_of(offer.start, offer.end), threat => {
    threat.tie.is_in_doubt
      or threat.tie.attempt.has_borrowed
      or threat.tie.zone.trail != @trail
      or not is_outright
  })

  if is_threatened { @links[time].silenced = :in_doubt }
  is_threatened
}

// Rules out a tie whose order is opposed, and returns whether that's new.
pub fn Party.rule_out_opposed(edit self, time: Int, sides: Grounds) -> Bool {
  if @is_ruled_out(time) { return false }
  bounds = Route.around(@entries_at(time).map(entry => entry.fact))
  @lineups[time] = Frozen.of(Lineup { stages: [], effect: :routes([]), bounds, is_searched: true })
  @links[time].ruled_out = sides
  true
}

// Rules out the ties whose lent orders don't connect, and returns their timestamps.
pub fn Party.rule_out_misfits(edit self) -> List<Int> {
  found = @misfits()
  for time, reason in found {
    tie = @step_at(time).lineup else panic("a tie that has borrowed has a lineup")
    @lineups[time] = Frozen.of(tie.value.ruled_out(@entries_at(time), @search_limit))
    @links[time].ruled_out = reason
  }

  found.keys()
}

// The ties that have borrowed, in or beside a contradiction that wasn't there before, and its
// grounds.
fn Party.misfits(self) -> Map<Int, Grounds> {
  var found = Map<Int, Grounds>()
  for blame in @lent_breaks(true) {
    for time in blame.times { found.get_or_insert(time, Grounds()).add(blame.reason) }
  }

  found
}

// Returns the breaks that weren't there before lending, among either those that are declared
// complete or the others.
pub fn Party.lent_breaks(self, is_declared: Bool) -> List<Blame> {
  if not @links.any((_, link) => link.attempt.has_borrowed) { return [] }
  (row, known) = (@survey.row[..], Set.of(@survey.breaks))
  chain.breaks(row).filter_map(run => {
    if known.has(run) or @survey.is_declared[run.start..run.end].has(false) == is_declared {
      return none
    }

    var times = List<Int>()
    for step in row[run.start - 1..=run.end] {
      time = step.span.first
      if @link_of(step)?.attempt.has_borrowed == true and not @is_indifferent(time) {
        times.push(time)
      }
    }

    Blame { times, reason: @debts.grounds_of(row[run.start - 1].start, row[run.end].end) }
  })
}

// Withdraws the ties of a break that a full search might not find, and returns whether it did.
pub fn Party.withdraw_threatened(edit self, blame: Blame, threats: Threats) -> Bool {
  times = Set.of(blame.times)
  is_one_gap = times.size == 1 or times.all(time => @step_at(time).is_wholly_ordered())
  is_threatened = threats.reach(blame.reason, threat => {
    tie = threat.tie
    if tie.zone.trail == @trail { return @links[tie.time].attempt.has_lent }

    // If only these ties could oppose their lender, they would have a gap either way.
    is_moot = is_one_gap and threat.only_from == @trail and times.has(tie.time)
    tie.is_in_doubt or tie.attempt.has_borrowed or not is_moot
  })

  if not is_threatened { return false }
  for time in times { @links[time].silenced = :withdrawn }
  not times.is_empty()
}

// Silences each tie that has lent, but won't be called settled, and returns their timestamps.
pub fn Party.silence_unsettled(edit self) -> List<Int> {
  if not @links.any((_, link) => link.attempt.has_lent) { return [] }
  doubts = @undecided()
  unsettled = @links.filter((_, link) => {
    link.attempt.has_lent and (not link.is_settled() or undecided.has_step(doubts, link.step))
  })

  for time, link in unsettled {
    @links[time].silenced = if undecided.has_step(doubts, link.step) {
      :in_doubt
    } else {
      :unsettled
    }
  }

  unsettled.keys()
}
