// Deals with one field's faults after an attempt at lending.
//
// lending.stet chooses which kind to mend. What's changed here outlasts the attempt, and takes
// effect when lending starts again.

part of party

// Stops putting off the search of each tie that wasn't lent a whole order that fits, and returns
// their timestamps. All that was found of those ties without a search is forgotten.
pub fn Party.search_the_rest(edit self) -> List<Int> {
  if not @links.any((_, link) => link.search.is_put_off) { return [] }
  misfits = @misfits()
  rest = @times().filter(time => {
    link = @links[time]
    fits = link.is_settled() or not @survey.is_declared[link.step]
    link.search.is_put_off
      and (not @step_at(time).is_wholly_ordered() or not fits or misfits.has(time))
  })

  for time in rest {
    @links[time] = Link { step: @links[time].step, search: :within_limit }
    _ = @lineups.swap_remove(time)
    @lineups = lineup.with_numbered(replace(edit @lineups, Map()), @entries_at(time), @search_limit)
  }

  rest
}

// Finds out, for each `unchecked` tie, whether the limit would stop its search with nothing lent.
// If it wouldn't, the tie was only put off, and mustn't be taken to have met the limit.
pub fn Party.check_against_limit(edit self) {
  for time in @links.filter((_, link) => link.search == :unchecked).keys() {
    entries = @entries_at(time)
    unlent = copy lineup.with_numbered(Map(), entries, @search_limit).get(time)
    order = lineup.order_of(entries, unlent, @survey.around(@links[time].step), @search_limit)
    @links[time].search = if order == :search_limit_reached { :too_large } else { :put_off }
  }
}

// Silences an opposed tie if a full search might not settle its order, and returns whether it did.
// Another field could only add to a conflict that's outright, unless the tie has borrowed.
pub fn Party.silence_threatened(edit self, time: Int, is_outright: Bool, threats: Threats) -> Bool {
  offer = @links[time].attempt.offer else return false
  is_threatened = threats.reach(@debts.grounds_of(offer.start, offer.end), threat => {
    threat.tie.is_in_doubt
      or threat.tie.attempt.has_borrowed
      or threat.tie.zone.trail != @trail
      or not is_outright
  })

  if is_threatened { @links[time].silenced = :in_doubt }
  is_threatened
}

// Rules out a tie whose order is opposed, and returns whether that's new.
pub fn Party.rule_out_opposed(edit self, time: Int, sides: Grounds) -> Bool {
  if @is_ruled_out(time) { return false }
  bounds = Route.around(@entries_at(time).map(entry => entry.fact))
  @lineups[time] = Frozen.of(Lineup { stages: [], effect: :routes([]), bounds, is_searched: true })
  @links[time].ruled_out = sides
  true
}

// A break is a contradiction if all of its steps are declared complete.
pub type Breach = contradiction | mere_gap

// A break that lending has caused. `times` has the ties in or beside it that have borrowed.
pub data Blame { times: List<Int>, reason: Grounds }

// Returns the breaks of one sort that weren't there before lending.
pub fn Party.lent_breaks(self, wanted: Breach) -> List<Blame> {
  if not @links.any((_, link) => link.attempt.has_borrowed) { return [] }
  (row, known) = (@survey.row[..], Set.of(@prior_breaks))
  chain.breaks(row).filter_map(run => {
    if known.has(run) { return none }
    has_hole = @survey.is_declared[run.start..run.end].has(false)
    breach: Breach = if has_hole { :mere_gap } else { :contradiction }
    if breach != wanted { return none }

    var times = List<Int>()
    for step in row[run.start - 1..=run.end] {
      time = step.span.first
      if @link_of(step)?.attempt.has_borrowed == true and not @is_indifferent(time) {
        times.push(time)
      }
    }

    Blame { times, reason: @debts.grounds_of(row[run.start - 1].start, row[run.end].end) }
  })
}

// Withdraws the ties of a break that a full search might not find, and returns whether it did.
pub fn Party.withdraw_threatened(edit self, blame: Blame, threats: Threats) -> Bool {
  times = Set.of(blame.times)
  is_one_gap = times.size == 1 or times.all(time => @step_at(time).is_wholly_ordered())
  is_threatened = threats.reach(blame.reason, threat => {
    tie = threat.tie
    if tie.zone.trail == @trail { return @links[tie.time].attempt.has_lent }

    // If only these ties could oppose their lender, they would have a gap either way.
    is_moot = is_one_gap and threat.only_from == @trail and times.has(tie.time)
    tie.is_in_doubt or tie.attempt.has_borrowed or not is_moot
  })

  if not is_threatened { return false }
  for time in times { @links[time].silenced = :withdrawn }
  not times.is_empty()
}

// Rules out the ties whose lent orders don't connect, and returns their timestamps.
pub fn Party.rule_out_misfits(edit self) -> List<Int> {
  found = @misfits()
  for time, reason in found {
    tie = @step_at(time).lineup else panic("a tie that has borrowed has a lineup")
    @lineups[time] = Frozen.of(tie.value.ruled_out(@entries_at(time), @search_limit))
    @links[time].ruled_out = reason
  }

  found.keys()
}

// The ties that have borrowed, in or beside a contradiction that wasn't there before, and its
// grounds.
fn Party.misfits(self) -> Map<Int, Grounds> {
  var found = Map<Int, Grounds>()
  for blame in @lent_breaks(:contradiction) {
    for time in blame.times { found.get_or_insert(time, Grounds()).add(blame.reason) }
  }

  found
}

// Silences each tie that has lent, but won't be called settled, and returns their timestamps.
pub fn Party.silence_unsettled(edit self) -> List<Int> {
  if not @links.any((_, link) => link.attempt.has_lent) { return [] }
  doubts = @undecided()
  unsettled = @links.filter((_, link) => {
    link.attempt.has_lent and (not link.is_settled() or undecided.has_step(doubts, link.step))
  })

  for time, link in unsettled {
    @links[time].silenced = if undecided.has_step(doubts, link.step) {
      :in_doubt
    } else {
      :unsettled
    }
  }

  unsettled.keys()
}
