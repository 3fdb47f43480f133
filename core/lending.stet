// Lends the order that one field's tie settles to the same rows in the record's other fields.
//
// In each round every field offers before any borrows, so none outranks another. If that shows that
// the evidence can't all be true, the ties at fault are ruled out and lending starts again, so that
// nothing is left resting on them. Each new start follows a change that's never undone.

part windows

import ./chain { Run }
import ./citations
import ./coverage { Coverage, Span }
import ./exposure { Exposed, Premise }
import ./facts { Field, Fragment }
import ./loans { Loans }
import ./party { Borrowed, Breach, Party, Trail }
import ./revision { Revision }
import ./shaken
import ./steps
import ./threats { Threats }

// The fields whose ties at one timestamp share rows, by their index, and what they've lent.
data Meeting { parties: List<Int>, loans: Loans }

// What the whole record tells a window about a tie that a full search could change. It's either
// `in_doubt`, as an `Exposed` tie can be, or only `changeable`.
type Warning = changeable | in_doubt

// Only a window has `warnings`, which are by trail and timestamp.
type Lending {
  parties: Map<Int, Party>,
  meetings: Map<Int, Meeting>,
  warnings: Map<(Int, Int), Warning> = Map(),
}

// An attempt only has the first kind of fault that it shows dealt with, since the others may follow
// from it. One that's threatened rests on an order that a full search might not lend.
// - `put_off`: a tie has to be searched after all.
// - `opposition`: some fields have settled orders that can't all be true.
// - `misfit`: a lent order makes a contradiction. A `threatened_gap` is any other break it makes.
// - `unsettled_lender`: a tie has lent an order that it won't be said to have.
type Fault =
  | put_off
  | threatened_opposition
  | opposition
  | threatened_misfit
  | misfit
  | unsettled_lender
  | threatened_gap

// One kind of fault seldom ends this many attempts, unless the faults bring each other to light.
const repeats_to_follow = 4

// Takes all of a record's fields, and returns what each borrows, if it shares rows with another.
pub fn work_out(
  take trails: List<Trail>,
  coverage_of: fn(Field) -> Coverage,
  search_limit: Size,
) -> Map<Field, Borrowed> {
  fields = Frozen.of(trails.map(trail => trail.field))
  var lending = Lending { parties: Map(), meetings: meetings_of(trails) }
  var times = Map<Int, Set<Int>>()
  for time, meeting in lending.meetings {
    for index in meeting.parties { times.get_or_insert(index, Set()).add(time) }
  }

  for index, trail in take trails {
    linked = times.get(index) else continue
    covered = coverage_of(trail.field)
    lending.parties[index] = Party(trail, fields, index, linked, covered, search_limit)
  }

  lending.lend_until_faultless()
  var unsure = shaken.find(lending.exposed_ties(:loans_agree))
  all_needs = citations.needs_of(lending.parties)
  var borrowed = Map<Field, Borrowed>()
  for index, each in take lending.parties {
    borrowed[fields.value[index]] = each.borrowed(unsure.swap_remove(index) else [], all_needs)
  }

  borrowed
}

fn meetings_of(trails: [Trail]) -> Map<Int, Meeting> {
  var open_ties = Map<Int, List<(Int, List<Text>)>>()
  for index, trail in trails {
    for tie in trail.fragments.chunks_by(steps.place) {
      if not has_unordered_rows(tie) { continue }
      ids = tie.filter_map(entry => if entry.source == :single { none } else { copy entry.id })
      open_ties.get_or_insert(tie[0].at.micros(), []).push((index, ids))
    }
  }

  var meetings = Map<Int, Meeting>()
  for time, ties in open_ties {
    var uses = Map<Text, Int>()
    for (_, ids) in ties {
      for id in ids { uses.increment(id) }
    }

    parties =
      ties.filter_map(((index, ids)) => if ids.any(id => uses[id] > 1) { index } else { none })
    if not parties.is_empty() { meetings[time] = Meeting { parties, loans: Loans() } }
  }

  meetings
}

// Whether a tie has two rows that their numbers don't put in order.
fn has_unordered_rows(tie: [Fragment]) -> Bool {
  rows = tie.count(entry => entry.source != :single)
  rows > 1 and Set.of(tie.filter_map(entry => entry.sequence())).size < rows
}

fn Lending.lend_until_faultless(edit self) {
  var repeats = Map<Fault, Int>()
  @lend()
  while @mend_first_kind() is some((kind, faults)) {
    repeats.increment(kind)
    if repeats[kind] >= repeats_to_follow { @follow(faults, kind) }
    @start_again()
    @lend()
  }
}

// A round only looks at the ties that the last one reached, since there may be a round for each
// tie.
fn Lending.lend(edit self) {
  var due = @parties.map((index, each) => (index, Set.of(each.times())))
  while not due.is_empty() {
    var news = Set<Int>()
    for (index, times) in due {
      for time in times {
        if @parties[index].offer(time) is some(loan) and @meetings[time].loans.add(loan) {
          news.add(time)
        }
      }
    }

    var narrowed = Map<Int, List<Int>>()
    for time in news {
      edit meeting = @meetings[time]
      meeting.loans.mark_opposed()
      offered = meeting.loans.unopposed()
      for index in meeting.parties {
        if @parties[index].borrow(time, offered) { narrowed.get_or_insert(index, []).push(time) }
      }
    }

    due = narrowed.map((index, times) => (index, @parties[index].carry_from(times)))
  }
}

fn Lending.start_again(edit self) {
  for _, edit each in @parties { each.start_again() }
  for time in @meetings.keys() { @forget_loans(time) }
}

fn Lending.forget_loans(edit self, time: Int) {
  @meetings[time].loans.start_again(index => @parties[index].is_ruled_out(time))
}

fn Lending.mend_first_kind(edit self) -> (Fault, List<Int>)? {
  for kind in Fault.all {
    faults = @mend(kind)
    if not faults.is_empty() { return (kind, faults) }
  }

  none
}

// Deals with every fault of one kind, and returns their timestamps.
fn Lending.mend(edit self, kind: Fault) -> List<Int> {
  match kind {
    :put_off => {
      searched = @ask_all(each => each.search_the_rest())
      for _, edit each in @parties { each.check_against_limit() }
      searched
    }
    :threatened_opposition => @silence_threatened()
    :opposition => @rule_out_opposed()
    :threatened_misfit => @withdraw_threatened(:contradiction)
    :misfit => @ask_all(each => each.rule_out_misfits())
    :unsettled_lender => @ask_all(each => each.silence_unsettled())
    :threatened_gap => @withdraw_threatened(:mere_gap)
  }
}

fn Lending.ask_all(edit self, mends: fn(edit Party) -> List<Int>) -> List<Int> {
  var found = List<Int>()
  for _, edit each in @parties { found += mends(edit each) }
  found
}

fn Lending.rule_out_opposed(edit self) -> List<Int> {
  var found = List<Int>()
  for time, meeting in @meetings {
    (opponents, sides) = meeting.loans.opponents()
    for index in opponents {
      if @parties[index].rule_out_opposed(time, sides) { found.push(time) }
    }
  }

  found
}

fn Lending.has_met_limit(self) -> Bool {
  not @warnings.is_empty() or @parties.any((_, each) => each.has_met_limit())
}

fn Lending.exposed_ties(self, premise: Premise) -> List<Exposed> {
  var ties = @parties.map((_, each) => exposure.of(each, premise)).join([])
  for edit tie in ties {
    warning = @warnings.get((tie.zone.trail, tie.time)) else continue
    tie.has_warning = true
    if warning == :in_doubt {
      tie.is_in_doubt = true
      tie.prospect = :may_oppose
    }
  }

  ties
}

fn Lending.changeable_ties(self) -> List<Exposed> {
  if @has_met_limit() { threats.changeable(@exposed_ties(:loans_conflict)) } else { [] }
}

fn Lending.silence_threatened(edit self) -> List<Int> {
  var found = List<Int>()
  if @meetings.all((_, meeting) => meeting.loans.count_opposed() == 0) or not @has_met_limit() {
    return found
  }

  looming = Threats.of(@exposed_ties(:loans_conflict))
  for time, meeting in @meetings {
    // More than two orders may only be opposed by making a circle.
    is_outright = meeting.loans.count_opposed() == 2
    for index in meeting.loans.opponents().0 {
      if @parties[index].silence_threatened(time, is_outright, looming) { found.push(time) }
    }
  }

  found
}

fn Lending.withdraw_threatened(edit self, breach: Breach) -> List<Int> {
  var found = List<Int>()
  if not @has_met_limit() { return found }
  blamed = @parties.map((index, each) => (index, each.lent_breaks(breach)))
  if blamed.all(((_, blames)) => blames.is_empty()) { return found }

  premise: Premise = if breach == :contradiction { :loans_conflict } else { :loans_agree }
  looming = Threats.of(@exposed_ties(premise))
  for (index, blames) in blamed {
    for blame in blames {
      if @parties[index].withdraw_threatened(blame, looming) { found += blame.times }
    }
  }

  found
}
