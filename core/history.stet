// What could really have happened to a field. Claims are stated in these terms, and no code uses
// them.

import ./coverage { Coverage, Span }
import ./facts { Fact, Fragment, Value }
import ./replay { Replay }

// Any way at all that a field's value could have varied: how it began, and when it became what.
pub spec data History { first: Value, changes: List<(Int, Value)> }

// The value after every change at or before a microsecond.
pub spec fn History.at(self, time: Int) -> Value {
  opaque
  if @changes.last_where(change => change.0 <= time) is some((_, value)) { value } else { @first }
}

pub spec fn History.matches_backups(self, fragments: [Fragment]) -> Bool {
  every fragment in fragments {
    if fragment.fact is :held(value) { @at(fragment.at.micros()) == value }
  }
}

pub spec fn is_entry_at(fragment: Fragment, time: Int) -> Bool {
  fragment.at.micros() == time and fragment.fact is not :held(_)
}

pub spec fn entries_at(fragments: [Fragment], time: Int) -> [Fact] {
  fragments.filter(fragment => is_entry_at(fragment, time)).map(fragment => fragment.fact)
}

// Whether nothing is missing from a microsecond: its entries, in some order, are all that changed.
pub spec fn History.is_recorded(self, fragments: [Fragment], time: Int) -> Bool {
  opaque
  any order: Replay {
    order.is_of(entries_at(fragments, time))
      and order.first() == @at(time - 1)
      and order.last() == @at(time)
  }
}

pub spec fn History.is_recorded_during(self, fragments: [Fragment], span: Span) -> Bool {
  every time in span.first..=span.last { @is_recorded(fragments, time) }
}

// Whether no entry of an audit row is in a tie. A history says nothing of numbers or of other
// fields, so the claims leave out a field whose ties those may have narrowed.
pub spec fn has_no_tied_rows(fragments: [Fragment]) -> Bool {
  // Evidence with no rows is never left out.
  claim result or any fragment in fragments { fragment.source != :single }

  every fragment in fragments {
    fragment.source == :single or entries_at(fragments, fragment.at.micros()).size <= 1
  }
}

// Whether it has the backups' values, and no row could rule it out.
pub spec fn History.is_candidate(self, fragments: [Fragment]) -> Bool {
  @matches_backups(fragments) and has_no_tied_rows(fragments)
}

// Whether it's a candidate, and nothing is missing where the trail is declared complete.
pub spec fn History.fits(self, fragments: [Fragment], coverage: Coverage) -> Bool {
  @is_candidate(fragments) and every time: Int {
    if coverage.has(time) { @is_recorded(fragments, time) }
  }
}

pub spec fn is_quiet(fragments: [Fragment], after: Int, until: Int) -> Bool {
  every fragment in fragments {
    fragment.fact is :held(_) or not (after < fragment.at.micros() <= until)
  }
}

// A value stays as it is while there are no entries, and none is missing.
pub proof fn stays_while_quiet(history: History, fragments: [Fragment], after: Int, until: Int) {
  require after <= until, is_quiet(fragments, after, until)
  require every time in after + 1..=until { history.is_recorded(fragments, time) }
  claim history.at(after) == history.at(until)

  decreases until - after

  if after < until { stays_while_quiet(history, fragments, after, until - 1) }
}

// The order in which fragments are listed makes no difference to which histories fit them.
pub proof fn listing_is_ignored(history: History, given: [Fragment], listed: [Fragment]) {
  require is_permutation(listed, given)
  claim if history.matches_backups(given) { history.matches_backups(listed) }
  claim if has_no_tied_rows(given) { has_no_tied_rows(listed) } by {
    prove every time: Int {
      entries_at(given, time).size == entries_at(listed, time).size
    } by {
      permutation_filter(listed, given, fragment => is_entry_at(fragment, time))
    }
  }

  claim every time: Int {
    if history.is_recorded(given, time) { history.is_recorded(listed, time) }
  } by {
    permutation_map(
      given.filter(fragment => is_entry_at(fragment, time)),
      listed.filter(fragment => is_entry_at(fragment, time)),
      fragment => fragment.fact,
    )
  }
}

// Claims about every history that fits would be empty if none did. So here is one that does: a
// counter that had one amount added, and was then backed up.
pub proof fn some_history_fits(
  entry: Fragment,
  backup: Fragment,
  opening: i128,
  amount: Int,
  closing: i128,
) {
  require entry.fact == :added(amount), backup.fact == :held(:number(closing))
  require entry.at <= backup.at, opening + amount == closing

  spec real = History { first: :number(opening), changes: [(entry.at.micros(), :number(closing))] }
  claim real.matches_backups([entry, backup])
  claim every time: Int { real.is_recorded([entry, backup], time) } by {
    spec entries = entries_at([entry, backup], time)
    spec values: List<Value> = if time == entry.at.micros() {
      [:number(opening), :number(closing)]
    } else {
      [real.at(time)]
    }

    spec order = Replay { entries, values }
    prove order.is_of(entries)
      and order.first() == real.at(time - 1)
      and order.last() == real.at(time)
  }
}
