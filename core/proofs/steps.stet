// Why each step allows what really happened during it.

part of steps

proof fn counter_moves_by_total(order: Replay, entries: [Fact]) {
  require order.is_of(entries), entries.size > 0
  require every entry in entries { entry is :added(_) | :changed(:number(_), :number(_)) }
  claim order.first() is :number(first)
    and order.last() is :number(last)
    and last == first + entries.sum(entry => movement(entry))

  counter_moves(order, entries.size)
}

proof fn counter_moves(order: Replay, placed: Int) {
  require order.connects(), 0 < placed <= order.entries.size
  require every entry in order.entries { entry is :added(_) | :changed(:number(_), :number(_)) }
  claim order.first() is :number(first)
    and order.values[placed] is :number(last)
    and last == first + order.entries[..placed].sum(entry => movement(entry))

  decreases placed

  if placed > 1 { counter_moves(order, placed - 1) }
}

// A fragment's place, as one number.
pub spec fn rank(fragment: Fragment) -> Int {
  2 * fragment.at.micros() + Int(fragment.fact is :held(_))
}

pub spec fn Step.rank(self) -> Int { 2 * @span.first + Int(@kind == :held) }

pub spec fn is_in_order(fragments: [Fragment]) -> Bool {
  every later in 0..fragments.size {
    every index in 0..later { rank(fragments[index]) <= rank(fragments[later]) }
  }
}

spec fn states_two_values(facts: [Fact]) -> Bool {
  any one in facts {
    any other in facts { one.new_value() != other.new_value() }
  }
}

// Whether amounts alone only shift a number, and a lone entry only leads to the value it states.
spec fn is_tight(effect: Effect, entries: [Fact]) -> Bool {
  (if entries.size > 0 and every entry in entries { entry is :added(_) } {
    effect is :shift(total) and total == entries.sum(entry => movement(entry))
  }) and if entries is [:changed(_, value) | :set(value)] { only_leads_to(effect, value) }
}

pub spec fn only_leads_to(effect: Effect, value: Value) -> Bool {
  effect is :routes(routes) and every route in routes {
    every after: Value {
      if route.after.has(after) { after == value }
    }
  }
}

// Whether it says no more than this group of entries, or of backups, does.
pub spec fn Step.is_made_of(self, group: [Fragment]) -> Bool {
  facts = group.map(fragment => fragment.fact)
  @span.first == @span.last
    and @instants.last == @span.last
    and (if facts is [only] { @bounds.is_tight(only) })
    and (if facts is [:held(value)] { only_leads_to(@effect, value) })
    and (@kind == :held or is_tight(@effect, facts))
    and @instants.first == @span.first - Int(@kind == :entries)
    and if @kind == :held {
      (every fact in facts { @bounds.takes_in(fact) })
        and (every value: Value {
          if facts.has(:held(value)) { @effect.allows(value, value) }
        })
        and (@caveat != :disputed or states_two_values(facts))
    } else {
      @caveat != :disputed
        and if @lineup is none {
          @effect.allows_all(facts) and every order: Replay {
            if order.is_of(facts) {
              @bounds.before.has(order.first()) and @bounds.after.has(order.last())
            }
          }
        } else {
          group.size > 1 and any entry in group { entry.source != :single }
        }
    }
}

pub spec fn Step.is_lull_in(self, fragments: [Fragment]) -> Bool {
  @start == @end <= fragments.size
    and @effect is :unchanged
    and @caveat == :clear
    and @bounds.before.unlisted == :anything
    and @bounds.after.unlisted == :anything
    and @span.first - 1 <= @instants.first <= @span.first <= @span.last
    and @span.last - 1 <= @instants.last <= @span.last
    and @instants.first <= @instants.last
    and history.is_quiet(fragments, @instants.first, @instants.last)
}

pub spec fn Step.is_group_in(self, fragments: [Fragment]) -> Bool {
  @start < @end <= fragments.size
    and (every index, fragment in fragments {
      (@start <= index < @end) == (rank(fragment) == @rank())
    })
    and @is_made_of(fragments[@start..@end])
}

pub spec fn Step.is_in(self, fragments: [Fragment]) -> Bool {
  if @kind == :lull { @is_lull_in(fragments) } else { @is_group_in(fragments) }
}

pub spec fn Step.precedes(self, next: Step) -> Bool {
  (@kind == :lull) != (next.kind == :lull)
    and next.start == @end
    and next.instants.first == @instants.last
    and next.span.first == @span.last + Int(@kind == :held)
}

spec fn is_chain(steps: [Step], fragments: [Fragment]) -> Bool {
  (every step in steps { step.is_in(fragments) })
    and (every index in 1..steps.size { steps[index - 1].precedes(steps[index]) })
    and if steps.size > 0 {
      steps[0].kind == :lull and steps[0].start == 0 and steps[0].instants.first == Int.min_value()
    }
}

// Whether these steps are the fragments, laid out with a lull around each group.
pub spec fn is_row(steps: [Step], fragments: [Fragment]) -> Bool {
  is_chain(steps, fragments)
    and steps.size > 0
    and steps[steps.size - 1].kind == :lull
    and steps[steps.size - 1].end == fragments.size
}

// The same for the fragments before `start`, without the lull that follows them.
spec fn is_begun(
  steps: [Step],
  fragments: [Fragment],
  start: Int,
  quiet_from: Int,
  since: Int,
) -> Bool {
  is_chain(steps, fragments)
    and if steps.size == 0 {
      start == 0 and quiet_from == Int.min_value() and since == quiet_from
    } else {
      latest = steps[steps.size - 1]
      latest.kind != :lull
        and latest.end == start
        and since == latest.span.last
        and quiet_from == since + Int(latest.kind == :held)
    }
}

pub spec fn Step.is_bounded(self, past: History) -> Bool {
  @bounds.before.has(past.at(@instants.first)) and @bounds.after.has(past.at(@instants.last))
}

// Whether it allows what a history did.
pub spec fn Step.allows(self, past: History) -> Bool {
  @effect.allows(past.at(@instants.first), past.at(@instants.last))
    and @is_bounded(past)
    and @caveat != :disputed
}

pub proof fn step_allows_history(step: Step, fragments: [Fragment], past: History) {
  require step.is_in(fragments), past.is_candidate(fragments)
  require step.kind == :held or past.is_recorded_during(fragments, step.span)
  claim step.allows(past)

  match step.kind {
    :lull => history.stays_while_quiet(past, fragments, step.instants.first, step.instants.last)
    :entries => { group_is_entries(step, fragments) }
    :held => {}
  }
}

pub proof fn group_is_entries(step: Step, fragments: [Fragment]) {
  require step.is_in(fragments), step.kind == :entries

  spec time = step.span.last
  spec group = fragments[step.start..step.end]
  claim fragments.filter(fragment => history.is_entry_at(fragment, time)) == group
  claim history.entries_at(fragments, time) == group.map(fragment => fragment.fact)
  claim step.lineup is none or not history.has_no_tied_rows(fragments)

  prove fragments[..step.start].filter(fragment => history.is_entry_at(fragment, time)).size == 0
  prove fragments[step.end..].filter(fragment => history.is_entry_at(fragment, time)).size == 0
}

// Returns the index of the step that has a fragment, among those up to `last`.
pub spec fn step_with(row: [Step], position: Int, last: Int) -> Int {
  decreases last

  if last <= 0 or last >= row.size or row[last].start <= position {
    last
  } else {
    step_with(row, position, last - 1)
  }
}

pub proof fn fragment_has_step(row: [Step], fragments: [Fragment], position: Int, last: Int) {
  require is_row(row, fragments), 0 <= last < row.size, 0 <= position < row[last].end

  spec index = step_with(row, position, last)
  claim 0 <= index <= last and row[index].start <= position < row[index].end

  decreases last

  if row[last].start > position { fragment_has_step(row, fragments, position, last - 1) }
}

pub proof fn entries_have_step(row: [Step], fragments: [Fragment], time: Int) {
  require is_row(row, fragments), history.entries_at(fragments, time).size > 0
  claim any step in row {
    step.kind == :entries
      and step.span.last == time
      and step.end - step.start == history.entries_at(fragments, time).size
  }

  if fragments.find_where(fragment => history.is_entry_at(fragment, time)) is some(position) {
    fragment_has_step(row, fragments, position, row.size - 1)
    spec step = row[step_with(row, position, row.size - 1)]
    group_is_entries(step, fragments)
  }
}
