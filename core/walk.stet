// Looks for one order of a tie that leads from one value to another.
//
// That's far less work than finding all that its orders can do, so it often succeeds on a tie
// that's too large to search.

import ./facts { Fact, Value }
import ./partial { EntryKind }
import ./search { Budget }

// If only some orders remain, `remaining` says which.
pub fn connects(
  entries: [Fact],
  first: Value,
  last: Value,
  edit budget: Budget,
  remaining: [EntryKind]? = none,
) -> Bool {
  var walk = Walk.of(entries, first), untried = 0
  while walk.path.size < entries.size
      or walk.value != last
      or not walk.keeps_to(remaining, edit budget) {
    if walk.next_kind(untried, edit budget) is some(kind) {
      walk.advance(kind)
      untried = 0
    } else {
      undone = walk.retreat() else return false
      untried = undone + 1
    }
  }

  true
}

// An entry that the walk has taken, by its kind, and the value to go back to if that's undone.
data Choice { kind: Int, before: Value }

// A choice takes about as long as this many steps of a search.
const choice_cost = 10

// The most that some amounts can take off a number, and add to it.
data Reach { down: i128 = 0, up: i128 = 0 }

// `kinds` has each distinct entry: changes by their old values, then sets, and then amounts from
// the largest down. That order doesn't depend on the entries' ids, so nor does running out of
// budget.
type Walk {
  kinds: List<Fact>,
  first_set: Int,
  first_amount: Int,

  // For each kind, its unused copies, and the reach of the amounts from there on.
  left: List<Int>,
  reaches: List<Reach>,

  changes_left: Int,
  sets_left: Int,
  path: List<Choice>,
  value: Value,
}

fn Walk.of(entries: [Fact], take value: Value) -> Walk {
  var copies = Map<Fact, Int>()
  for entry in entries { copies.increment(entry) }
  kinds = copies.keys().sorted_by(kind => sort_key(kind))
  left = kinds.map(kind => copies[kind])

  var reaches = List.filled(kinds.size, Reach {}), reach = Reach {}
  for index, kind in reverse kinds {
    :added(amount) = kind else break
    total = i128(amount) * left[index]
    if total < 0 { reach.down -= total } else { reach.up += total }
    reaches[index] = reach
  }

  Walk {
    first_set: kinds.count(kind => kind is :changed(_, _)),
    first_amount: kinds.count(kind => kind is not :added(_)),
    kinds,
    left,
    reaches,
    changes_left: entries.count(entry => entry is :changed(_, _)),
    sets_left: entries.count(entry => entry is :set(_)),
    path: [],
    value,
  }
}

fn Walk.keeps_to(self, remaining: [EntryKind]?, edit budget: Budget) -> Bool {
  kinds = remaining else return true
  partial.has_order_like(@path.map(choice => @kinds[choice.kind]), kinds, edit budget)
}

// An order to try entries in that doesn't depend on their ids.
pub fn sort_key(entry: Fact) -> (Int, (Int, i128, Str), (Int, i128, Str)) {
  match entry {
    :changed(before, after) => (0, before.sort_key(), after.sort_key())
    :set(after) => (1, after.sort_key(), after.sort_key())
    :added(amount) => (2, (0, min(i128(amount), -i128(amount)), ""), (0, amount, ""))
    :held(_) => panic("a tie has only entries")
  }
}

// Returns the first kind, from `untried` on, that can come next.
fn Walk.next_kind(self, untried: Int, edit budget: Budget) -> Int? {
  budget.spend(choice_cost)
  if untried < @first_amount {
    if @unused_change(@value, @value, untried, edit budget) is some(kind) { return kind }
    if @unused(max(@first_set, untried), @first_amount, edit budget) is some(kind) { return kind }
  }

  // Amounts that come in a row have the same sum in any order, so only one order is tried.
  :number(number) = @value else return none
  start = max(max(@first_amount, untried), @path.last()?.kind else 0)
  kind = try @unused(start, @kinds.size, edit budget)
  if @changes_left == 0 or @sets_left > 0 { return kind }

  // These amounts have to lead to a change.
  Reach { down, up } = @reaches[kind]
  _ = try @unused_change(:number(number - down), :number(number + up), 0, edit budget)
  kind
}

// Returns the first unused change, from `untried` on, whose old value is in this range.
fn Walk.unused_change(
  self,
  lowest: Value,
  highest: Value,
  untried: Int,
  edit budget: Budget,
) -> Int? {
  changes = @kinds[..@first_set]
  start = changes.partition_point(kind => sort_key(kind).1 < lowest.sort_key())
  end = changes.partition_point(kind => sort_key(kind).1 <= highest.sort_key())
  @unused(max(start, untried), end, edit budget)
}

fn Walk.unused(self, start: Int, end: Int, edit budget: Budget) -> Int? {
  for kind in start..end {
    if @left[kind] > 0 { return kind }
    budget.spend(1)
  }

  none
}

fn Walk.put_back(edit self, kind: Int, copies: Int) {
  @left[kind] += copies
  if kind < @first_set {
    @changes_left += copies
  } else if kind < @first_amount {
    @sets_left += copies
  }
}

fn Walk.advance(edit self, kind: Int) {
  after: Value = match (@value, @kinds[kind]) {
    (:number(number), :added(amount)) => :number(number + amount)
    (_, entry) => entry.new_value() else panic("an amount only follows a number")
  }

  @put_back(kind, -1)
  @path.push(Choice { kind, before: replace(edit @value, after) })
}

// Undoes the last choice, and returns its kind.
fn Walk.retreat(edit self) -> Int? {
  Choice { kind, before } = try @path.pop()
  @put_back(kind, 1)
  @value = before
  kind
}
