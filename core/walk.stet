// Looks for one order of a tie that leads from one value to another.
//
// That's far less work than finding all that its orders can do, so it often succeeds on a tie
// that's too large to search.

import ./facts { Fact, Value }
import ./search { Budget }

pub fn connects(entries: [Fact], first: Value, last: Value, edit budget: Budget) -> Bool {
  var walk = Walk.of(entries, first), untried = 0
  while walk.path.size < entries.size or walk.value != last {
    if walk.next_kind(untried, edit budget) is some(kind) {
      walk.advance(kind)
      untried = 0
    } else {
      undone = walk.retreat() else return false
      untried = undone + 1
    }
  }

  true
}

data Turn { kind: Int, before: Value }

// `kinds` has each distinct entry: changes, then sets, then amounts. They're sorted so that the
// budget runs out at the same point, whatever the entries' ids. `left` counts the unused copies.
type Walk { kinds: List<Fact>, left: List<Int>, path: List<Turn>, value: Value }

fn Walk.of(entries: [Fact], take value: Value) -> Walk {
  var copies = Map<Fact, Int>()
  for entry in entries { copies.increment(entry) }
  kinds = copies.keys().sorted_by(kind => sort_key(kind))
  Walk { left: kinds.map(kind => copies[kind]), kinds, path: [], value }
}

fn sort_key(entry: Fact) -> (Int, (Int, i128, Str), (Int, i128, Str)) {
  match entry {
    :changed(before, after) => (0, before.sort_key(), after.sort_key())
    :set(after) => (1, after.sort_key(), after.sort_key())
    :added(amount) => (2, (0, amount, ""), (0, 0, ""))
    :held(_) => panic("a tie has only entries")
  }
}

// Returns the first kind, from `untried` on, that can come next.
fn Walk.next_kind(self, untried: Int, edit budget: Budget) -> Int? {
  sets = @kinds.partition_point(kind => kind is :changed(_, _))
  amounts = @kinds.partition_point(kind => kind is not :added(_))
  matching = (
    @kinds[..sets].partition_point(kind => sort_key(kind).1 < @value.sort_key()),
    @kinds[..sets].partition_point(kind => sort_key(kind).1 <= @value.sort_key()),
  )

  // Amounts that come in a row have the same sum in any order, so only one order is tried.
  first_amount = max(amounts, @path.last()?.kind else 0)
  addable = (first_amount, if @value is :number(_) { @kinds.size } else { first_amount })

  for (start, end) in [matching, (sets, amounts), addable] {
    for kind in max(start, untried)..end {
      budget.spend(1)
      if @left[kind] > 0 { return kind }
    }
  }

  none
}

fn Walk.advance(edit self, kind: Int) {
  after: Value = match (@value, @kinds[kind]) {
    (:number(number), :added(amount)) => :number(number + amount)
    (_, entry) => entry.new_value() else panic("an amount only follows a number")
  }

  @left[kind] -= 1
  @path.push(Turn { kind, before: replace(edit @value, after) })
}

// Undoes the last turn, and returns its kind.
fn Walk.retreat(edit self) -> Int? {
  Turn { kind, before } = try @path.pop()
  @left[kind] += 1
  @value = before
  kind
}
