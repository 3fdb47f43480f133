// The evidence that a lent order rests on, in any of a record's fields.
//
// One order can rest on a million earlier ones, so evidence is kept by position, and never copied.

import ./facts { Field }

// The fragments in `start..end` of one field's trail, which is given by the field's index in
// its record.
pub data Part { trail: Int, start: Size, end: Size }

// There's at most one part of each trail, since a declaration would deny any entry that's skipped.
pub type Grounds { pub readonly parts: List<Part> }

pub fn Grounds.new() -> Grounds { Grounds { parts: [] } }

pub fn Grounds.of(trail: Int, start: Size, end: Size) -> Grounds {
  Grounds { parts: [Part { trail, start, end }] }
}

pub fn Grounds.add(edit self, other: Grounds) {
  for part in other.parts {
    index = @parts.partition_point(each => each.trail < part.trail)
    if edit @parts.get(index) is some(same) and same.trail == part.trail {
      same.start = min(same.start, part.start)
      same.end = max(same.end, part.end)
    } else {
      @parts.insert(index, part)
    }
  }
}

// Those in `start..end` of one field's fragments, in order of time.
pub data Excerpt { field: Field, start: Size, end: Size }

// Whether citing both lists would skip some of a field's fragments. The others are in order.
pub fn skips_between(excerpts: [Excerpt], others: [Excerpt]) -> Bool {
  excerpts.any(excerpt => {
    same = others.filter(other => other.field == excerpt.field)
    not same.is_empty() and (excerpt.end < same[0].start or same[same.size - 1].end < excerpt.start)
  })
}

// Grounds for some of one field's ties. `starts` has their positions, in order.
//
// `tree` is a segment tree: its second half has each tie's grounds, and item n joins 2n and 2n + 1.
type Ledger { starts: List<Size>, tree: List<Grounds> }

fn Ledger.new(take starts: List<Size>) -> Ledger {
  Ledger { tree: List.filled(2 * starts.size, Grounds()), starts }
}

fn Ledger.add(edit self, start: Size, grounds: Grounds) {
  var node = @leaf_from(start)
  while node > 0 {
    @tree[node].add(grounds)
    node /= 2
  }
}

fn Ledger.leaf_from(self, position: Size) -> Int {
  @starts.size + @starts.partition_point(start => start < position)
}

// Joins the grounds of the ties among the fragments in `start..end`.
fn Ledger.within(self, start: Size, end: Size) -> Grounds {
  var found = Grounds(), low = @leaf_from(start), high = @leaf_from(end)
  while low < high {
    if low % 2 == 1 { found.add(@tree[low]) }
    if high % 2 == 1 { found.add(@tree[high - 1]) }
    low = (low + 1) / 2
    high /= 2
  }

  found
}

// A finding that cites the tie at this position can only be worked out again with these grounds.
pub data Need { trail: Int, position: Size, grounds: Grounds }

// The same for one or more ties, in order, whose need is shared with other trails.
pub data SharedNeed { trail: Int, positions: List<Size>, grounds: Frozen<Grounds> }

// All of a record's needs.
pub type Needs { by_trail: Map<Int, Ledger>, shared: Map<Int, List<SharedNeed>> }

// Each trail's shared needs are in order.
pub fn Needs.of(all: [Need], shared: [SharedNeed]) -> Needs {
  var by_trail = Map<Int, Ledger>()
  for trail, own in all.group_by(need => need.trail) {
    var ledger = Ledger(own.map(need => need.position).sorted())
    for need in own { ledger.add(need.position, need.grounds) }
    by_trail[trail] = ledger
  }

  Needs { by_trail, shared: shared.group_by(need => need.trail) }
}

// Adds what the ties among these grounds need, and then what those that this takes in do.
fn Needs.meet(self, edit grounds: Grounds) {
  loop {
    before = copy grounds.parts
    for part in before {
      if @by_trail.get(part.trail) is some(own) { grounds.add(own.within(part.start, part.end)) }
      shared = @shared.get(part.trail) else continue
      start = shared.partition_point(need => need.positions[need.positions.size - 1] < part.start)
      end = shared.partition_point(need => need.positions[0] < part.end)
      for need in shared[start..end] {
        next = need.positions[need.positions.partition_point(position => position < part.start)]
        if next < part.end { grounds.add(need.grounds.value) }
      }
    }

    if grounds.parts == before { return }
  }
}

// What one field's ties have borrowed. `for_order_only` has the grounds of ties whose order changes
// no value, by their positions.
pub type Debts {
  fields: Frozen<List<Field>>,
  trail: Int,
  owed: Ledger,
  for_order_only: Map<Size, Grounds> = Map(),
  pub needs: Frozen<Needs>? = none,
}

// `starts` has the position of each tie that can borrow.
pub fn Debts.new(take fields: Frozen<List<Field>>, trail: Int, take starts: List<Size>) -> Debts {
  Debts { fields, trail, owed: Ledger(starts) }
}

pub fn Debts.add(edit self, start: Size, grounds: Grounds) { @owed.add(start, grounds) }

pub fn Debts.add_for_order(edit self, start: Size, take grounds: Grounds) {
  @for_order_only[start] = grounds
}

// What the tie at `start` has borrowed, if its order changes no moment's value.
pub fn Debts.only_for_order(self, start: Size) -> Grounds? { copy @for_order_only.get(start) }

// The same field with no debts, and with ties that can borrow at these positions.
pub fn Debts.afresh(self, take starts: List<Size>) -> Debts { Debts(@fields, @trail, starts) }

// The fragments in `start..end`, and all that their ties have borrowed.
pub fn Debts.grounds_of(self, start: Size, end: Size) -> Grounds {
  var found = @owed.within(start, end)
  found.add(Grounds.of(@trail, start, end))
  found
}

// What a tie's order has to cite besides its own fragments, which are those in `start..end`. It
// rests on those in `around`.
pub fn Debts.for_order(
  self,
  start: Size,
  end: Size,
  around: (Size, Size),
  is_settled: Bool,
) -> List<Excerpt> {
  var found = @grounds_of(around.0, around.1)
  if @for_order_only.get(start) is some(more) { found.add(more) }
  if found.parts.size == 1 { return [] }
  if is_settled { @meet_needs(edit found, start, end) }
  @excerpts(found, start, end)
}

// The same for any other finding. It may rest on more, such as the ties that put it in doubt.
pub fn Debts.along_with(
  self,
  start: Size,
  end: Size,
  more: Grounds,
  is_known: Bool,
) -> List<Excerpt> {
  var found = @owed.within(start, end)
  found.add(more)
  if is_known and not found.parts.is_empty() { @meet_needs(edit found, start, end) }
  @excerpts(found, start, end)
}

pub fn Debts.grounds_in(self, excerpts: [Excerpt]) -> Grounds {
  var found = Grounds()
  for excerpt in excerpts {
    trail = @fields.value.partition_point(field => field < excerpt.field)
    found.add(Grounds.of(trail, excerpt.start, excerpt.end))
  }

  found
}

// Adds what it takes to work a finding out again, along with the fragments in `start..end`.
fn Debts.meet_needs(self, edit grounds: Grounds, start: Size, end: Size) {
  needs = @needs else return
  grounds.add(Grounds.of(@trail, start, end))
  needs.meet(edit grounds)
}

// Leaves out this field's fragments in `start..end`.
fn Debts.excerpts(self, grounds: Grounds, start: Size, end: Size) -> List<Excerpt> {
  var parts = List<Part>()
  for part in grounds.parts {
    if part.trail != @trail {
      parts.push(part)
      continue
    }

    if part.start < start { parts.push(Part { ..part, end: start }) }
    if part.end > end { parts.push(Part { ..part, start: end }) }
  }

  parts.map(part => Excerpt { field: @fields.value[part.trail], start: part.start, end: part.end })
}
