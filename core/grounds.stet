// The evidence that a lent order rests on, in any of a record's fields.
//
// One order can rest on a million earlier ones, so evidence is kept by position, and never copied.

import ./facts { Field }

// The fragments in `start..end` of one field's trail, which is given by the field's index in
// its record.
pub data Part { trail: Int, start: Size, end: Size }

// There's at most one part of each trail, since a declaration would deny any entry that's skipped.
pub type Grounds { pub readonly parts: List<Part> }

pub fn Grounds.new() -> Grounds { Grounds { parts: [] } }

pub fn Grounds.of(trail: Int, start: Size, end: Size) -> Grounds {
  Grounds { parts: [Part { trail, start, end }] }
}

pub fn Grounds.add(edit self, other: Grounds) {
  for part in other.parts {
    index = @parts.partition_point(each => each.trail < part.trail)
    if edit @parts.get(index) is some(same) and same.trail == part.trail {
      same.start = min(same.start, part.start)
      same.end = max(same.end, part.end)
    } else {
      @parts.insert(index, part)
    }
  }
}

// Those in `start..end` of one field's fragments, in order of time.
pub data Excerpt { field: Field, start: Size, end: Size }

// What one field's ties have borrowed. `starts` has the position of each tie that can borrow.
//
// `tree` is a segment tree: its second half has each tie's grounds, and item n joins 2n and 2n + 1.
// `for_order_only` has those of ties whose order changes no value, by their positions.
pub type Debts {
  fields: Frozen<List<Field>>,
  trail: Int,
  starts: List<Size>,
  tree: List<Grounds>,
  for_order_only: Map<Size, Grounds>,
}

pub fn Debts.new(take fields: Frozen<List<Field>>, trail: Int, take starts: List<Size>) -> Debts {
  tree = List.filled(2 * starts.size, Grounds())
  Debts { fields, trail, starts, tree, for_order_only: Map() }
}

pub fn Debts.add(edit self, start: Size, grounds: Grounds) {
  var node = @leaf_from(start)
  while node > 0 {
    @tree[node].add(grounds)
    node /= 2
  }
}

pub fn Debts.add_for_order(edit self, start: Size, take grounds: Grounds) {
  @for_order_only[start] = grounds
}

// What the tie at `start` has borrowed, if its order changes no moment's value.
pub fn Debts.only_for_order(self, start: Size) -> Grounds? { copy @for_order_only.get(start) }

// The same field with no debts, and with ties that can borrow at these positions.
pub fn Debts.afresh(self, take starts: List<Size>) -> Debts { Debts(@fields, @trail, starts) }

fn Debts.leaf_from(self, position: Size) -> Int {
  @starts.size + @starts.partition_point(start => start < position)
}

// What the ties among the fragments in `start..end` have borrowed.
fn Debts.within(self, start: Size, end: Size) -> Grounds {
  var found = Grounds(), low = @leaf_from(start), high = @leaf_from(end)
  while low < high {
    if low % 2 == 1 { found.add(@tree[low]) }
    if high % 2 == 1 { found.add(@tree[high - 1]) }
    low = (low + 1) / 2
    high /= 2
  }

  found
}

// The fragments in `start..end`, and all that their ties have borrowed.
pub fn Debts.grounds_of(self, start: Size, end: Size) -> Grounds {
  var found = @within(start, end)
  found.add(Grounds.of(@trail, start, end))
  found
}

// What a finding has to cite besides its own fragments, which are those in `start..end`.
pub fn ordered_by(debts: Frozen<Debts>?, start: Size, end: Size) -> List<Excerpt> {
  owed = debts else return []
  owed.excerpts(owed.within(start, end), start, end)
}

// The same for the order of a tie, which has the fragments in `start..end`, and rests on those in
// `around`.
pub fn Debts.for_order(self, start: Size, end: Size, around: (Size, Size)) -> List<Excerpt> {
  var found = @grounds_of(around.0, around.1)
  if @for_order_only.get(start) is some(more) { found.add(more) }
  if found.parts.size == 1 { [] } else { @excerpts(found, start, end) }
}

// The same for a value that rests on more, such as the other ties that put it in doubt.
pub fn Debts.along_with(self, start: Size, end: Size, more: Grounds) -> List<Excerpt> {
  var found = @within(start, end)
  found.add(more)
  @excerpts(found, start, end)
}

// Leaves out this field's fragments in `start..end`.
fn Debts.excerpts(self, grounds: Grounds, start: Size, end: Size) -> List<Excerpt> {
  var parts = List<Part>()
  for part in grounds.parts {
    if part.trail != @trail {
      parts.push(part)
      continue
    }

    if part.start < start { parts.push(Part { ..part, end: start }) }
    if part.end > end { parts.push(Part { ..part, start: end }) }
  }

  parts.map(part => Excerpt { field: @fields.value[part.trail], start: part.start, end: part.end })
}
