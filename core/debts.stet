// What a field's ties have borrowed, and so what its findings have to cite from other fields.

import ./facts { Field }
import ./grounds { Excerpt, Grounds, Ledger, Part }
import ./needs { Needs }

// What one field's ties have borrowed. `for_order_only` has the grounds of ties whose order changes
// no value, by their positions.
pub type Debts {
  fields: Frozen<List<Field>>,
  trail: Int,
  owed: Ledger,
  for_order_only: Map<Size, Grounds> = Map(),
  pub needs: Frozen<Needs>? = none,
}

// `starts` has the position of each tie that can borrow.
pub fn Debts.new(take fields: Frozen<List<Field>>, trail: Int, take starts: List<Size>) -> Debts {
  Debts { fields, trail, owed: Ledger(starts) }
}

pub fn Debts.add(edit self, start: Size, grounds: Grounds) { @owed.add(start, grounds) }

pub fn Debts.add_for_order(edit self, start: Size, take grounds: Grounds) {
  @for_order_only[start] = grounds
}

// What the tie at `start` has borrowed, if its order changes no moment's value.
pub fn Debts.only_for_order(self, start: Size) -> Grounds? { copy @for_order_only.get(start) }

// The same field with no debts, and with ties that can borrow at these positions.
pub fn Debts.afresh(self, take starts: List<Size>) -> Debts { Debts(@fields, @trail, starts) }

// The fragments in `start..end`, and all that their ties have borrowed.
pub fn Debts.grounds_of(self, start: Size, end: Size) -> Grounds {
  var found = @owed.within(start, end)
  found.add(Grounds.of(@trail, start, end))
  found
}

// What a tie's order has to cite besides its own fragments, which are those in `start..end`. It
// rests on those in `around`.
pub fn Debts.for_order(
  self,
  start: Size,
  end: Size,
  around: (Size, Size),
  is_settled: Bool,
) -> List<Excerpt> {
  var found = @grounds_of(around.0, around.1)
  if @for_order_only.get(start) is some(more) { found.add(more) }
  if found.parts.size == 1 { return [] }
  if is_settled { @meet_needs(edit found, start, end) }
  @excerpts(found, start, end)
}

// The same for any other finding. It may rest on more, such as the ties that put it in doubt. One
// that a caller must be able to work out again, such as a known value, also `meets_needs`.
pub fn Debts.along_with(
  self,
  start: Size,
  end: Size,
  more: Grounds,
  meets_needs: Bool,
) -> List<Excerpt> {
  var found = @owed.within(start, end)
  found.add(more)
  if meets_needs and not found.parts.is_empty() { @meet_needs(edit found, start, end) }
  @excerpts(found, start, end)
}

pub fn Debts.grounds_in(self, excerpts: [Excerpt]) -> Grounds {
  var found = Grounds()
  for excerpt in excerpts {
    trail = @fields.value.partition_point(field => field < excerpt.field)
    found.add(Grounds.of(trail, excerpt.start, excerpt.end))
  }

  found
}

// Adds what it takes to work a finding out again, along with the fragments in `start..end`.
fn Debts.meet_needs(self, edit grounds: Grounds, start: Size, end: Size) {
  needs = @needs else return
  grounds.add(Grounds.of(@trail, start, end))
  needs.meet(edit grounds)
}

// Leaves out this field's fragments in `start..end`.
fn Debts.excerpts(self, grounds: Grounds, start: Size, end: Size) -> List<Excerpt> {
  var parts = List<Part>()
  for part in grounds.parts {
    if part.trail != @trail {
      parts.push(part)
      continue
    }

    if part.start < start { parts.push(Part { ..part, end: start }) }
    if part.end > end { parts.push(Part { ..part, start: end }) }
  }

  parts.map(part => Excerpt { field: @fields.value[part.trail], start: part.start, end: part.end })
}
