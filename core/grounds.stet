// The evidence that a lent order rests on, in any of a record's fields.
//
// One order can rest on a million earlier ones, so evidence is kept by position, and never copied.

import ./facts { Field }

// The fragments in `start..end` of one field's trail, which is given by the field's index in
// its record.
pub data Part { trail: Int, start: Size, end: Size }

// There's at most one part of each trail, since a declaration would deny any entry that's skipped.
pub type Grounds { pub readonly parts: List<Part> }

pub fn Grounds.new() -> Grounds { Grounds { parts: [] } }

pub fn Grounds.of(trail: Int, start: Size, end: Size) -> Grounds {
  Grounds { parts: [Part { trail, start, end }] }
}

pub fn Grounds.add(edit self, other: Grounds) {
  for part in other.parts {
    index = @parts.partition_point(each => each.trail < part.trail)
    if edit @parts.get(index) is some(same) and same.trail == part.trail {
      same.start = min(same.start, part.start)
      same.end = max(same.end, part.end)
    } else {
      @parts.insert(index, part)
    }
  }
}

// Those in `start..end` of one field's fragments, in order of time.
pub data Excerpt { field: Field, start: Size, end: Size }

// Whether citing both lists would skip some of a field's fragments. The others are in order.
pub fn skips_between(excerpts: [Excerpt], others: [Excerpt]) -> Bool {
  excerpts.any(excerpt => {
    same = others.filter(other => other.field == excerpt.field)
    not same.is_empty() and (excerpt.end < same[0].start or same[same.size - 1].end < excerpt.start)
  })
}

// Grounds for some of one field's ties. `starts` has their positions, in order.
//
// `tree` is a segment tree: its second half has each tie's grounds, and item n joins 2n and 2n + 1.
pub type Ledger { starts: List<Size>, tree: List<Grounds> }

pub fn Ledger.new(take starts: List<Size>) -> Ledger {
  Ledger { tree: List.filled(2 * starts.size, Grounds()), starts }
}

pub fn Ledger.add(edit self, start: Size, grounds: Grounds) {
  var node = @leaf_from(start)
  while node > 0 {
    @tree[node].add(grounds)
    node /= 2
  }
}

fn Ledger.leaf_from(self, position: Size) -> Int {
  @starts.size + @starts.partition_point(start => start < position)
}

// Joins the grounds of the ties among the fragments in `start..end`.
pub fn Ledger.within(self, start: Size, end: Size) -> Grounds {
  var found = Grounds(), low = @leaf_from(start), high = @leaf_from(end)
  while low < high {
    if low % 2 == 1 { found.add(@tree[low]) }
    if high % 2 == 1 { found.add(@tree[high - 1]) }
    low = (low + 1) / 2
    high /= 2
  }

  found
}
