// Which of a tie's entries must come before which, by their rows' numbers and by lent orders.

import graph { Graph }
import ./chain { Run }
import ./facts { Fragment }
import ./walk

// An audit row, as the record's other fields know it.
pub data Row { id: Text, sequence: Int? }

// Rows that share a timestamp, from first to last.
pub type RowOrder = Frozen<List<Row>>

// The first nodes are a tie's entries. Then come the rows that only the orders name, and a node
// between each number and the next, which saves joining every pair. `paths` has each order's nodes.
data RowGraph { graph: Graph, paths: List<List<Int>> }

fn RowGraph.of(entries: [Fragment], orders: [RowOrder]) -> RowGraph {
  var sequences = entries.map(entry => entry.sequence()), nodes = Map<Text, Int>()
  if not orders.is_empty() {
    for node, entry in entries {
      if entry.source != :single { nodes[entry.id] = node }
    }
  }

  var paths = List<List<Int>>(), edges = List<(Int, Int)>()
  for order in orders {
    var path = List<Int>()
    for row in order.value {
      node = nodes.get_or_insert(row.id, sequences.size)
      if node == sequences.size { sequences.push(row.sequence) }
      if path.last() is some(previous) { edges.push((previous, node)) }
      path.push(node)
    }

    paths.push(path)
  }

  var numbered = List<(Int, Int)>(), node_count = sequences.size
  for node, sequence in sequences {
    if sequence is some(number) { numbered.push((number, node)) }
  }

  numbered.sort_by_int(each => each.0)
  for equals in numbered.chunks_by(each => each.0) {
    for (_, node) in equals {
      if node_count > sequences.size { edges.push((node_count - 1, node)) }
      edges.push((node, node_count))
    }

    node_count += 1
  }

  RowGraph { graph: Graph.from_edges(node_count, edges) else panic("too many rows at once"), paths }
}

// Says which of these orders can't be true together. Where two oppose each other outright, they
// alone are blamed for the circles that they're in.
pub fn opposed(orders: [RowOrder]) -> List<Bool> {
  suspects = in_circles(orders, List.filled_by(orders.size, index => index))
  var is_opposed = List.filled(orders.size, false)
  for one in suspects {
    is_opposed[one] = suspects.any(other => not in_circles(orders, [one, other]).is_empty())
  }

  for index in in_circles(orders, suspects.filter(each => not is_opposed[each])) {
    is_opposed[index] = true
  }

  is_opposed
}

// Returns those of the chosen orders that help to put a row before itself.
fn in_circles(orders: [RowOrder], chosen: [Int]) -> List<Int> {
  // Each order agrees with the numbers by itself.
  if chosen.size < 2 { return [] }
  rows = RowGraph.of([], chosen.map(index => orders[index]))
  circles = rows.graph.strongly_connected_components().labels
  rows.orders_with((row, next) => circles[row] == circles[next]).map(index => chosen[index])
}

// Returns the orders that go from one row straight to another in this way.
fn RowGraph.orders_with(self, is_wanted: fn(Int, Int) -> Bool) -> List<Int> {
  var found = List<Int>()
  for index, path in @paths {
    if any turn in 1..path.size { is_wanted(path[turn - 1], path[turn]) } { found.push(index) }
  }

  found
}

// `positions` lists the entries in one of the orders that remain, and an entry's place in that list
// is its turn. Which order it is depends on the ids, so nothing may be concluded from it.
// `used_orders` has the lent orders that help to put one entry before another.
//
// `spots` has each turn's node. The edges are sorted, and each leads to a higher node.
pub type Precedence {
  pub readonly positions: List<Int>,
  pub readonly used_orders: List<Int>,
  spots: List<Int>,
  node_count: Size,
  edges: List<(Int, Int)>,
}

// The orders must agree with each other, and with the numbers.
pub fn Precedence.of(entries: [Fragment], orders: [RowOrder]) -> Precedence {
  rows = RowGraph.of(entries, orders)
  var nodes = rows.graph.reverse_toposort() catch _ { panic("orders that oppose aren't lent") }
  nodes.reverse()
  var ranks = List.filled(nodes.size, 0)
  for rank, node in nodes { ranks[node] = rank }

  var positions = List<Int>(), edges = List<(Int, Int)>()
  for rank, node in nodes {
    if node < entries.size { positions.push(node) }
    for next in rows.graph.successors(node) { edges.push((rank, ranks[next])) }
  }

  spots = positions.map(position => ranks[position])
  is_entry = List.filled(entries.size, true)
  (follows, precedes) = (rows.graph.descendants(is_entry), rows.graph.ancestors(is_entry))
  used_orders = rows.orders_with((row, next) => follows[row] and precedes[next])
  Precedence { positions, used_orders, spots, node_count: nodes.size, edges }
}

pub fn Precedence.size(self) -> Size { @positions.size }

// For each turn, the highest mark among the entries that must come before it, or -1.
pub fn Precedence.highest_before(self, mark: fn(Int) -> Int) -> List<Int> {
  var marks = List.filled(@node_count, -1), highest = List.filled(@node_count, -1)
  for turn, spot in @spots { marks[spot] = mark(turn) }
  for (node, next) in @edges {
    highest[next] = max(highest[next], max(highest[node], marks[node]))
  }

  @spots.map(spot => highest[spot])
}

// For each turn, the latest that must come before it, or -1.
pub fn Precedence.latest_before(self) -> List<Int> { @highest_before(turn => turn) }

// For each turn, the earliest that must come after it, or the number of turns.
pub fn Precedence.earliest_after(self) -> List<Int> {
  var turns = List.filled(@node_count, @size()), earliest = List.filled(@node_count, Int(@size()))
  for turn, spot in @spots { turns[spot] = turn }
  for (node, next) in reverse @edges {
    earliest[node] = min(earliest[node], min(earliest[next], turns[next]))
  }

  @spots.map(spot => earliest[spot])
}

// Returns the turns in an order that remains, and in which ids only decide between equal facts.
pub fn Precedence.by_facts(self, entries: [Fragment]) -> List<Int> {
  var is_entry = List.filled(@node_count, false), depths = List.filled(@node_count, 0)
  for spot in @spots { is_entry[spot] = true }
  for (node, next) in @edges {
    depths[next] = max(depths[next], depths[node] + Int(is_entry[node]))
  }

  List.filled_by(@size(), turn => turn).sorted_by(turn => {
    position = @positions[turn]
    (depths[@spots[turn]], walk.sort_key(entries[position].fact), position)
  })
}

// Whether this order of all the turns is one of those that remain.
pub fn Precedence.allows(self, order: [Int]) -> Bool {
  var places = List.filled(@size(), 0)
  for place, turn in order { places[turn] = place }
  highest = @highest_before(turn => places[turn])
  order.all(turn => highest[turn] < places[turn])
}

// Splits the turns into stages, each of which comes wholly before the next. An entry whose place is
// the same in every order is a stage by itself.
pub fn Precedence.stages(self, entries: [Fragment]) -> List<Run> {
  is_fixed = @fixed_turns()
  var found = List<Run>(), start = 0
  for end in 1..=@size() {
    if end < @size() and not is_fixed[end - 1] and not is_fixed[end] { continue }
    if @positions[start..end].all(position => entries[position].sequence() is not none) {
      for turn in start + 1..end {
        if entries[@positions[turn]].source == entries[@positions[start]].source { continue }
        found.push(Run { start, end: turn })
        start = turn
      }
    }

    found.push(Run { start, end })
    start = end
  }

  found
}

// A turn follows all the earlier ones if each of them must precede some turn that's no later.
fn Precedence.fixed_turns(self) -> List<Bool> {
  var is_fixed = List<Bool>(), furthest = 0, nearest = Int(@size())
  for turn, after in @earliest_after() {
    is_fixed.push(furthest <= turn)
    furthest = max(furthest, after)
  }

  for turn, before in reverse @latest_before() {
    if nearest < turn { is_fixed[turn] = false }
    nearest = min(nearest, before)
  }

  is_fixed
}

// What it says of one stage's entries.
pub fn Precedence.within(self, stage: Run) -> Precedence {
  (first, last) = (@spots[stage.start], @spots[stage.end - 1])
  start = @edges.partition_point(edge => edge.0 < first)
  end = @edges.partition_point(edge => edge.0 < last)
  inside = @edges[start..end].filter(edge => edge.1 <= last)
  Precedence {
    positions: @positions[stage.start..stage.end],
    used_orders: [],
    spots: @spots[stage.start..stage.end].map(spot => spot - first),
    node_count: last + 1 - first,
    edges: inside.map(edge => (edge.0 - first, edge.1 - first)),
  }
}
