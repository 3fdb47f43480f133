// Works out what every order of a tie can do, when each of its entries states a new value.
//
// The values are the nodes of a graph, and each `changed` entry is an edge. An order that connects
// uses each edge once, in one trail from the starting value and then one from each value that's
// set. As with an Euler trail, counting edges tells where those can start and end, so no order has
// to be tried.

import graph { UnionFind }
import ./effect { Route }
import ./facts { Fact, Value }
import ./possible { Possible }

// `surplus` is how many more entries end at this value than start from it. An island is a connected
// part of the graph.
data Node { value: Value, surplus: Int = 0, is_set: Bool = false, island: Int = 0 }

pub fn routes(entries: [Fact]) -> List<Route> {
  nodes = nodes_of(entries)

  // Only the starting value can be left more often than it's reached, and then only once.
  shortfall = nodes.sum(node => max(-node.surplus, 0))
  if shortfall > 1 { return [] }

  // Only the first trail can visit an island where no value is set.
  set_islands = Set.of(nodes.filter(node => node.is_set).map(node => node.island))
  stranded = nodes.filter(node => not set_islands.has(node.island))
  if stranded.any(node => node.island != stranded[0].island) { return [] }

  candidates = if stranded.is_empty() { nodes[..] } else { stranded[..] }
  starts = candidates.filter(node => shortfall == 0 or node.surplus < 0)
  if starts.is_empty() { return [] }

  // If any value is set, the last trail starts from one of those.
  ends = nodes.filter(node => {
    node.surplus > 0 and (set_islands.is_empty() or set_islands.has(node.island))
  })

  if shortfall == 1 or (not stranded.is_empty() and not set_islands.is_empty()) {
    return [Route { before: values_of(starts), after: values_of(ends) }]
  }

  // Nothing depends on the first trail, so an order can start at any node and come back to it.
  var found = nodes.map(node => Route { before: values_of([node]), after: values_of([node]) })
  if not set_islands.is_empty() {
    found.push(Route { before: Possible.anything(), after: values_of(ends) })
  }

  found
}

fn nodes_of(entries: [Fact]) -> List<Node> {
  var values = Set<Value>()
  for entry in entries {
    if entry.old_value() is some(value) { values.add(value) }
    values.add(new_value(entry))
  }

  var nodes = values.map(value => Node { value }), islands = UnionFind.new()
  for entry in entries {
    end = position(values, new_value(entry))
    nodes[end].surplus += 1
    if entry.old_value() is some(value) {
      start = position(values, value)
      nodes[start].surplus -= 1
      _ = islands.union(start, end)
    } else {
      nodes[end].is_set = true
    }
  }

  for index, edit node in nodes { node.island = islands.find(index) }
  nodes
}

fn new_value(entry: Fact) -> Value {
  entry.new_value() else panic("a tie with amounts is searched, and not matched")
}

fn position(values: Set<Value>, value: Value) -> Int {
  values.position(value) else panic("every value of the tie has a node")
}

fn values_of(nodes: [Node]) -> Possible { Possible.one_of(nodes.map(node => node.value)) }
