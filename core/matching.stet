// Works out what every order of a tie can do, when each of its entries states a new value.
//
// The values are the nodes of a graph, and each `changed` entry is an edge. An order that connects
// uses each edge once, in one trail from the starting value and then one from each value that's
// set. As with an Euler trail, counting edges tells where those can start and end, so no order has
// to be tried.

part proofs/matching

import graph { UnionFind }
import ./effect { Route }
import ./facts { Fact, Value }
import ./possible { Possible }
import ./replay { Replay }

// `surplus` is how many more entries end at this value than start from it. An island is a connected
// part of the graph.
data Node { value: Value, surplus: Int = 0, is_set: Bool = false, island: Int = 0 }

pub fn routes(entries: [Fact]) -> List<Route> {
  // No order that connects is left out.
  claim every order: Replay {
    if entries.size > 0 and order.is_of(entries) {
      effect.is_routed(order.first(), result, order.last())
    }
  }

  nodes = nodes_of(entries)
  prove every order: Replay {
    if entries.size > 0 and order.is_of(entries) { has_ends(nodes, order.first(), order.last()) }
  } by {
    graph_shows_ends(nodes, entries, order)
  }

  routes_between(nodes)
}

fn routes_between(nodes: [Node]) -> List<Route> {
  claim every first: Value {
    every last: Value {
      if has_ends(nodes, first, last) { effect.is_routed(first, result, last) }
    }
  }

  // Only the starting value can be left more often than it's reached, and then only once.
  shortfall = nodes.sum(node => max(-node.surplus, 0))
  if shortfall > 1 { return [] }

  // Only the first trail can visit an island where no value is set.
  set_islands = Set.of(nodes.filter(node => node.is_set).map(node => node.island))
  prove every island: Int { set_islands.has(island) == has_set(nodes, island) }
  prove set_islands.is_empty() == not any node in nodes { node.is_set }
  prove (shortfall == 0) == every node in nodes { node.surplus >= 0 }
  stranded = nodes.filter(node => not set_islands.has(node.island))
  if stranded.any(node => node.island != stranded[0].island) { return [] }

  candidates = if stranded.is_empty() { nodes[..] } else { stranded[..] }
  starts = candidates.filter(node => shortfall == 0 or node.surplus < 0)
  prove every first: Value {
    every last: Value {
      if has_ends(nodes, first, last) and not stranded.is_empty() { has_node(stranded, first) }
    }
  } by {
    prove nodes.has(stranded[0]) and not has_set(nodes, stranded[0].island)
    if nodes.first_where(node => node.value == first and node.island == stranded[0].island)
        is some(start) {
      prove stranded.has(start)
    }
  }

  prove every first: Value {
    every last: Value {
      if has_ends(nodes, first, last) and (shortfall == 1 or not stranded.is_empty()) {
        has_node(starts, first)
      }
    }
  } by {
    if nodes.first_where(node => node.surplus < 0) is some(short) {
      prove short.value == first
      prove every node in nodes { node.value != first or node == short }
      prove candidates.has(short)
      prove starts.has(short)
    }
  }

  if starts.is_empty() { return [] }

  // If any value is set, the last trail starts from one of those.
  ends = nodes.filter(node => {
    node.surplus > 0 and (set_islands.is_empty() or set_islands.has(node.island))
  })

  prove every first: Value {
    every last: Value {
      if has_ends(nodes, first, last) and first != last { has_node(ends, last) }
    }
  } by {
    if nodes.first_where(node => node.value == last) is some(end) { prove ends.has(end) }
  }

  if shortfall == 1 or (not stranded.is_empty() and not set_islands.is_empty()) {
    return [Route { before: values_of(starts), after: values_of(ends) }]
  }

  // Nothing depends on the first trail, so an order can start at any node and come back to it.
  var found = nodes.map(node => Route { before: values_of([node]), after: values_of([node]) })
  if not set_islands.is_empty() {
    found.push(Route { before: Possible.anything(), after: values_of(ends) })
  }

  found
}

fn nodes_of(entries: [Fact]) -> List<Node> {
  claim is_graph(result, entries)

  var values = Set<Value>()
  for index, entry in entries {
    invariant every value: Value { values.has(value) == mentions(entries[..index], value) }
    invariant every done in entries[..index] { done is not :added(_) }

    if entry.old_value() is some(value) { values.add(value) }
    values.add(new_value(entry))
  }

  var nodes = values.map(value => Node { value }), islands = UnionFind.new()
  spec keys = values.keys()
  for index, entry in entries {
    invariant nodes.size == keys.size
    invariant every at, node in nodes {
      node.value == keys[at]
        and node.surplus == surplus_of(entries[..index], node.value)
        and node.is_set == entries[..index].has(:set(node.value))
    }

    invariant every one in 0..keys.size {
      every other in 0..keys.size {
        if entries[..index].has(:changed(keys[one], keys[other])) {
          islands.smallest_in_set(one) == islands.smallest_in_set(other)
        }
      }
    }

    end = position(values, new_value(entry))
    nodes[end].surplus += 1
    if entry.old_value() is some(value) {
      start = position(values, value)
      nodes[start].surplus -= 1
      _ = islands.union(start, end)
    } else {
      nodes[end].is_set = true
    }
  }

  spec counted = nodes
  spec joined = islands
  for index, edit node in nodes {
    invariant nodes.size == counted.size and islands.has_same_roots(joined)
    invariant every at in 0..nodes.size {
      nodes[at].value == counted[at].value
        and nodes[at].surplus == counted[at].surplus
        and nodes[at].is_set == counted[at].is_set
        and (at >= index or nodes[at].island == joined.smallest_in_set(at))
    }

    node.island = islands.find(index)
  }

  nodes
}

fn new_value(entry: Fact) -> Value {
  entry.new_value() else panic("a tie with amounts is searched, and not matched")
}

fn position(values: Set<Value>, value: Value) -> Int {
  values.position(value) else panic("every value of the tie has a node")
}

fn values_of(nodes: [Node]) -> Possible {
  claim every node in nodes { result.has(node.value) }

  Possible.one_of(nodes.map(node => node.value))
}
