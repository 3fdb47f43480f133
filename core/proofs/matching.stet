// Why counting edges leaves out no order that connects.

part of matching

spec fn enters(entry: Fact, value: Value) -> Bool {
  entry is :held(after) | :changed(_, after) | :set(after) and after == value
}

spec fn leaves(entry: Fact, value: Value) -> Bool {
  entry is :held(before) | :changed(before, _) and before == value
}

spec fn surplus_of(entries: [Fact], value: Value) -> Int {
  entries.sum(entry => Int(enters(entry, value)) - Int(leaves(entry, value)))
}

spec fn mentions(entries: [Fact], value: Value) -> Bool {
  any entry in entries { enters(entry, value) or leaves(entry, value) }
}

spec fn has_node(nodes: [Node], value: Value) -> Bool {
  any node in nodes { node.value == value }
}

spec fn is_distinct(nodes: [Node]) -> Bool {
  every later in 0..nodes.size {
    every index in 0..later { nodes[index].value != nodes[later].value }
  }
}

// Whether these are the nodes of the entries' graph.
spec fn is_graph(nodes: [Node], entries: [Fact]) -> Bool {
  is_distinct(nodes)
    and (every entry in entries { entry is not :added(_) })
    and (every value: Value { has_node(nodes, value) == mentions(entries, value) })
    and (every node in nodes {
      node.surplus == surplus_of(entries, node.value)
        and node.is_set == entries.has(:set(node.value))
    })
    and every start in nodes {
      every end in nodes {
        if entries.has(:changed(start.value, end.value)) { start.island == end.island }
      }
    }
}

spec fn has_set(nodes: [Node], island: Int) -> Bool {
  any node in nodes { node.is_set and node.island == island }
}

spec fn sets_any(entries: [Fact]) -> Bool {
  any entry in entries { entry is :set(_) }
}

// Each value is left as often as it's entered, apart from the first, the latest, and those that a
// set overwrites.
proof fn edges_balance(order: Replay, placed: Int, value: Value) {
  require order.connects(), 0 <= placed <= order.entries.size
  require every entry in order.entries { entry is not :added(_) }

  spec ends = Int(order.values[placed] == value) - Int(order.first() == value)
  claim surplus_of(order.entries[..placed], value) >= ends
  claim sets_any(order.entries) or surplus_of(order.entries[..placed], value) == ends

  decreases placed

  if placed > 0 { edges_balance(order, placed - 1, value) }
}

// An order stays on its first island until a value is set, and then keeps to islands that have one.
proof fn stays_on_islands(nodes: [Node], order: Replay, placed: Int) {
  require order.connects(), is_graph(nodes, order.entries), 0 <= placed <= order.entries.size
  claim every node in nodes {
    if node.value == order.values[placed] {
      if sets_any(order.entries[..placed]) {
        has_set(nodes, node.island)
      } else {
        any start in nodes { start.value == order.first() and start.island == node.island }
      }
    }
  }

  decreases placed

  if placed > 0 {
    stays_on_islands(nodes, order, placed - 1)
    spec entry = order.entries[placed - 1]
    if entry is :changed(before, after) { prove mentions(order.entries, before) }
  }
}

proof fn same_graph(nodes: [Node], entries: [Fact], order: Replay) {
  require is_graph(nodes, entries), order.is_of(entries)
  claim is_graph(nodes, order.entries)
}

proof fn one_shortfall(nodes: [Node], first: Value) {
  require is_distinct(nodes), every node in nodes { node.surplus >= -Int(node.value == first) }
  claim nodes.sum(node => max(-node.surplus, 0)) <= Int(has_node(nodes, first))

  decreases nodes.size

  if nodes.size > 0 { one_shortfall(nodes[..nodes.size - 1], first) }
}

// All that the graph shows of an order that goes from `first` to `last`.
spec fn has_ends(nodes: [Node], first: Value, last: Value) -> Bool {
  is_any_set = any node in nodes { node.is_set }
  is_distinct(nodes)
    and has_node(nodes, last)
    and nodes.sum(node => max(-node.surplus, 0)) <= 1
    and every node in nodes {
      ends = Int(node.value == last) - Int(node.value == first)
      node.surplus >= ends
        and (is_any_set or node.surplus == ends)
        and (has_set(nodes, node.island)
          or (any start in nodes { start.value == first and start.island == node.island }))
        and (node.value != last or not is_any_set or has_set(nodes, node.island))
    }
}

proof fn graph_shows_ends(nodes: [Node], entries: [Fact], order: Replay) {
  require is_graph(nodes, entries), order.is_of(entries), entries.size > 0
  claim has_ends(nodes, order.first(), order.last())

  same_graph(nodes, entries, order)
  spec size = order.entries.size
  prove sets_any(order.entries) == any node in nodes { node.is_set }

  prove every node in nodes {
    ends = Int(node.value == order.last()) - Int(node.value == order.first())
    node.surplus >= ends and (sets_any(order.entries) or node.surplus == ends)
  } by {
    edges_balance(order, size, node.value)
  }

  one_shortfall(nodes, order.first())
  stays_on_islands(nodes, order, size)
  prove every node in nodes {
    has_set(nodes, node.island)
      or any start in nodes { start.value == order.first() and start.island == node.island }
  } by {
    prove has_node(nodes, node.value)
    if order.entries.find_where(entry => enters(entry, node.value) or leaves(entry, node.value))
        is some(index) {
      stays_on_islands(nodes, order, index)
      stays_on_islands(nodes, order, index + 1)
    }
  }
}
