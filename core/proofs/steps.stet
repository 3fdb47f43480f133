// Why each step allows what really happened during it.

part of steps

proof fn orders_have_every_entry(entries: [Fact]) {
  claim every order: Replay {
    if order.is_of(entries) { order.entries.size == entries.size }
  }
}

proof fn counter_moves_by_total(order: Replay, entries: [Fact]) {
  require order.is_of(entries), entries.size > 0
  require every entry in entries { entry is :added(_) | :changed(:number(_), :number(_)) }
  claim order.first() is :number(first)
    and order.last() is :number(last)
    and last == first + entries.sum(entry => movement(entry))

  permutation_size(order.entries, entries)
  permutation_sum(order.entries, entries, entry => movement(entry))
  counter_moves(order, entries.size)
}

proof fn counter_moves(order: Replay, placed: Int) {
  require order.connects(), 0 < placed <= order.entries.size
  require every entry in order.entries { entry is :added(_) | :changed(:number(_), :number(_)) }
  claim order.first() is :number(first)
    and order.values[placed] is :number(last)
    and last == first + order.entries[..placed].sum(entry => movement(entry))

  decreases placed

  if placed > 1 { counter_moves(order, placed - 1) }
}
