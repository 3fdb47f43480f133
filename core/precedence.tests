import ./small_ties { permutations }

test "an order is allowed exactly when some order of all the rows has it" {
  for tie in small_ties.samples(1) {
    rule = Precedence.of(tie.entries, tie.lent)
    for order in permutations(rule.size()) {
      expect rule.allows(order) == tie.remaining.has(order.map(turn => rule.positions[turn]))
    }
  }
}

test "every order keeps to the stages, and a stage of several entries has several orders" {
  for tie in small_ties.samples(2) {
    rule = Precedence.of(tie.entries, tie.lent)
    stages = rule.stages(tie.entries)
    expect stages.flat_map(stage => rule.within(stage).positions) == rule.positions
    for stage in stages {
      part = rule.within(stage)
      allowed = permutations(part.size()).filter(order => part.allows(order))
      orders = Set.of(allowed.map(order => order.map(turn => part.positions[turn])))
      expect orders == Set.of(tie.remaining.map(order => copy order[stage.start..stage.end]))
      expect (orders.size == 1) == (part.size() == 1)
    }
  }
}

test "a single entry isn't the row that has its id" {
  entries = ["a", "b"].map(id => Fragment { id, at: Moment.epoch(), fact: :added(1) })
  rule = Precedence.of(entries, [Frozen.of(["a", "b"].map(id => Row { id, sequence: none }))])
  expect rule.allows([0, 1]) and rule.allows([1, 0])
}
