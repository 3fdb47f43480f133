test "each kind of entry tells only what it recorded" {
  changed = Fact.changed(:number(7), :number(4))
  set = Fact.set(:number(4))
  added = Fact.added(-3)
  expect changed.old_value() == :number(7) and changed.new_value() == :number(4)
  expect changed.amount() == -3
  expect set.old_value() is none and set.new_value() == :number(4) and set.amount() is none
  expect added.old_value() is none and added.new_value() is none and added.amount() == -3
}

expect Fact.changed(:absent, :number(4)).amount() is none
expect "{Fact.changed(:absent, :text("absent"))}" == "changed from absent to \"absent\""
