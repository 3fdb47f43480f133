// Carries values through a tie, to the point just after each of its entries.

import ./answers { Verdict }
import ./chain { Carried }
import ./effect { Route }
import ./facts { Fragment }
import ./lineup { Lineup, Stage }
import ./places
import ./possible { Possible }
import ./precedence { Precedence }
import ./search { OverBudget }
import ./steps { Step }
import ./ties { Tie }

// What reaches a tie, or a stage of it. The tie has the field's fragments in `start..end`.
pub data Sides { earlier: Carried, later: Carried, start: Size, end: Size }

// The entry at `position` in a tie, and what each side says of the value just after it. It's fixed
// if it has this turn in every order, and past the limit if only a longer search could give a
// value.
pub data Turn {
  position: Int,
  earlier: Carried,
  later: Carried,
  is_fixed: Bool,
  is_past_limit: Bool = false,
}

pub fn Turn.verdict(self) -> Verdict { answers.judge(@earlier, @later) }

// Returns a tie's entries in one of the orders that remain.
pub fn turns(tie: Tie, narrowed: Frozen<Lineup>?, sides: Sides, search_limit: Size) -> List<Turn> {
  if narrowed is some(found) and found.is_whole() and not found.stages.is_empty() {
    return through_stages(found.stages, tie, sides, search_limit)
  }

  if tie.order is :settled(ids) | :settled_if_complete(ids) {
    listed = Set.of(tie.entries.map(entry => entry.id))
    stages = ids.map(id => Stage.lone(listed.position(id) else panic("an order has the tie's ids")))
    return through_stages(stages, tie, sides, search_limit)
  }

  // A tie whose order is opposed has no stages, but its numbers still hold.
  if narrowed is some(found) and not found.stages.is_empty() {
    return through_stages(found.stages, tie, sides, search_limit)
  }

  through_cluster(Precedence.of(tie.entries, []), tie, sides, search_limit)
}

fn through_stages(stages: [Stage], tie: Tie, sides: Sides, search_limit: Size) -> List<Turn> {
  var backward: List<Carried> = [sides.later]
  for stage in reverse stages[1..] {
    step = sides.step_of(stage, tie.entries)
    backward.push(chain.carry(:backward, step, backward[backward.size - 1]))
  }

  var found = List<Turn>(), earlier = copy sides.earlier
  for stage in stages {
    later = backward.pop() else panic("each stage has a later side")
    before =
      replace(edit earlier, chain.carry(:forward, sides.step_of(stage, tie.entries), earlier))
    match stage {
      :lone(position) => found.push(Turn { position, earlier, later, is_fixed: true })
      :several(cluster) => found += through_cluster(
        cluster.rule,
        tie,
        Sides { ..sides, earlier: before, later },
        search_limit,
      )
    }
  }

  found
}

// A tie's fragments are listed by id, so whatever rests on one stage cites them all.
fn Sides.step_of(self, stage: Stage, entries: [Fragment]) -> Step {
  Step { ..steps.timeless_lull(), effect: stage.effect(entries), start: @start, end: @end }
}

fn through_cluster(rule: Precedence, tie: Tie, sides: Sides, search_limit: Size) -> List<Turn> {
  if tie.order != :ambiguous { return unsearched(rule, tie, sides) }
  around = Route { before: sides.earlier.undisputed(), after: sides.later.undisputed() }
  found = places.find(tie.entries, rule, around, search_limit) catch OverBudget {} {
    return unsearched(rule, tie, sides)
  }

  found.map(each => Turn {
    ..sides.open_turn(each.position, tie.entries, each.sums),
    is_fixed: each.is_fixed,
  })
}

fn unsearched(rule: Precedence, tie: Tie, sides: Sides) -> List<Turn> {
  is_in_reach = sides.earlier.values.is_finite()
    or sides.later.values.is_finite()
    or rule.positions.any(position => tie.entries[position].fact is not :added(_))
  rule.by_facts(tie.entries).map(index => {
    turn = sides.open_turn(rule.positions[index], tie.entries, Possible.anything())
    Turn { ..turn, is_past_limit: is_in_reach and not turn.earlier.values.is_finite() }
  })
}

// An entry of a cluster leaves the value that it states. An amount leaves one of `sums`, unless a
// dispute reaches the cluster.
fn Sides.open_turn(self, position: Int, entries: [Fragment], sums: Possible) -> Turn {
  earlier = if entries[position].fact.new_value() is some(value) {
    Carried { values: Possible.one_of([value]), origin: @start }
  } else if @earlier.is_disputed {
    chain.carry(:forward, @step_of(:lone(position), entries), @earlier)
  } else {
    Carried { values: sums, origin: @earlier.origin }
  }

  Turn { position, earlier, later: Carried.silent(@end), is_fixed: false }
}
