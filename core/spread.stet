// Lays out a broken run again with a step for each stage of its ties, which shows where in a tie
// the changes are missing.

import ./chain { Run }
import ./effect { Effect, Route }
import ./facts { Fragment }
import ./possible { Possible }
import ./steps { Step }

// Some steps, their fragments, and which of them are taken to be complete.
pub data Spread {
  fragments: List<Fragment> = [],
  row: List<Step> = [],
  is_declared: List<Bool> = [],
}

// The first and last steps stand for the values around the run.
pub fn Spread.of(
  run: Run,
  around: Route,
  fragments: [Fragment],
  row: [Step],
  is_declared: [Bool],
) -> Spread {
  var spread = Spread {}
  opening = Route { before: Possible.anything(), after: around.before }
  spread.add_stage([], :routes([opening]), opening)
  for index in run.start..run.end {
    step = row[index]
    group = fragments[step.start..step.end]
    if step.lineup is some(tie) and not tie.stages.is_empty() {
      for stage in tie.stages {
        spread.add_stage(stage.entries(group), stage.effect(group), stage.bounds(group))
      }
    } else {
      spread.add(group, Step { ..step, lineup: none }, is_declared[index])
    }
  }

  closing = Route { before: around.after, after: Possible.anything() }
  spread.add_stage([], :routes([closing]), closing)
  spread
}

fn Spread.add_stage(
  edit self,
  take entries: List<Fragment>,
  take effect: Effect,
  take bounds: Route,
) {
  @add(entries, Step { ..steps.timeless_lull(), kind: :entries, effect, bounds }, true)
}

// Keeps a lull between each two other steps.
fn Spread.add(edit self, take group: List<Fragment>, take step: Step, is_declared: Bool) {
  if step.kind != :lull and @row.last() is some(latest) and latest.kind != :lull {
    @row.push(Step { ..steps.timeless_lull(), start: @fragments.size, end: @fragments.size })
    @is_declared.push(true)
  }

  step.start = @fragments.size
  @fragments.append(group)
  step.end = @fragments.size
  @row.push(step)
  @is_declared.push(is_declared)
}
