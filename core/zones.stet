// Splits a field's history into the parts that no contradiction can cross.

import ./chain { Run }
import ./coverage { Coverage, Span }
import ./facts { Fragment }
import ./survey { Survey }
import ./undecided

// A run of one trail's steps that are all declared complete, and the moments that a contradiction
// among them could reach.
pub data Zone { trail: Int, run: Run, moments: Span }

// Every tie that's declared complete is in one of these zones. They're in order.
pub fn of(trail: Int, fragments: [Fragment], survey: Survey, coverage: Coverage) -> List<Zone> {
  var found = List<Zone>(), start = 0
  for index, step in survey.row {
    is_outside = not survey.is_declared[index] or undecided.is_anchor(step)
    if not is_outside and not step.overwrites(fragments) { continue }
    if start < index {
      run = Run { start, end: index }
      found.push(Zone { trail, run, moments: undecided.moments_of(run, survey.row, coverage) })
    }

    start = if is_outside { index + 1 } else { index }
  }

  found
}
