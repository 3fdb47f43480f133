// Follows faults that bring each other to light, by lending only at the timestamps around them.
//
// There can be one for each tie, and starting the whole record again for each would take time by
// the square of its size. A window borrows nothing from outside it, so its faults are real, and the
// next attempt on the whole record finds any that it misses.

part of lending

// A window starts with this many meetings on each side of a fault.
const first_margin = 4

// Takes the timestamps at which an attempt found faults. That may have left later kinds all over
// the record, so those wait for the next one.
fn Lending.follow(edit self, take faults: List<Int>, last_kind: Fault) {
  changeable = @changeable_ties().group_by(tie => tie.time)
  times = @meetings.keys().sorted()
  @start_again()

  var revisions = Map<Int, Revision>(), margin = first_margin
  loop {
    runs = windows_around(faults, times, margin)
    if runs.is_empty() or runs.sum(run => run.end - run.start) > times.size / 2 { return }

    var windows = runs.map(run => @window(times, run, changeable))
    for edit window in windows { window.lend() }
    (kind, found) = mend_together(edit windows, last_kind)
    for window in windows { @learn_from(window, edit revisions) }

    // Only the whole record shows how far a new doubt reaches. This isn't just for speed: without
    // it, some long records get other answers at low limits.
    if kind != :put_off
        and windows.any(
          window => window.changeable_ties().any(tie => not changeable.has(tie.time))
        ) {
      return
    }

    if found.is_empty() {
      margin *= 4
    } else {
      faults = found
      margin = first_margin
    }
  }
}

// Returns runs of `times`, which are in order.
fn windows_around(faults: [Int], times: [Int], margin: Int) -> List<Run> {
  chain.joined(faults.sorted().map(fault => {
    index = times.partition_point(time => time < fault)
    Run { start: max(index - margin, 0), end: min(index + margin + 1, times.size) }
  }))
}

// It has the meetings at this run of `times`, and each field's steps up to the next on each side.
fn Lending.window(self, times: [Int], run: Run, changeable: Map<Int, List<Exposed>>) -> Lending {
  span = Span {
    first: times.get(run.start - 1).map(time => time + 1) else Int.min_value(),
    last: times.get(run.end).map(time => time - 1) else Int.max_value(),
  }

  inside = times[run.start..run.end]
  indexes = Set.of(inside.flat_map(time => @meetings[time].parties))
  Lending {
    parties: Map.of(indexes.keys(), index => (index, @parties[index].window(inside, span))),
    meetings: Map.of(inside, time => (time, copy @meetings[time])),
    warnings: Map.of(
      inside.filter_map(time => copy changeable.get(time)).join([]),
      tie => ((tie.zone.trail, tie.time), warning_about(tie)),
    ),
  }
}

fn warning_about(tie: Exposed) -> Warning {
  if tie.is_in_doubt { :in_doubt } else { :changeable }
}

// Deals with the first kind of fault that any window has, and returns it with their timestamps.
fn mend_together(edit windows: List<Lending>, last_kind: Fault) -> (Fault, List<Int>) {
  var found = List<Int>()
  for kind in Fault.all[..=Int(last_kind)] {
    for edit window in windows { found += window.mend(kind) }
    if not found.is_empty() { return (kind, found) }
  }

  (last_kind, found)
}

fn Lending.learn_from(edit self, window: Lending, edit revisions: Map<Int, Revision>) {
  for index, each in window.parties { @parties[index].learn_from(each, edit revisions) }
  for time, meeting in window.meetings {
    @meetings[time] = meeting
    @forget_loans(time)
  }
}
