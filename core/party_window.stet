// Cuts a window out of one field, and takes back what's found in it. windows.stet says why.

part of party

// The same field with only the steps in a span, and only the links at these timestamps. It mustn't
// have borrowed yet.
pub fn Party.window(self, times: [Int], span: Span) -> Party {
  run = @survey.steps_during(span)
  var lineups = Lineups(), links = Map<Int, Link>()
  for time in times {
    link = @links.get(time) else continue
    links[time] = Link { ..link, step: link.step - run.start }
    if @lineups.get(time) is some(tie) { lineups[time] = tie }
  }

  inside = @survey.within(run)
  var found = Party {
    own: @own,
    trail: @trail,
    coverage: @coverage,
    search_limit: @search_limit,
    lineups,
    prior_breaks: chain.breaks(inside.row),
    survey: inside,
    links,
    debts: @debts.afresh([]),
  }

  found.forget_attempt()
  found
}

// Keeps what outlasts a window's attempt. `revisions` has those that are under way, by their
// trails.
pub fn Party.learn_from(edit self, window: Party, edit revisions: Map<Int, Revision>) {
  for time, link in window.links {
    index = @links[time].step
    was = replace(edit @links[time], Link { ..link, step: index, attempt: Attempt {} })
    if was.search.is_put_off == link.search.is_put_off
        and (was.ruled_out is none) == (link.ruled_out is none) {
      continue
    }

    _ = @lineups.swap_remove(time)
    if window.lineups.get(time) is some(tie) { @lineups[time] = tie }
    (start, end) = (@survey.row[index].start, @survey.row[index].end)
    step = steps.step_of(@fragments(), start, end, @search_limit, @lineups)
    revisions
      .get_or_insert_by(@trail, () => Revision.of(@survey))
      .replace_step(edit @survey, index, step)
  }
}
