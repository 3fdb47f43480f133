// Replaces a step of a survey, and works out again only as much as that changes.

import ./chain { Carried, Run }
import ./possible { Possible }
import ./steps { Step }
import ./survey { Survey }

// A pass over a survey's steps for the breaks that are declared complete, which can be resumed at
// any step. `reached` has the values before each step, from as far back as they connect. `starts`
// has the start of each break, by its end, and `depths` counts the breaks that each step is in.
pub type Revision { reached: List<Possible>, starts: Map<Int, Size>, depths: List<Int> }

pub fn Revision.of(survey: Survey) -> Revision {
  var found = Revision {
    reached: List.filled(survey.row.size + 1, Possible.anything()),
    starts: Map(),
    depths: List.filled(survey.row.size, 0),
  }

  for index in 0..survey.row.size { found.reached[index + 1] = found.pass_over(index, survey) }
  found
}

// Replaces a step that isn't a lull. That keeps the survey's reading and what it trusts up to date.
// A value that doesn't change may go on citing more than it needs.
pub fn Revision.replace_step(edit self, edit survey: Survey, index: Size, take step: Step) {
  survey.row[index] = step
  changed = @find_breaks_at(index, survey)
  for each in changed.start..changed.end {
    survey.is_trusted[each] = survey.is_declared[each] and @depths[each] == 0
  }

  for each in changed.start..survey.row.size {
    next = if survey.is_trusted[each] {
      chain.carry(:forward, survey.row[each], survey.reading.earlier[each])
    } else {
      Carried.silent(survey.row[each].end)
    }

    previous = replace(edit survey.reading.earlier[each + 1], next)
    if each >= changed.end and previous.says_same_as(next) { break }
  }

  for each in reverse 0..changed.end {
    next = if survey.is_trusted[each] {
      chain.carry(:backward, survey.row[each], survey.reading.later[each + 1])
    } else {
      Carried.silent(survey.row[each].start)
    }

    previous = replace(edit survey.reading.later[each], next)
    if each < changed.start and previous.says_same_as(next) { break }
  }
}

// Resumes the pass beside a new step, until it has the values that it had before, and is past the
// old breaks that the step was in or beside. Returns the steps whose depths may have changed.
fn Revision.find_breaks_at(edit self, index: Size, survey: Survey) -> Run {
  var changed = Run { start: index - 1, end: index - 1 }, old_breaks = @depths[index + 1]
  for each in index - 1..survey.row.size {
    changed.end = each + 1
    if @starts.swap_remove(each + 1) is some(start) {
      for inside in start..=each { @depths[inside] -= 1 }
      if start <= index + 1 <= each { old_breaks -= 1 }
      changed.start = min(changed.start, start)
    }

    values = @pass_over(each, survey)
    if @starts.get(each + 1) is some(start) { changed.start = min(changed.start, start) }
    if each > index and old_breaks == 0 and values == @reached[each + 1] { break }
    @reached[each + 1] = values
  }

  changed
}

// Notes the break that ends with a step, if there is one, and returns the values after that step.
fn Revision.pass_over(edit self, index: Size, survey: Survey) -> Possible {
  if not survey.is_declared[index] { return Possible.anything() }
  row = survey.row[..]
  values = row[index].effect.forward(@reached[index])
  if values.overlaps(chain.allowed_after(row, index)) { return values }

  start = chain.start_of_break(row, index + 1)
  @starts[index + 1] = start
  for inside in start..=index { @depths[inside] += 1 }
  chain.forward_over(row[start + 1..index + 1], row[start].bounds.after)
}
