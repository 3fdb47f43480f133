// Places where changes must be missing from the trail, and what's claimed of them.
// measuring.stet works out how much is missing.

part proofs/gaps

import ./chain { Mismatch, Run }
import ./coverage { Coverage, Span }
import ./debts { Debts }
import ./facts { Field, Fragment, Stretch, Value }
import ./grounds { Excerpt, Grounds }
import ./history { History }
import ./measuring { Measured }
import ./steps { Step }
import ./survey { Breaks, Survey }

// `amount` is the sum of the missing changes. It's `ambiguous` if it depends on the order of
// entries that share a timestamp, or on which of two backups is right.
pub type Missing = amount(i128) | ambiguous | not_a_counter

// Fragments that don't connect in any order, so at least one change is missing during `stretch`.
pub data Gap {
  field: Field,
  stretch: Stretch,

  // The values as the gap opens and closes, if the evidence settles them. Like `missing`, they
  // suppose that nothing is missing from the ties beside the gap.
  before: Value?,
  after: Value?,
  missing: Missing,

  // Whether a change must be missing where the trail is declared complete.
  is_contradiction: Bool,

  // The parts of the stretch that lie between declarations, or all of it in a contradiction.
  look_in: List<Stretch>,
  evidence: List<Fragment>,

  // The rest of the evidence, if any of those entries took an order from another field.
  ordered_by: List<Excerpt> = [],
}

pub Gap is Shown {
  fn text(self) -> Text {
    what = match @missing {
      :amount(amount) => "a net change of {amount}"
      :ambiguous => "a change of an ambiguous amount"
      :not_a_counter => "a change"
    }

    var text = "{@field} is missing {what}"
    if @missing == :not_a_counter and @before is some(before) and @after is some(after) {
      text += " between {before} and {after}"
    }

    text += ", from " + @look_in.map(stretch => "{stretch}").join(" or ")
    if @is_contradiction { text += ", though the trail is declared complete" }
    text
  }
}

pub spec fn is_missing_change(past: History, fragments: [Fragment], stretch: Stretch) -> Bool {
  any time in stretch.from.micros()..=stretch.to.micros() { not past.is_recorded(fragments, time) }
}

// Whether what a gap says is true of a history that has the backups' values. A change is missing
// from its stretch. If the declarations are right as well, then it's no contradiction, and a change
// is missing from one of the places to look.
pub spec fn is_true_of(gap: Gap, past: History, fragments: [Fragment], coverage: Coverage) -> Bool {
  is_missing_change(past, fragments, gap.stretch)
    and if past.fits(fragments, coverage) {
      not gap.is_contradiction
        and any place in gap.look_in { is_missing_change(past, fragments, place) }
    }
}

pub spec fn is_real(gap: Gap, fragments: [Fragment], coverage: Coverage) -> Bool {
  every past: History {
    if past.is_candidate(fragments) { is_true_of(gap, past, fragments, coverage) }
  }
}

spec fn is_alone(fragment: Fragment, fragments: [Fragment]) -> Bool {
  fragments.has(fragment)
    and fragments.count(other => steps.rank(other) == steps.rank(fragment)) == 1
}

spec fn is_between(fragment: Fragment, opening: Fragment, closing: Fragment) -> Bool {
  steps.rank(opening) < steps.rank(fragment) < steps.rank(closing)
}

// Whether two fragments state values, with only amounts between them, and those don't lead from the
// one to the other. Neither may be in a tie, or share its moment with another backup.
pub spec fn fail_to_connect(opening: Fragment, closing: Fragment, fragments: [Fragment]) -> Bool {
  between = fragments.filter(fragment => is_between(fragment, opening, closing))
  :held(first) | :changed(_, first) | :set(first) = opening.fact else return false
  :held(last) | :changed(last, _) = closing.fact else return false
  adds_up = first is :number(start)
    and last is :number(end)
    and end == start + between.sum(fragment => steps.movement(fragment.fact))
  steps.rank(opening) < steps.rank(closing)
    and is_alone(opening, fragments)
    and is_alone(closing, fragments)
    and (every fragment in between { fragment.fact is :added(_) })
    and not (adds_up or (between.is_empty() and first == last))
}

// Whether each two such fragments have a gap whose stretch meets the time between them.
pub spec fn are_all_listed(found: [Gap], field: Field, fragments: [Fragment]) -> Bool {
  every opening in fragments {
    every closing in fragments {
      if fail_to_connect(opening, closing, fragments) {
        any gap in found {
          gap.field == field and gap.stretch.from <= closing.at and opening.at <= gap.stretch.to
        }
      }
    }
  }
}

// Describes the gaps that a survey's breaks make.
pub fn describe(
  field: Field,
  fragments: [Fragment],
  survey: Survey,
  breaks: Breaks,
  coverage: Coverage,
  debts: Frozen<Debts>?,
) -> List<Gap> {
  proved require survey.is_of(fragments, coverage), breaks.are_of(survey.row, fragments, coverage)
  claim every gap in result { gap.field == field and is_real(gap, fragments, coverage) }
  claim are_all_listed(result, field, fragments)

  proof mismatches_are_breaks(fragments, survey.row, breaks.all)
  if breaks.all.is_empty() { return [] }
  row = survey.row
  measured = measuring.of_breaks(breaks.all, survey, fragments)
  spec runs = measured.map(each => each.run)
  found = measured.map(each => {
    gap_of(field, fragments, row, each, starts_within(breaks.refuted, each.run), coverage, debts)
  })

  prove every opening in fragments {
    every closing in fragments {
      every run in breaks.all {
        if meets(run, row, opening, closing) {
          any gap in found {
            gap.field == field and gap.stretch.from <= closing.at and opening.at <= gap.stretch.to
          }
        }
      }
    }
  } by {
    if runs.find_where(outer => outer.contains(run)) is some(index) {
      wider_run_meets(fragments, row, run, runs[index], found[index])
    }
  }

  found
}

fn gap_of(
  field: Field,
  fragments: [Fragment],
  row: [Step],
  measured: Measured,
  is_contradiction: Bool,
  coverage: Coverage,
  debts: Frozen<Debts>?,
) -> Gap {
  proved require steps.is_row(row, fragments),
    any inner: Run { measured.run.contains(inner) and inner.is_broken(row) }
  proved require not is_contradiction or every past: History { not past.fits(fragments, coverage) }
  claim result.field == field
    and is_real(result, fragments, coverage)
    and spans(result, measured.run, row)

  run = measured.run
  (first, last) = (row[run.start], row[run.end - 1])
  stretch = stretch_of(row[run.start - 1].span.last, last.span.last)
  holes = coverage.holes(Span { first: first.span.first, last: last.span.last })
  look_in: List<Stretch> = if is_contradiction {
    [stretch]
  } else {
    holes.map(hole => widened(hole, stretch))
  }

  proof run_has_change_missing(fragments, row, run)

  Gap {
    field,
    stretch,
    before: measured.before,
    after: measured.after,
    missing: measured.missing,
    is_contradiction,
    look_in,
    evidence: fragments[measured.start..measured.end],
    ordered_by: debts.map(own => lenders(own, measured, row)) else [],
  }
}

// The order of identical entries changes no value, but it shows what's missing between them.
fn lenders(debts: Debts, measured: Measured, row: [Step]) -> List<Excerpt> {
  var more = Grounds()
  for step in row[measured.run.start..measured.run.end] {
    if step.effect is :routes([]) and debts.only_for_order(step.start) is some(lent) {
      more.add(lent)
    }
  }

  debts.along_with(measured.start, measured.end, more, meets_needs: false)
}

fn starts_within(runs: [Run], outer: Run) -> Bool {
  runs.get(runs.partition_point(run => run.start < outer.start)) is some(next)
    and next.start < outer.end
}

// Takes in the moment on each side of a hole, so that its ends are times that the caller gave.
fn widened(hole: Span, gap: Stretch) -> Stretch {
  stretch_of(max(hole.first - 1, gap.from.micros()), min(hole.last + 1, gap.to.micros()))
}

fn stretch_of(first: Int, last: Int) -> Stretch {
  Stretch { from: moment(first), to: moment(last) }
}

fn moment(time: Int) -> Moment {
  Moment.checked_from_micros(time) else panic("a gap lies between the times of two fragments")
}
