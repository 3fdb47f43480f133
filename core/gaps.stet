// Places where changes must be missing from the trail.

import ./chain { Reading, Run }
import ./coverage { Coverage, Span }
import ./facts { Fact, Field, Fragment, Stretch, Value }
import ./possible { Possible }
import ./steps { Step }

// `amount` is the sum of the missing changes. It's `ambiguous` if it depends on the order of
// entries that share a timestamp, or on which of two backups is right.
pub type Missing = amount(i128) | ambiguous | not_a_counter

// Fragments that don't connect in any order, so at least one change is missing during `stretch`.
pub data Gap {
  field: Field,
  stretch: Stretch,

  // The values as the gap opens and closes, if the evidence settles them. Like `missing`, they
  // suppose that nothing is missing from the ties beside the gap.
  before: Value?,
  after: Value?,
  missing: Missing,

  // Whether a change must be missing where the trail is declared complete.
  is_contradiction: Bool,

  // The parts of the stretch that lie between declarations, or all of it in a contradiction.
  look_in: List<Stretch>,
  evidence: List<Fragment>,
}

pub Gap is Shown {
  fn text(self) -> Text {
    what = match @missing {
      :amount(amount) => "a net change of {amount}"
      :ambiguous => "a change of an ambiguous amount"
      :not_a_counter => "a change"
    }

    var text = "{@field} is missing {what}"
    if @missing == :not_a_counter and @before is some(before) and @after is some(after) {
      text += " between {before} and {after}"
    }

    text += ", from " + @look_in.map(stretch => "{stretch}").join(" or ")
    if @is_contradiction { text += ", though the trail is declared complete" }
    text
  }
}

// Describes the gaps that these breaks make. `refuted` has the ones that are declared complete.
pub fn describe(
  field: Field,
  fragments: [Fragment],
  row: [Step],
  breaks: [Run],
  refuted: [Run],
  coverage: Coverage,
) -> List<Gap> {
  if breaks.is_empty() { return [] }
  runs = chain.joined(breaks)
  reading = Reading.of(row, chain.without(List.filled(row.size, true), runs))
  runs.map(run => {
    (first, last) = (row[run.start], row[run.end - 1])
    stretch = stretch_of(row[run.start - 1].span.last, last.span.last)
    (before, after) = (reading.values_at(run.start), reading.values_at(run.end))
    is_contradiction = starts_within(refuted, run)
    holes = coverage.holes(Span { first: first.span.first, last: last.span.last })
    Gap {
      field,
      stretch,
      before: before.only(),
      after: after.only(),
      missing: missing_between(
        before,
        fragments[first.start..last.end].map(each => each.fact),
        after,
      ),
      is_contradiction,
      look_in: if is_contradiction { [stretch] } else { holes.map(hole => widened(hole, stretch)) },
      evidence: fragments[reading.earlier[run.start].origin..reading.later[run.end].origin],
    }
  })
}

fn starts_within(runs: [Run], outer: Run) -> Bool {
  runs.get(runs.partition_point(run => run.start < outer.start)) is some(next)
    and next.start < outer.end
}

fn missing_between(before: Possible, entries: [Fact], after: Possible) -> Missing {
  // With the missing amount, the books balance whichever values the counter really had.
  claim if result is :amount(amount) {
    every first: Value {
      every last: Value {
        if before.has(first) and after.has(last) {
          first is :number(opening)
            and last is :number(closing)
            and opening + entries.sum(entry => steps.movement(entry)) + amount == closing
        }
      }
    }
  }

  // An amount is given whenever each side is one number, and every entry tells how far it moved.
  claim every opening: i128 {
    every closing: i128 {
      if before.is_exactly(:number(opening))
          and after.is_exactly(:number(closing))
          and entries.all(entry => entry is :added(_) | :changed(:number(_), :number(_))) {
        result is :amount(_)
      }
    }
  }

  // It's not a counter exactly when a side can't be a number, or an entry states something else.
  claim (result == :not_a_counter)
    == ((every number: i128 { not before.has(:number(number)) })
      or (every number: i128 { not after.has(:number(number)) })
      or entries.any(
        entry => entry is not (:added(_) | :set(:number(_)) | :changed(:number(_), :number(_)))
      ))

  if before.only() is some(:number(first))
      and after.only() is some(:number(last))
      and steps.total_amount(entries) is some(total) {
    return :amount(last - first - total)
  }

  is_counter = may_be_number(before) and may_be_number(after) and entries.all(is_about_numbers)
  if is_counter { :ambiguous } else { :not_a_counter }
}

fn may_be_number(values: Possible) -> Bool { values.overlaps(Possible { unlisted: :any_number }) }

fn is_about_numbers(entry: Fact) -> Bool {
  entry is :added(_) | :set(:number(_)) | :changed(:number(_), :number(_))
}

// Takes in the moment on each side of a hole, so that its ends are times that the caller gave.
fn widened(hole: Span, gap: Stretch) -> Stretch {
  stretch_of(max(hole.first - 1, gap.from.micros()), min(hole.last + 1, gap.to.micros()))
}

fn stretch_of(first: Int, last: Int) -> Stretch {
  Stretch { from: moment(first), to: moment(last) }
}

fn moment(time: Int) -> Moment {
  Moment.checked_from_micros(time) else panic("a gap lies between the times of two fragments")
}
