// Judges what a higher search limit could make of each of a field's linked ties.
//
// This looks at one field alone. shaken.stet and threats.stet follow the effects into the others.

import ./chain { Run }
import ./grounds { Grounds }
import ./link { Attempt, Finding, Link, Search }
import ./party { Party }
import ./undecided
import ./zones { Zone }

// A linked tie that's declared complete, and whose order matters. `position` is that of its first
// fragment, and `search` and `attempt` are its link's.
pub data Exposed {
  zone: Zone,
  time: Int,
  position: Size,
  search: Search,
  attempt: Attempt,
  stance: Stance,
  prospect: Prospect,

  // Whether even the values that reach it are unsure: an undecided tie is near, or it was
  // contradicted until another tie was ruled out.
  is_in_doubt: Bool,

  // Whether the value after it can depend on the value before.
  passes_values: Bool,

  // What an answer cites if this tie puts it in doubt.
  grounds: Grounds,

  // Only in a window: whether the whole record has shown that a full search could change it.
  has_warning: Bool = false,
}

// A `passive` tie fits any order that it's lent. A `receptive` one isn't settled either, but could
// be with a loan's help, and then lend in turn.
pub type Stance = settled | receptive | passive | ruled_out

// What a higher search limit could make of a tie. One that connects could only settle an order that
// agrees with those that are settled already.
pub type Prospect = nothing_new | may_settle | may_oppose

// Whether the lent orders can all be right. If they can't, they decide no tie that's past the
// limit.
pub type Premise = loans_agree | loans_conflict

// Whether it has taken no side yet: it isn't settled or ruled out, and hasn't offered an order.
pub fn Exposed.is_uncommitted(self) -> Bool {
  @stance is :receptive | :passive and @attempt.offer is none
}

pub fn Exposed.has_relayed(self) -> Bool { @attempt.offer?.is_relayed == true }

// Returns a field's exposed ties, in order.
pub fn of(field: Party, premise: Premise) -> List<Exposed> {
  (row, doubts) = (field.survey.row[..], field.undecided())
  is_conflict = premise == :loans_conflict
  var found = List<Exposed>()
  for zone in field.zones() {
    (start, end) = (zone.run.start, zone.run.end)
    is_disputed = row[start..end].any(step => step.caveat == :disputed)
    is_on_loan = is_conflict and any index in start..end { is_decided_by_loan(field, index) }
    for step in row[start..end] {
      link = field.link_of(step) else continue
      if field.is_indifferent(step.span.first) { continue }
      doubt = undecided.with_step(doubts, link.step)
      is_undecided = doubt is not none or is_on_loan

      // A tie that settles by itself borrows nothing, and a dispute may then reach further over it.
      may_oppose = is_undecided
        or link.is_silenced_by_limit()
        or (link.search.has_met_limit and (is_conflict or is_disputed))
      found.push(Exposed {
        zone,
        time: step.span.first,
        position: step.start,
        search: link.search,
        attempt: link.attempt,
        stance: stance_of(field, link),
        prospect: prospect_of(may_oppose, link.attempt.finding),
        is_in_doubt: is_undecided or link.was_refuted,
        passes_values: step.effect is not :routes([] | [_]),
        grounds: Grounds.of(field.trail, doubt?.start else step.start, doubt?.end else step.end),
      })
    }
  }

  found
}

table prospect_of(may_oppose: Bool, finding: Finding) -> Prospect {
  true  | _                        => :may_oppose
  false | :cut_short               => :may_settle
  false | :settled or :not_settled => :nothing_new
}

// Whether a step is past the limit, and lending has narrowed it or the values around it.
fn is_decided_by_loan(field: Party, index: Size) -> Bool {
  step = field.survey.row[index]
  if step.caveat == :unsearched {
    (start, end) = field.survey.grounds_around(Run { start: index, end: index + 1 })
    return field.debts.grounds_of(start, end).parts.size > 1
  }

  field.link_of(step) is some(link)
    and link.search.has_met_limit
    and (link.attempt.has_borrowed or link.ruled_out is not none)
}

fn stance_of(field: Party, link: Link) -> Stance {
  if link.ruled_out is not none { return :ruled_out }
  if link.is_settled() { return :settled }
  is_passive = field.survey.around(link.step).after.unlisted == :anything
    and field.survey.row[link.step].overwrites(field.fragments())
  if is_passive { :passive } else { :receptive }
}
