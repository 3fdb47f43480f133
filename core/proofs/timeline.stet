// Why a timeline rules out no history that fits the evidence.

part of timeline

spec fn Lull.allows(self, past: History) -> Bool {
  @earlier.allows(past.at(@instants.first)) and @later.allows(past.at(@instants.last))
}

spec fn Lull.is_in(self, fragments: [Fragment]) -> Bool {
  @span.first - 1 <= @instants.first
    and @span.last - 1 <= @instants.last <= @span.last
    and history.is_quiet(fragments, @instants.first, @instants.last)
}

spec fn are_lulls_in(lulls: [Lull], fragments: [Fragment]) -> Bool {
  every index, lull in lulls {
    lull.is_in(fragments)
      and lull.instants.first
        == if index == 0 { Int.min_value() } else { lulls[index - 1].span.last }
  }
}

// Whether a history fits the evidence, and nothing that was worked out rules it out.
pub spec fn Timeline.allows(self, past: History) -> Bool {
  past.fits(@fragments, @coverage)
    and @clashes.is_empty()
    and are_lulls_in(@lulls, @fragments)
    and every lull in @lulls { lull.allows(past) }
}

proof fn reaches_across_declared(past: History, timeline: Timeline, lull: Lull, time: Int) {
  require past.fits(timeline.fragments, timeline.coverage), lull.is_in(timeline.fragments)
  require lull.instants.first <= time <= lull.instants.last

  spec is_declared_since = every passed in lull.span.first..=time { timeline.coverage.has(passed) }
  spec is_declared_until = every passed in time + 1..=lull.span.last {
    timeline.coverage.has(passed)
  }

  claim if is_declared_since { past.at(time) == past.at(lull.instants.first) }
  claim if is_declared_until { past.at(time) == past.at(lull.instants.last) }

  if is_declared_since {
    history.stays_while_quiet(past, timeline.fragments, lull.instants.first, time)
  }

  if is_declared_until {
    history.stays_while_quiet(past, timeline.fragments, time, lull.instants.last)
  }
}

proof fn listing_changes_no_finding(
  findings: Findings,
  field: Field,
  given: [Fragment],
  listed: [Fragment],
  coverage: Coverage,
) {
  require is_permutation(listed, given), findings.is_true_to(field, listed, coverage)
  claim findings.is_true_to(field, given, coverage)

  prove every gap in findings.gaps {
    every past: History {
      if past.is_candidate(given) { gaps.is_true_of(gap, past, given, coverage) }
    }
  } by {
    history.listing_is_ignored(past, given, listed)
  }

  prove every opening in given {
    every closing in given {
      if gaps.fail_to_connect(opening, closing, given) {
        gaps.fail_to_connect(opening, closing, listed)
          and listed.has(opening)
          and listed.has(closing)
      }
    }
  } by {
    gaps.listing_is_ignored(opening, closing, given, listed)
  }

  prove every tie in findings.ties { ties.is_real(tie, given, coverage) } by {
    spec time = tie.at.micros()
    permutation_filter(listed, given, each => history.is_entry_at(each, time))
    prove every past: History {
      if past.fits(given, coverage) { past.fits(listed, coverage) }
    } by {
      history.listing_is_ignored(past, given, listed)
    }
  }
}
