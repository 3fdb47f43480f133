// A field's entries, each with the value that it left.

part of timeline

// Whether an entry happened where its line stands among those of its timestamp. The cases are those
// of a tie's order, but one entry's place can be settled while others of its tie are open.
pub table Place        | remark: Str {
  settled              | ""
  settled_if_complete  | " (in this place if nothing is missing)"
  ambiguous            | " (its tie fits in more than one order)"
  none_fits            | " (its tie fits in no order)"
  search_limit_reached | " (ordering its tie needs a higher search_limit)"
}

table place_in(order: Order, is_fixed: Bool, is_declared: Bool) -> Place {
  :none_fits            | _     | _     => :none_fits
  :ambiguous            | false | _     => :ambiguous
  :search_limit_reached | false | _     => :search_limit_reached
  _                     | _     | true  => :settled
  _                     | _     | false => :settled_if_complete
}

// `answer` is about the value just after the entry, wherever in its tie that really came. If it's
// in a tie, `placed_by` has the tie, and all that its order rests on.
pub data Line {
  entry: Fragment,
  answer: Answer,
  place: Place = :settled,
  placed_by: List<Excerpt> = [],
}

pub Line is Shown {
  fn text(self) -> Text { "{@entry}; then {@answer.verdict}{@place.remark}" }
}

pub spec fn is_entry_in(fragment: Fragment, stretch: Stretch) -> Bool {
  fragment.fact is not :held(_) and stretch.from <= fragment.at <= stretch.to
}

// Whether each entry in a stretch has exactly one of these lines, and there are no others.
pub spec fn lists_entries(lines: [Line], fragments: [Fragment], stretch: Stretch) -> Bool {
  every fragment: Fragment {
    lines.count(line => line.entry == fragment)
      == if is_entry_in(fragment, stretch) { fragments.count_of(fragment) } else { 0 }
  }
}

// Whether a line can be right about a history. This says nothing of an entry in a tie.
pub spec fn admits(line: Line, past: History, fragments: [Fragment]) -> Bool {
  time = line.entry.at.micros()
  history.entries_at(fragments, time).size > 1 or answers.admits(line.answer.verdict, past.at(time))
}

spec fn Timeline.bears_out(self, line: Line) -> Bool {
  every past: History {
    if @allows(past) { admits(line, past, @fragments) }
  }
}

// `found` has this field's ties, in order, and `others` has every field's timeline.
pub fn Timeline.statement(
  self,
  stretch: Stretch,
  found: [Tie],
  others: Map<Field, Timeline>,
) -> List<Line> {
  from self

  claim lists_entries(result, @fragments, stretch)
  claim every line in result { @bears_out(line) }

  var lines = List<Line>(), start = @fragments.partition_point(each => each.at < stretch.from)
  while @fragments.get(start) is some(first) and first.at <= stretch.to {
    invariant 0 <= start <= @fragments.size and lists_entries(lines, @fragments[..start], stretch)
    invariant every line in lines { @bears_out(line) }
    invariant every later in @fragments[start..] { stretch.from <= later.at }

    end = steps.end_of_group(@fragments, start)
    if first.fact is not :held(_) { lines += @lines_of(start, end, found, others) }
    start = end
  }

  lines
}

// What a tie's lines share. Its order rests on this field's fragments in `start..end`, on what
// their ties have borrowed, and on `lent`. `shaken_by` has the undecided ties that may oppose it.
data Setting { time: Int, start: Size, end: Size, lent: Grounds, shaken_by: Grounds? }

// Takes the entries of one timestamp, which are the fragments in `start..end`.
fn Timeline.lines_of(
  self,
  start: Size,
  end: Size,
  found: [Tie],
  others: Map<Field, Timeline>,
) -> List<Line> {
  from self

  proved require start < end <= @fragments.size
  proved require every each in @fragments[start..end] {
    history.is_entry_at(each, @fragments[start].at.micros())
  }

  claim every line in result { @bears_out(line) }
  claim every fragment: Fragment {
    result.count(line => line.entry == fragment) == @fragments[start..end].count_of(fragment)
  }

  entries = @fragments[start..end]
  at = entries[0].at
  moment = @value_at(at)
  is_declared = @coverage.covers(Span { first: at.micros(), last: at.micros() })
  if entries is [entry] {
    stands = is_declared or stands_undeclared(entry, moment.verdict)
    return [Line { entry, answer: if stands { moment } else { @out_of_reach(at) } }]
  }

  prove history.entries_at(@fragments, at.micros()).size > 1
  tie = found[found.partition_point(each => each.at < at)]
  sides = @sides_of_tie(start, end, tie.order)
  setting = @setting_of(sides, at.micros(), others)
  placed_by = @placed_by(tie, setting, Grounds())
  turns = running.turns(tie, copy @lineups.get(at.micros()), sides, @search_limit)
  if not has_each_once(turns, entries) { panic("each entry of a tie has one turn") }

  var lines = List<Line>()
  for index, turn in turns {
    invariant every fragment: Fragment {
      lines.count(line => line.entry == fragment)
        == turns[..index].count(done => entries.get(done.position) == fragment)
    }

    entry = entries[turn.position]
    answer = if not is_declared {
      if stands_undeclared(entry, moment.verdict) { moment } else { @out_of_reach(at) }
    } else if shares_answer(turn, index == entries.size - 1, moment.verdict, setting) {
      moment
    } else {
      @running_value(turn, sides, setting)
    }

    lines.push(Line {
      entry,
      answer,
      place: place_in(tie.order, turn.is_fixed, is_declared),
      placed_by: if index == entries.size - 1 {
        @last_placed_by(placed_by, answer, tie, setting)
      } else {
        placed_by
      },
    })
  }

  lines
}

fn Timeline.placed_by(self, tie: Tie, setting: Setting, take more: Grounds) -> List<Excerpt> {
  more.add(setting.lent)
  [Excerpt { field: tie.field, start: setting.start, end: setting.end }].list()
    + @lenders(setting.start, setting.end, more, meets_needs: tie.order != :none_fits)
}

// A last line's value is worked out again from both its place and its moment's answer.
fn Timeline.last_placed_by(
  self,
  usual: [Excerpt],
  answer: Answer,
  tie: Tie,
  setting: Setting,
) -> List<Excerpt> {
  if @debts is some(debts)
      and answer.verdict is :known(_)
      and grounds.skips_between(usual.filter(each => each.field != tie.field), answer.ordered_by) {
    return @placed_by(tie, setting, debts.grounds_in(answer.ordered_by))
  }

  usual
}

fn has_each_once(turns: [Turn], entries: [Fragment]) -> Bool {
  claim if result {
    every fragment: Fragment {
      turns.count(turn => entries.get(turn.position) == fragment) == entries.count_of(fragment)
    }
  }

  all = List.filled_by(entries.size, position => position)
  if turns.map(turn => turn.position).sorted() != all { return false }

  prove every fragment: Fragment {
    turns.count(turn => entries.get(turn.position) == fragment) == entries.count_of(fragment)
  } by {
    prove all.count(position => entries.get(position) == fragment) == entries.count_of(fragment)
  }

  true
}

// Whether an entry of a tie that's declared complete has the answer about its moment.
fn shares_answer(turn: Turn, is_last: Bool, moment: Verdict, setting: Setting) -> Bool {
  // A sum stays known while the order of its amounts is in doubt, but not which of them left it.
  if is_last and turn.is_fixed { return moment is not :known(_) or setting.shaken_by is none }
  match moment {
    :contradicted(_) => not turn.is_fixed or turn.verdict() is not :contradicted(_)
    :unknown(:out_of_reach) => turn.verdict() == moment
    :known(_) | :unknown(_) => false
  }
}

// A lost change could follow an entry whose timestamp isn't declared complete, so the moment's
// value is only the entry's if the entry states it.
fn stands_undeclared(entry: Fragment, moment: Verdict) -> Bool {
  match moment {
    :known(value) | :unknown(:if_consistent(value)) => entry.fact.new_value() == value
    :unknown(:depends_on_order(values)) => values.any(value => entry.fact.new_value() == value)
    :unknown(:out_of_reach | :search_limit_reached) | :contradicted(_) => true
  }
}

fn Timeline.out_of_reach(self, at: Moment) -> Answer {
  (start, end) = @nearest_evidence(@lulls.partition_point(each => each.span.last <= at.micros()))
  @answer(:unknown(:out_of_reach), start, end)
}

// What reaches the fragments in `start..end`. Inside a contradiction, that's worked out as if the
// declaration were right, and is called disputed so that it orders no entries.
fn Timeline.sides_of_tie(self, start: Size, end: Size, order: Order) -> Sides {
  index = @lulls.partition_point(each => each.position < start)
  (previous, next) = (@lulls[index], @lulls[index + 1])
  earlier = if previous.is_trusted {
    previous.earlier
  } else if order == :none_fits
      and @coverage.covers(previous.span)
      and @clash_after(start) is some(clash) {
    Carried { values: clash.forward, origin: clash.start, is_disputed: true }
  } else {
    Carried.silent(start)
  }

  later = if next.is_trusted {
    next.later
  } else if @clash_after(end) is some(clash) {
    Carried { values: clash.backward, origin: clash.end, is_disputed: true }
  } else {
    Carried.silent(end)
  }

  Sides { earlier, later, start, end }
}

fn Timeline.clash_after(self, position: Size) -> read Clash? {
  clash = try @clashes.get(@clashes.partition_point(each => each.position < position))
  if clash.position == position { clash } else { none }
}

// Unless numbers or lending give the whole order, the undisputed values around a tie may help to.
fn Timeline.setting_of(self, sides: Sides, time: Int, others: Map<Field, Timeline>) -> Setting {
  is_whole = @lineups.get(time) is some(tie) and tie.is_whole()
  Setting {
    time,
    start: if is_whole or sides.earlier.is_disputed { sides.start } else { sides.earlier.origin },
    end: if is_whole or sides.later.is_disputed { sides.end } else { sides.later.origin },
    lent: @debts?.only_for_order(sides.start) else Grounds(),
    shaken_by: @shaken_by(sides.start, time, others),
  }
}

// No moment's value rests on the order of amounts alone, so only their lenders show it's in doubt.
fn Timeline.shaken_by(self, start: Size, time: Int, others: Map<Field, Timeline>) -> Grounds? {
  if shaken.at(@shaken, time) is some(doubt) { return doubt.grounds }
  if @fragments[start].fact is not :added(_) { return none }
  lent = try @debts?.only_for_order(start)
  doubts =
    @lenders(0, 0, lent).filter_map(lender => copy shaken.at(others[lender.field].shaken, time))
  if doubts.is_empty() { return none }

  var found = Grounds()
  for doubt in doubts { found.add(doubt.grounds) }
  found
}

// Answers for a point inside a tie, as `value_at` does for a moment.
fn Timeline.running_value(self, turn: Turn, sides: Sides, setting: Setting) -> Answer {
  from self

  var verdict = turn.verdict()
  var start = sides.start, end = sides.end

  // A value that the entry states rests on nothing around its tie.
  is_known = verdict is :known(_)
  if not is_known or @fragments[sides.start + turn.position].fact is :added(_) {
    start = setting.start
    end = setting.end
    if not is_known or is_needed(turn.earlier, turn.later) {
      start = min(start, turn.earlier.origin)
    }

    if not is_known or is_needed(turn.later, turn.earlier) { end = max(end, turn.later.origin) }
  }

  if verdict is :unknown(_) and turn.is_past_limit { verdict = :unknown(:search_limit_reached) }
  doubt = undecided.at(@doubts, setting.time)
  @answer_despite(doubt, setting.shaken_by, verdict, start, end, setting.lent)
}
