# fragments

This Stet package works out what an old system's records held in the past. You give it today's
records, a few backups and an audit trail that may have holes in it. It works forward and backward
from the values that those state, and tells you whether a value at any moment is known, unknown or
contradicted, with the evidence for that. It also points out where changes must be missing.

## Find a past value

Add the package to your program with `stet add PATH/TO/THIS/FOLDER audit/fragments`. Then add what
you have to an `Evidence`, declare when the trail is complete, and call `reconstruct`. The `Past` that
it returns answers your questions.

```stet
import audit/fragments { Evidence, Field }

fn day(number: Int) -> Moment { Moment.epoch() + 24h * number }

fn main() {
  stock = Field { record: "bolts", name: "stock" }
  var evidence = Evidence()
  evidence.add("backup", day(1), stock, :held(:number(100)))
  evidence.add("row 1", day(3), stock, :added(20))
  evidence.add("row 2", day(8), stock, :added(-5))
  evidence.add("today", day(9), stock, :held(:number(145)))

  // Logging was off between days 4 and 6.
  evidence.declare_complete(day(1), day(4))
  evidence.declare_complete(day(6), day(9))

  past = evidence.reconstruct()
  for number in [3, 5, 7] {
    answer = past.value_at(stock, day(number))
    ids = answer.evidence.map(fragment => fragment.id).join(", ")
    match answer.verdict {
      :known(value) => Console.print("day {number}: {value}, from {ids}")
      :unknown(_) | :contradicted(_) => Console.print("day {number}: {answer.verdict}")
    }
  }

  for gap in past.gaps {
    if gap.missing is :amount(amount) { Console.print("{gap.field} is missing {amount}") }
  }
}
```

```text
day 3: 120, from backup, row 1
day 5: unknown
day 7: 150, from row 2, today
bolts.stock is missing 30
```

Day 3 follows from the backup, and day 7 from today's record. Day 5 is unknown, since logging was off,
and the two sides of that hole show that 30 came in unrecorded.

To run this example from the package's folder, use `stet run demo/stock.stet`. demo/main.stet is a
longer one, with a contradiction. Read the [limits](#limits) before you rely on the answers.

## Giving evidence

A *field* is one named value of one record. A value is `:number(n)`, `:text(t)` or `:absent`,
which stands for a null or a record that doesn't exist. Give money in its smallest unit. Call
`evidence.add(id, at, field, fact)` for each of these facts, in any order:

| Fact | What it says |
|-|-|
| `:held(value)` | A backup or today's record had this value, after every change stamped at or before `at`. |
| `:changed(old, new)` | An entry of the trail gives both values. |
| `:set(new)` | An entry gives only the new value. |
| `:added(amount)` | An entry gives only the amount that was added to a number. |

`add` fails if the field already has that id, or a number doesn't fit in an Int. If you can't tell
whether a backup came before the entries with its timestamp, give it as `:changed(value, value)`.

`evidence.declare_complete(from, to)` says that no change is missing from that stretch, including
both ends. A third argument narrows it to `:record(id)`, `:fields_named(name)` or `:field(field)`.
Time is counted in microseconds, so let stretches that are meant to join share an end.
**Without a declaration, a value is only known at the moment of a backup.**

## Reading the past

`past.value_at(field, at)` is about the value after every change stamped at or before `at`.
`past.record_at(record, at)` answers for each of a record's fields, and `past.fields` lists them all.

A *tie* is two or more entries for one field that share a timestamp, so time doesn't order them.
The package orders a tie only if just one order fits the evidence.

| `answer.verdict` | Meaning | `answer.evidence` |
|-|-|-|
| `:known(value)` | It follows across stretches declared complete. | What it follows from |
| `:unknown(:out_of_reach)` | No stated value reaches this moment. | The nearest on each side |
| `:unknown(:depends_on_order(values))` | It's one of these, by the order of a tie. | The same |
| `:unknown(:if_consistent(value))` | It's this if all the record's evidence and declarations are true, but a tie had too many orders to tell whether it connects, or agrees with the other fields. | Enough to work it out, and that tie |
| `:unknown(:search_limit_reached)` | There's such a tie, and no single value follows without searching it. | The nearest on each side, and that tie |
| `:contradicted(conflict)` | The evidence can't all be true. `conflict.forward` and `conflict.backward` are what each direction comes to. | What conflicts |

These lists say what's missing or in doubt, and each item prints as a line of text.

- **`past.gaps`** has each place where the evidence fails to connect. `missing` is `:amount(n)` for a
  counter, `:ambiguous` if the amount depends on a tie's order or a dispute, or `:not_a_counter`.
  `look_in` has the stretches where the missing changes must be, and the amount is their sum over
  all of those. Beside a tie whose timestamp isn't declared complete, it supposes that nothing is
  missing between that tie's entries. `is_contradiction` says whether a change is missing where the
  trail is declared complete. Lost changes leave no gap if they cancel out before the next stated
  value, or were overwritten by a `:set`.
- **`past.ties`** has each tie. Its `order` is `:settled(ids)`, `:settled_if_complete(ids)` where
  that timestamp isn't declared complete, `:ambiguous`, `:none_fits` or `:search_limit_reached`.
- **`past.disputes`** has each *dispute*, where backups of the same moment disagree. They
  contradict the moments that they reach.

## Whole audit rows

`evidence.add_row(id, at, record, entries)` adds a row that changed several of a record's fields at
once. It may have a `sequence` number, which is any Int. This is demo/rows.stet:

```stet
import audit/fragments { Evidence, Fact, Field }

fn day(number: Int) -> Moment { Moment.epoch() + 24h * number }

fn entries(before: Int, after: Int, status: Str) -> List<(Text, Fact)> {
  [("balance", :changed(:number(before), :number(after))), ("status", :set(:text(status)))]
}

fn main() {
  var evidence = Evidence()

  // The balances put these two rows in order, and sequence numbers the next two.
  evidence.add_row("a", day(3), "account 7", entries(110, 120, "late"))
  evidence.add_row("b", day(3), "account 7", entries(100, 110, "held"))
  evidence.add_row("c", day(4), "account 7", entries(120, 120, "open"), sequence: 19)
  evidence.add_row("d", day(4), "account 7", entries(120, 120, "shut"), sequence: 12)
  evidence.declare_complete(day(1), day(5))

  past = evidence.reconstruct()
  status = Field { record: "account 7", name: "status" }
  for number in [3, 4] {
    answer = past.value_at(status, day(number))
    Console.print("day {number}: {answer.verdict}")
    for fragment in answer.evidence { Console.print("  status, {fragment}") }
    for excerpt in answer.ordered_by {
      for fragment in past.fragments_in(excerpt) {
        Console.print("  {excerpt.field.name}, {fragment}")
      }
    }
  }
}
```

```text
day 3: known to be "late"
  status, a: was set to "late" at 1970-01-04T00:00:00.000Z
  status, b: was set to "held" at 1970-01-04T00:00:00.000Z
  balance, a: changed from 110 to 120 at 1970-01-04T00:00:00.000Z
  balance, b: changed from 100 to 110 at 1970-01-04T00:00:00.000Z
day 4: known to be "open"
  status, c: was set to "open" at 1970-01-05T00:00:00.000Z, number 19
  status, d: was set to "shut" at 1970-01-05T00:00:00.000Z, number 12
```

A row is refused, and nothing is stored, if it's empty, names a field twice, has a `:held`, repeats
the id of a row of that record, or has an entry that `add` would refuse.

A record's rows that share a timestamp happened in one order, the same in all its fields. Entries
given by `add` aren't linked, even if they share ids.

- **Numbers.** A lower number comes first. Equal numbers say nothing of each other, and unnumbered
  rows and single entries may fall anywhere. Numbers say nothing across timestamps or records, and
  nothing about what's missing. Like stated values, they're believed before declarations.
- **Lending.** Where one field's tie is `:settled`, its rows have that order in the record's other
  fields. That may settle further ties, earlier or later, which lend in turn. No other tie lends.
  In a damaged record, a settled tie may rarely not lend either.
- **Conflicts.** Where two fields settle opposite orders, both ties are `:none_fits` and
  contradicted, and neither order is used. So is a complete tie that can't follow what it's lent.
- **A gap that rests on a lent order supposes that the lending fields' evidence and declarations
  are true.** Such a gap has something in `ordered_by`.

An answer, a gap or a tie that rests on a lent order cites in two parts. Its `evidence` or `entries`
are all of its own field. Its `ordered_by` has the rest, which is whatever settled that order, as
excerpts. Each has a `field`, and `past.fragments_in(excerpt)` returns its fragments. A fragment's
`source` says whether it came from a row, and `fragment.sequence()` is its number, if it has one.
You can work a known value or a settled order out again from just those fragments, in their rows,
and the same declarations. Near a conflict, that can take much of the record.

## Statements

`past.statement(field, from, to)` has a line for each of a field's entries in that stretch, including
both ends, from first to last. It fails if the stretch ends before it starts. This is
demo/statement.stet:

```stet
import audit/fragments { Evidence, Field }

fn day(number: Int) -> Moment { Moment.epoch() + 24h * number }

fn main() {
  balance = Field { record: "account 7", name: "balance" }
  var evidence = Evidence()
  evidence.add_row("pay", day(2), "account 7", [("balance", :added(50))], sequence: 1)
  evidence.add_row("fee", day(2), "account 7", [("balance", :added(-3))], sequence: 2)

  // Nothing says which of these came first.
  evidence.add("tea", day(3), balance, :added(-2))
  evidence.add("bus", day(3), balance, :added(-5))

  evidence.add("today", day(5), balance, :held(:number(140)))
  evidence.declare_complete(day(1), day(5))

  past = evidence.reconstruct()
  for line in past.statement(balance, day(1), day(3)) { Console.print("{line}") }
  Console.print("closing balance: {past.value_at(balance, day(3)).verdict}")
}
```

```text
pay: had 50 added at 1970-01-03T00:00:00.000Z, number 1; then known to be 150
fee: had -3 added at 1970-01-03T00:00:00.000Z, number 2; then known to be 147
bus: had -5 added at 1970-01-04T00:00:00.000Z; then unknown: 140 or 142, by the order of a tie (its tie fits in more than one order)
tea: had -2 added at 1970-01-04T00:00:00.000Z; then unknown: 140 or 145, by the order of a tie (its tie fits in more than one order)
closing balance: known to be 140
```

| A line's | Holds |
|-|-|
| `entry` | The fragment, given singly or in a row. |
| `answer` | The field's value just after that entry, with its evidence. |
| `place` | `:settled` if the entry happened just where its line stands, even if others in its tie are open. Otherwise it's `:settled_if_complete`, `:ambiguous`, `:none_fits` or `:search_limit_reached`, as for a tie, and the line prints that. |
| `placed_by` | If the entry is in a tie, excerpts with the tie and all that its order rests on. |

A timestamp's last line has the answer that `value_at` gives, and its earlier lines have the running
value. If the moment is contradicted, so are all its lines. But a line is never given a value that
may not be the one just after its entry, so **ask `value_at` for a closing balance.** The two can
differ in three cases:

- **No one entry is found to come last.** An entry whose place is open has the value that it states.
  An amount has the values that it can leave, as `:depends_on_order`, or `:search_limit_reached` if
  there are too many, as with ten different amounts at the default limit. Such lines keep to their
  numbers, and come in an order that fits if the limit lets one be found.
- **The timestamp isn't declared complete,** so a lost change could follow the entry. If the moment
  has a value, as from a backup, then a line whose entry doesn't state it is `:out_of_reach`.
- **Amounts were lent an order that a higher search limit could overturn.** Their lines are
  `:if_consistent`, though their sum is known.

## The search limit

Finding a tie's order can take exponential time, above all if it mixes `:added` with other entries. So
`reconstruct(search_limit: n)` bounds the work on each tie. The default takes a few milliseconds.
If the limit is high enough to search every tie in full, nothing is `:search_limit_reached` or
`:if_consistent`. A tie that numbers or lending put wholly in order needs no search, whatever its size.
Where they only split it into parts, the limit applies to each part, and lending may search a tie more
than once.

Past the limit, `past.ties` marks the tie `:search_limit_reached`. A value is still carried over it
if one order is found that connects. That usually works for twenty different amounts, and for many
more if they're small and the tie has only one `:changed`. Otherwise the tie is *undecided*, and the
values around it aren't called known, since it may hide a gap that only shows in its order.

You still get the number wherever it follows without searching the tie, as
`:unknown(:if_consistent(value))`, which prints as `unknown: 127 if the evidence is consistent`.
Amounts and entries with old and new numbers have the same net change in any order. So an undisputed
backup or a lone entry's stated value is carried over them, forward or backward, as far as the trail
is declared complete and isn't contradicted. A higher limit may make that value known, or show that
the evidence can't all be true. Where no single value follows, as after a tie of a `:set` and some
amounts, the answer is `:unknown(:search_limit_reached)`.

A tie past the limit lends nothing, but a higher limit might find that it opposes another field's
order. So the values that this could overturn are `:if_consistent` in those fields too, and have that
tie in `ordered_by`. No gap rests on an order that it could overturn. A tie that such an order would
break is marked `:search_limit_reached` instead, however small it is.

## Limits

- **Small ties can reach the default search limit, and lose known values.** About nine different
  amounts in a tie with other entries are enough. A partly ordered tie with no amounts can reach it at
  13 rows. A high enough limit brings those values back.
- **Past the search limit, a loss can go unreported.** An empty `past.gaps` only means that each field
  connects if no tie is marked `:search_limit_reached`. A dispute may also contradict moments that a
  full search wouldn't.
- **A damaged record has two rare faults.** A settled tie may not lend its order. Very rarely, a value
  that's known at a low search limit is overturned by a full search.
- **Fields aren't searched together.** An order or a conflict that only shows that way isn't found.
- **Losses among one timestamp's numbered rows are netted.** If 500 came in and went out unrecorded
  among them, there's one gap, of `:amount(0)`.
- **The order of a statement's lines can follow their ids** where their place is open.
- **Memory can grow by the square.** Where one field opposes the rest, it grows by the square of the
  fields, and 730 rows of 100 fields take 1 GB. A statement's memory grows by the square of the
  different `:set` values in one unordered tie that's contradicted.
- **Busy days of unnumbered rows are slow if they mix amounts with other entries.** At 20 a day, 7,300
  rows take about 6 seconds. Sequence numbers cure that.

## Size and speed

These are typical costs, apart from the cases under Limits. bench/main.stet measures the main ones.

| Job | Time | Memory |
|-|-|-|
| Reconstruct a million single entries. | 1 to 2 seconds | Up to 1.5 GB |
| Do the same in ties of a hundred, which all reach the search limit. | 45 seconds | |
| Reconstruct a million numbered rows of two fields. | 2 to 7 seconds | Up to 2 GB |
| Do the same where their order has to be lent. | 5 to 16 seconds | About 3 GB |
| Reconstruct 10,000 rows where each day's conflict brings the next to light. | Up to 2 seconds | |
| Reconstruct 5,000 fields, over 5,000 declarations whose scopes take turns. | 1 second | |
| Ask for a value, unless its answer lists many. | About a microsecond | |
| List a million numbered rows in a statement. | 1 to 3 seconds | |
| List a million amounts that are unordered in fours, or 50,000 in nines. | 6 seconds | |

A statement only works out the timestamps that it lists. It searches their unordered entries then,
within the limit that `reconstruct` was given.

## What's proved, and what's tested

The claims are in fragments.stet, mostly on `Evidence.reconstruct`. They hold at every search limit,
for calls that return, and assume the claims of Stet's own libraries.

These are proved for all evidence:

- **Evidence is kept as it's given.** `add` and `add_row` refuse exactly for the reasons above, and
  then change nothing. Otherwise they store all that they're given. A declaration covers exactly its
  stretch, for exactly the fields in its scope.
- **Every tie is listed,** with all of its entries.
- **Two stated values that don't add up always have a gap at or beside them,** if only amounts lie
  between them. This leaves out a value that's stated in a tie, or by several backups of one moment.
  The gap is only proved to overlap or touch the time between the two.
- **A statement has exactly one line for each entry in its stretch,** and no others. Inside a tie,
  that's checked on every call. It's refused exactly when the stretch ends before it starts.

The next four are proved for a field **only if its evidence and declarations are all true, and none
of its ties has an entry from `add_row`.** One wrong backup or one such tie, at any time, leaves the
whole field to the tests.

- **A known value is the real one, and so is an `:if_consistent` one.** If `value_at` lists several
  values, the real one is among them. It calls nothing contradicted.
- **No gap is false.** A change really is missing from its `stretch` and from `look_in`, and it isn't
  called a contradiction. The part about `stretch` holds even if a declaration is wrong.
- **A `:settled` order is the real one,** and its timestamp is declared complete. A
  `:settled_if_complete` order is the real one if nothing was lost at that timestamp.
- **A statement gives no wrong value for an entry that's in no tie.** That's proved of the value at
  the end of its timestamp, which is the one just after the entry if nothing was lost then.

The rest is only tested, and holds apart from the [limits](#limits) above:

- **A gap's missing amount.** Only the subtraction is proved. Finding the values on the gap's two
  sides is tested. So is picking no side in a dispute, and that a counter's gaps add up to what's
  missing between its backups.
- **The order of rows,** which is all that numbers and lending do.
- **That evidence which can't all be true is called contradicted,** where, and what's still known
  around it. An undecided tie may hide such a conflict, and then `:if_consistent` values may be wrong.
- **That you get a value or an order whenever one follows.** Always answering "unknown" or
  "ambiguous" would meet the claims above.
- **The rest of a statement.** That's the order of its lines, the values and places inside a tie, that
  a line has its moment's answer when it should, and that it's the same in every stretch.
- **The other gaps.** The tests check that each is found, and that its `stretch` and `look_in` are no
  wider than they need to be, and take in no other gap.
- **The search limit.** Low limits are compared with a full search, on consistent and contradictory
  evidence alike. That checks which answers are put in doubt, that no gap is made up in another field,
  and that a limit which searches every tie leaves nothing undecided.
- **Everything else.** That's the evidence that's cited, disputes and how far they reach, `record_at`
  and printing. It's also that no value, gap or settled order depends on ids, on field names or on the
  order in which evidence is added.

Small ties are compared with trying every order. The package as a whole is compared with slow models
on over 100,000 random histories, of 6 to 60 ticks, some with many disputes, and some with several
fields under declarations of every scope. Gaps' amounts are compared with what was really lost, and
`:if_consistent` values with adding up by hand. Both sides of each contradiction are worked out again
from the evidence that it cites, and test/scale.stet times awkward evidence against plain. Indexes
and sums are checked at run time.

Rows are tried on over 10,000 random records of two to four fields. Their answers are compared with
what really happened, with a slow model that lists every order of the rows, with what the cited
evidence gives alone, and with a full search. Statements are compared in the same ways, on over 5,000
records.

## Changing the package

core/README.md says how the code fits together, and NOTES.md has the rules that it must keep. To check
a change, run `stet prove --thorough` and then `stet test --thorough --scripts`.
