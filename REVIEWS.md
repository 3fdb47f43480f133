# Reviews

Bugs 1, 2, 3, 5, 6 and 10 have since been mended. Bugs 4, 7, 8 and 9 are open.

## 2027-01-08, at 1392c7a

I tried the package through a caller that isn't committed. About 260,000 random records, true and
damaged, at limits from 0 to the default, were compared with what really happened, with a full
search, with what they cite and with their ids and fields renamed. I also compared gaps with the
known values beside them, timed 30 shapes and 14,000 repeated patterns, and tried the ends of time
and of Int. Nothing panicked, and true evidence gave no wrong value, order or gap.

"5 to 9" is an old and a new value, "set to 9" only a new value, and "+5" an amount. The search limit
is the default, and rows have no numbers, unless it says otherwise.

### Bugs, worst first

**1. A counter's gap has no amount, though the values on both sides of its hole are known.**
Declare days 1 to 4 and 6 to 9 complete, and give one field any of these by `add`:

| Evidence | Day 4 | Day 6 | `missing` |
|-|-|-|-|
| A backup of 100 on day 1. On day 8, 120 to 100, and 100 to 90. | known, 100 | known, 120 | `:ambiguous` |
| A backup of 100 on day 1. On day 8, 120 to 125, and set to 0. | known, 100 | known, 120 | `:ambiguous` |
| On day 2, absent to 100, and +10. A backup of 130 on day 9. | known, 110 | known, 130 | `:not_a_counter` |

Each should be `:amount(20)`, since SPEC.md promises the exact amount for counters. Each tie is
`:settled`, there's no dispute, and `look_in` is just days 4 to 6, so nothing is ambiguous. The last
two do give 20 if the tie's entries are numbered, or its first is a day earlier. About one in five
of my random gaps with known numbers on both sides had no amount. No amount that was given was wrong.

**2. 7,300 rows with a regular loss take over a minute to reconstruct.** One record has flags f and
g, and two rows a day for 3,650 days from day 0, all declared complete.
- On even days, one row has f 0 to 1 and g 0 to 1. The other has f set to 0 and g 1 to 1. A third
  row, with g 1 to 0, is lost.
- On odd days, one row has both 0 to 1, and the other has both 1 to 0.

It should take under a second, as README.md gives 5 to 16 seconds for a million lent rows. It took
78 seconds, and grows by the square: 0.7 for 365 days, 20 for 1,825 and 134 for 5,000. With the lost
rows put back, or with numbers, 3,650 days take about 0.1 seconds.

**3. The search limit makes up a gap and a contradiction in a sound field.** Days 1 to 5 are declared
complete, and a backup has a balance of 100 on day 1. On day 2 the balance has 17 single entries: 95
to 96, and +10, +20 and so on to +160. A -5 is lost there. On day 3, row a has balance 1456 to 1461
and status "open" to "held", and row b has balance 1461 to 1456 and status "held" to "late".

At a limit of 10,000,000,000, the only gap is the balance's -5 over days 1 to 2, and day 3 is known
to be 1456 and "late". By NOTES.md's rule 7, a lower limit may leave that undecided, but "makes up no
gap or contradiction". At the default, both fields are contradicted on day 3, and each has a gap on
day 3 alone. So an auditor is sent to a field and a day where nothing is missing.

**4. A `:settled` tie doesn't lend its order.** Days 1 to 5 are declared complete, and a backup has g
as 4 on day 1. On day 2, row a has g 4 to 0 and f set to "x", and row b has g -4 and f set to "y".
On day 3 there are four rows:
- c, number 1, has g -4 to 4 and h 1 to 3. d, also number 1, has g -5 and h 3 to 2.
- e, number 2, has g 4 to 1. k, number 3, has g -4 to 0.

g's tie on day 2 is `:settled` as a, b. By README.md's rule on lending, f's is then too, and f is known
to be "y", as it is without day 3. But f's tie is `:ambiguous`, and its value is "x" or "y", even at a
limit of 10,000,000,000. I met this once.

**5. A known value can't be worked out again from what it cites** (rule 2). The last session noticed
this. In tests/row_model.tests, give `damaged_records(25, 5500)` to "a known value or a contradiction
can be worked out again from what it cites". A value is known to be 1, so its cited evidence alone
should give that too, but it's contradicted. One of my own damaged records did the same.

### Named limits that could hurt a user, for the owner to decide

- **A statement can run out of memory.** 8,000 unordered `:set` entries with different values, and a
  backup of that moment that matches none, took 3.9 GB. 2,000 took 250 MB.
- **An empty `past.gaps` can hide a loss.** Bug 3 without day 3 has no gap, and day 2 is
  `:if_consistent` with 1461, where the real balance is 1456. Only that verdict and the tie's mark warn.
- **Busy days are far slower than README.md's figure for lent rows.** Take 20 true rows a day that
  each set a status and move a balance, half by amounts and half by old and new values. Nearly every
  day reaches the limit. 40,000 rows took 28 seconds, so a million would take about 12 minutes.
- **A statement's last line may not have the closing balance,** though the ticket asks for it. After
  100, an unordered +5 and +7 end with "105 or 112". That's NOTES.md's open question.
- **A conflict between fields can pass with no warning.** Row a takes f and g from 0 to 1, and rows b
  and c each have f 1 to 1 and g 0 to 0, at one complete moment. No order fits both fields, but there's
  no gap, and f is known to be 1. The owner has already accepted this.

## 2027-01-08, at bae2cc9

This is a second review of the same code, so the bugs above still stand. The notation is the same.
Through a caller that isn't committed, I tried these:
- About 780,000 counters with lost rows, to see that their gaps add up to what's missing between two
  backups. Their rows were numbered, partly numbered, equally numbered or lent an order.
- About 75,000 records again with a field copied, a note added to each row, the backups doubled or the
  rows split into single entries.
- Statements, worked out again from what they cite, with their ids renamed, and compared with what
  really happened in ties of up to 40 rows. Gaps were worked out again from what they cite too.
- 25 more shapes for time and memory, among them records of up to 800 fields.

Nothing panicked, and true evidence gave no wrong value and no wrong `:settled` place.

### Bugs, worst first

**6. A loss is in no gap, so a counter's missing amounts don't add up.** Days 1 to 5 are declared
complete, and backups have a balance of 100 on day 1 and 170 on day 5.
- On day 3, row a, number 1, is 100 to 110. Rows b and c, both number 2, are 120 to 130 and 130 to 180.
- On day 4, row d, number 1, is 130 to 140, and row e, number 2, is 160 to 170.

The entries add 90 and the balance rises by 70, so -20 is missing, in any order. That's what it says
if c is number 3. But at the default limit and at 10,000,000,000 it gives just two gaps, `:amount(10)`
on day 3 and `:amount(20)` on day 4. An auditor is told that exactly 30 came in unrecorded, and never
hears of the 50 that went out. That's against SPEC.md's exact amount, and rules 3 and 4.

One tie is enough. Leave out day 4, make the last backup 130, and declare only days 1 to 3 complete.
Then -40 is missing, as it says with no numbers at all, but the only gap is `:amount(10)`. It's the same
if there are no numbers, and other fields lend a before b, and a before c. About 1 in 300 of my random
counters with up to 25 rows a day didn't add up, and about 1 in 12,000 with up to 5 or 6.

**7. A small tie with no amounts reaches the search limit, and known values are lost.** README.md says
that such a tie reaches it "at about a thousand entries", "and then only its order is left open".
In both of these, days 1 to 5 are declared complete, backups on day 1 have each field as 0, the rows
are on day 3, and everything is true.
- There are 24 rows. Row i, counting from 0, changes f from item i to item i + 1 of 0 1 2 3 4 0 2 4 1 3
  0 3 1 4 2 0 4 3 2 1 0 1 2 3 4. Where i is a multiple of 3, it also has g i to i + 3. On day 4, f should
  be known to be 4 and g to be 24, as they are if the entries are given singly. But both fields are only
  `:if_consistent`, on day 2 as well. With 30 random rows over four or six values of f, about a third
  of which also moved g, that happened to 143 records of 200.
- There are 13 rows. Number 1 has f 0 to 100, number 2 sets it to 200, and eleven with no number set it
  to 1, 2 and so on to 11. Day 2 should be known to be 0, and day 4 should list the values that it may
  have, as without the two numbers. But day 2 is `:if_consistent`, and day 4 is
  `:search_limit_reached`, with no values.

**8. 730 rows of a wide record take 4 GB, if one column opposes the others.** There are two rows a day
for 365 days, all declared complete. Row i changes each of 199 fields from i to i + 1. One more field
has its old and new values swapped, so it's i + 1 to i. That's 146,000 entries, and README.md gives
about 3 GB for two million. Without the swap it takes 1 second and 200 MB. With it, `reconstruct` took
10 seconds and 4.1 GB, and memory grows by the square of the fields: 300 MB for 50 and 1.1 GB for 100.

**9. The order of a statement's lines depends on the ids** (rule 5). A backup has 100 on day 1, and days
1 to 5 are declared complete. On day 3, row m, number 1, is +5; row n, number 2, is +7; and row a, with
no number, is +5. The lines are m, n, a. Renaming a should change nothing, but as z the lines are z, m,
n, so a different amount comes last. The lines are marked `:ambiguous`, and their values are right.

**10. A gap's amount rests on a lent order that it doesn't cite** (rule 2). Days 1 to 5 are declared
complete. On day 3, rows a and b both have f 100 to 110, and g is 0 to 1 in a and 1 to 2 in b. f's gap is
`:amount(-10)`, and its `ordered_by` is empty. What it cites should give that amount alone, but without
g it's `:ambiguous`.

### Named limits that could hurt a user, for the owner to decide

- **Losses among one timestamp's numbered rows are netted, even where each is plain to see.** After a
  backup of 100, rows 1 to 4 of a complete day are 100 to 110, 610 to 620, 620 to 630 and 130 to 140. So
  500 came in and went out unrecorded, but the one gap "is missing a net change of 0", and no line's
  conflict shows either amount. On four different days, they have gaps of 500 and -500. Likewise,
  128,000 numbered rows with every seventh lost have a single gap.
