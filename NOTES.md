# Notes

## Open questions
None.

## Rules that must always hold
README.md lists the limits, which are the only known exceptions to these.

1. **Known values.** A value is called known only when it follows from the evidence across stretches
   declared complete.
2. **True evidence.** If a record's evidence, numbers and declarations are all true, each known or
   `:if_consistent` value and each `:settled` order is the real one, no gap is false, and nothing is
   contradicted. For a field that's in no row, only its own evidence and declarations have to be true.
3. **Citations.** A known value can be worked out again from what it cites and the declarations alone.
   So can both sides of a contradiction, and an `:if_consistent` value, which also cites the undecided
   tie. Whatever rests on an order also cites what settled it, even from another field.
4. **Gaps.** Entries that fail to connect are reported as a gap, and entries that connect never are. A
   gap's stretch takes in no other gap, so no loss is reported twice.
5. **Amounts.** The missing amount that's given for a counter is exact, and picks no side in a dispute.
   - Beside a tie whose timestamp isn't declared complete, it supposes that nothing was lost inside the
     tie, so matching values order it. After a backup of 100, a tie of 120 to 125 and 125 to 130 is
     missing 20, though the other order, with a second loss inside it, would make it 15.
   - Take a counter whose entries all lie between two backups, and are all amounts or old and new
     numbers, with no dispute and no undecided tie. If each of its gaps has an amount, they add up to
     exactly what's missing between those backups.
6. **Order.** Entries whose order is ambiguous are never silently ordered. No answer depends on how ids
   or field names sort, or on the order in which fragments, rows or a row's entries are given.
7. **Contradictions.** Evidence that can't all be true is called contradicted, and no side is picked.
   No `:if_consistent` value is carried over a contradiction that's been found.
8. **Conflicts between fields.** No field outranks another. Where two settle opposite orders, or more
   settle orders that make a circle, all of those ties are `:none_fits`, and no value is known on the
   strength of those orders. If a field can't follow a lent order, but settles none of its own, only
   its own tie is `:none_fits`. The lender stands, and its order is still lent to other fields.
9. **A dispute's reach.** Backups that disagree order no tie. They contradict the moments that they
   reach across complete stretches, up to the next stated value on each side. They only reach back over
   a tie if, between them, they rule out a value that it could start from. So they never reach back
   over a timestamp whose entries all give only a new value, whether those are ordered or not.
10. **The search limit** is all that ever leaves rules 4 and 7 undecided, and it never does so silently.
    - If it stops before it can tell whether a tie connects, that tie is marked
      `:search_limit_reached`, and `reconstruct` still answers the rest.
    - No value that a full search could overturn is called known. One that another field's order could
      be set against is `:if_consistent`, even where the same entries given singly would leave it known.
    - It makes up no gap or contradiction, in any of a record's fields, but a real dispute may
      contradict moments that a full search wouldn't. A dispute never reaches over a tie that wasn't
      searched. It can reach over another, which a full search would have lent an order or ruled out.
    - If it's high enough to search every tie in full, no tie, line or answer is
      `:search_limit_reached`, and no value is `:if_consistent`.
11. **Refusals.** A row that's refused stores nothing.
12. **Statements.** Each entry in a statement's stretch has exactly one line, and nothing else has any.
    That line is the same whichever stretch is asked for. A timestamp's last line has the moment's
    answer, except in the three cases in README.md, where that may not be the value just after its entry.

## Other rules that a user would notice

### Values
- An entry makes its new value known at its own timestamp only if that moment is declared complete,
  since a lost entry could share the timestamp and come after it.
- A backup that leaves a field out says nothing about it.
- Stated values are believed before declarations. A backup is still known at its own moment, and on
  its far side, when the trail that leads to it is contradicted. It isn't known at that moment if
  another backup disagrees, or if the missing change could be among entries with its timestamp.
- When a stretch that's declared complete has a gap, only the part between the fragments that fail to
  connect is contradicted, and only for that field. The rest of the declaration is still believed. No
  value is carried over a tie that may hide the missing change.

### Gaps
- A dispute has a gap as well only if the trail connects with none of its backups.
- Gaps that overlap are reported as one, with their net amount, as are those that meet inside a tie
  that doesn't connect. Two that only share a stated value at their ends stay apart.
- Where a tie or a dispute leaves a gap's side open, its stretch reaches out to the nearest settled
  value, if that gives it an exact amount and takes in no other gap. Failing that, it has the
  amount that the known values on each side of its holes give. Otherwise it's `:ambiguous`.
- A gap's `before` and `after` are at the ends of its stretch, so one can be open though the values
  beside its holes give it an amount.
- A gap among ordered rows runs from the stated value before its first loss to the one after its last.
  Its amount is 0 if the field's entries add up, and only their order is opposed.
- If a partly ordered tie's losses leave it at a value that the trail beside it can't have, its gap
  reaches out to the nearest settled value. If another gap comes first, the two are reported as one.

### Ties and rows
- Two identical entries in a tie make its order ambiguous, since their ids could be swapped.
- Numbers and lent orders chain together, even through rows that a field isn't in.
- A tie that's declared complete is `:none_fits` if its lent order doesn't connect with the values that
  reach it. Numbers are believed, so a numbered tie stays `:settled` if the loss is plainly outside it.
- If what a known value or a settled order cites takes in a tie that a conflict, a dispute or the
  limit kept from lending, it cites all the linked fields out to where no conflict can cross. If it
  takes in a large tie that was lent an order, it cites what settled that too.

### Past the search limit
- An undecided tie puts in doubt the moments and the other ties around it, as far as the trail is
  declared complete, up to the nearest undisputed backup or lone entry with a new value on each
  side. A tie that numbers or lending put wholly in order keeps that order there.
- Such a tie is decided if the evidence fixes the values on both its sides, no dispute reaches it, and
  one order is found between them.
- A gap that a full search would pin on one tie may be reported over a longer stretch, and then all of
  that is contradicted if it's declared complete. A tie in it is marked `:none_fits` even if it wasn't
  searched, and then still puts the moments around it in doubt.
- A tie that opposes another by an order that a full search might not lend is marked
  `:search_limit_reached`, as is one that such an order would break. But if only the tie itself could
  overturn what it's lent, it has a gap either way, and that's reported.

### Statements and printing
- An earlier line of a contradicted moment gives what each direction comes to just after its entry. If
  its place is open, or the conflict doesn't reach it, it has the moment's own answer.
- Backups that disagree contradict a tie's lines up to its first stated value, and every amount among
  unordered entries that they reach, even if the moment is known.
- Gaps, ties and disputes are listed by record, then field name, then time.
- A text value prints as a JSON string. In an id or a field, a control character prints as U+FFFD.
