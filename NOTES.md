# Notes

## Open questions
- **Is an amount exact beside a tie whose timestamp isn't declared complete?** After a backup of 100,
  a tie of 120 to 125 and 125 to 130 is said to be missing 20. It would be 15 if they came in the
  other order, with a second lost change between them. Taken as: matching values order the tie, and
  it's listed as `:settled_if_complete`. The other choice is `:ambiguous`, which would withhold most
  amounts beside a tie where nothing is declared.
- **What should happen when a tie is too large to tell whether it connects?** That's a subset sum
  problem, so rules 3 and 6 can take exponential time to decide. Taken as: say that it's undecided
  (rule 7), and answer the rest. The other choice is for `reconstruct` to fail.
- **Does a backup include the entries that share its timestamp?** Taken as yes. A caller who can't
  tell gives it as `:changed(value, value)`, which is ordered like any other entry.
- **Does an entry make its new value known at its own timestamp?** Only if that moment is declared
  complete, since a lost entry could share the timestamp and come after it.
- **When a stretch that's declared complete has a gap, is all of it in doubt?** Taken as no. Only the
  part between the fragments that fail to connect is contradicted, and only for that field. The rest
  of the declaration is still believed.

## Rules that must always hold
1. A value is called known only when it follows from the evidence across stretches declared complete.
2. A known value comes with evidence that's enough to work it out again.
3. Entries that fail to connect are reported as a gap, and entries that connect never are (see 7).
4. The missing amount that's given for a counter is exact.
5. Entries whose order is ambiguous are never silently ordered. The order in which I hand over the
   evidence changes no answer.
6. Evidence that can't all be true is called contradicted, and no side is picked for me (see 7).
7. Rules 3 and 6 are only ever left undecided by the search limit, and never silently. If it stops
   before it can tell whether a tie connects, that tie is marked `:search_limit_reached`, and no
   value that a full search could overturn is called known. It makes up no gap or contradiction.

## Other rules that a user would notice
- Stated values are believed before declarations. A backup is still known at its own moment, and on
  its far side, when the trail that leads to it is contradicted. It isn't known at that moment if
  another backup disagrees, or if the missing change could be among entries with its timestamp.
- Backups that disagree contradict the moments that they reach across complete stretches, up to the
  next stated value on each side, and they order no tie. There's a gap as well only if the trail
  connects with none of them.
- No value is carried over a tie that may hide a contradiction's missing change.
- An undecided tie puts in doubt the moments and the other ties around it, as far as the trail is
  declared complete, up to the nearest undisputed backup or lone entry with a new value on each
  side. It's decided if the evidence fixes the values on both its sides, no dispute reaches it, and
  one order is found between them.
- Past the search limit, a gap that a full search would pin on one tie may be reported over a longer
  stretch, and then all of that is contradicted if it's declared complete.
- Gaps that overlap are reported as one, with their net amount, as are those that meet inside a tie
  that doesn't connect. Two that only share a stated value at their ends stay apart.
- Where a tie or a dispute leaves a gap's side open, its stretch reaches out to the nearest settled
  value, if that gives it an exact amount and takes in no other gap. Otherwise it's `:ambiguous`.
- Two identical entries in a tie make its order ambiguous, since their ids could be swapped.
- Each field has its own history. A backup that leaves a field out says nothing about it, and the
  order of one field's tie isn't used for another's, even if they share ids.
- Gaps, ties and disputes are listed by record, then field name, then time.
- A text value prints as a JSON string. In an id or a field, a control character prints as U+FFFD.
