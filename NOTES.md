# Notes

## Open questions
- **Is an `:if_consistent` value carried over a contradiction that's already been found?** Its net
  change could be added up, but the declaration is known to be wrong there, and the sum would pick a
  side (rule 6). Taken as no: like a known value, it has to come from this side of the contradiction.

## Rules that must always hold
1. A value is called known only when it follows from the evidence across stretches declared complete.
2. A known value comes with evidence that's enough to work it out again.
3. Entries that fail to connect are reported as a gap, and entries that connect never are (see 7).
4. The missing amount that's given for a counter is exact, and picks no side in a dispute. Beside a
   tie whose timestamp isn't declared complete, it supposes that nothing was lost inside the tie, so
   matching values order it (`:settled_if_complete`). After a backup of 100, a tie of 120 to 125 and
   125 to 130 is missing 20, though the other order, with a second loss inside it, would make it 15.
5. Entries whose order is ambiguous are never silently ordered. The order in which I hand over the
   evidence changes no answer.
6. Evidence that can't all be true is called contradicted, and no side is picked for me (see 7). A
   contradiction cites what conflicts, enough to work out both its sides.
7. Rules 3 and 6 are only ever left undecided by the search limit, and never silently. If it stops
   before it can tell whether a tie connects, that tie is marked `:search_limit_reached`, and no
   value that a full search could overturn is called known. It makes up no gap or contradiction.
   `reconstruct` doesn't fail for such a tie, and answers the rest.
8. If a field's evidence and declarations are all true, a value given as `:if_consistent` is the real
   one. Its evidence is enough to work it out, and includes the undecided tie.
9. A gap's stretch takes in no other gap, so no loss is reported twice.

## Other rules that a user would notice
- A backup includes the entries that share its timestamp. A caller who can't tell gives it as
  `:changed(value, value)`, which is ordered like any other entry.
- An entry makes its new value known at its own timestamp only if that moment is declared complete,
  since a lost entry could share the timestamp and come after it.
- When a stretch that's declared complete has a gap, only the part between the fragments that fail to
  connect is contradicted, and only for that field. The rest of the declaration is still believed.
- Stated values are believed before declarations. A backup is still known at its own moment, and on
  its far side, when the trail that leads to it is contradicted. It isn't known at that moment if
  another backup disagrees, or if the missing change could be among entries with its timestamp.
- Backups that disagree contradict the moments that they reach across complete stretches, up to the
  next stated value on each side, and they order no tie. There's a gap as well only if the trail
  connects with none of them.
- No value is carried over a tie that may hide a contradiction's missing change.
- An undecided tie puts in doubt the moments and the other ties around it, as far as the trail is
  declared complete, up to the nearest undisputed backup or lone entry with a new value on each
  side. It's decided if the evidence fixes the values on both its sides, no dispute reaches it, and
  one order is found between them.
- A moment in such doubt is `:if_consistent` wherever a single value follows without searching the
  tie, and otherwise `:search_limit_reached`. One follows at least where an undisputed backup or a
  lone entry's stated value reaches the moment, either way, across stretches declared complete, over
  nothing but amounts and entries with old and new numbers.
- Past the search limit, a gap that a full search would pin on one tie may be reported over a longer
  stretch, and then all of that is contradicted if it's declared complete. A tie in it is marked
  `:none_fits` even if it wasn't searched, and then still puts the moments around it in doubt.
- Gaps that overlap are reported as one, with their net amount, as are those that meet inside a tie
  that doesn't connect. Two that only share a stated value at their ends stay apart.
- Where a tie or a dispute leaves a gap's side open, its stretch reaches out to the nearest settled
  value, if that gives it an exact amount and takes in no other gap. Otherwise it's `:ambiguous`.
- Two identical entries in a tie make its order ambiguous, since their ids could be swapped.
- Each field has its own history. A backup that leaves a field out says nothing about it, and the
  order of one field's tie isn't used for another's, even if they share ids.
- Gaps, ties and disputes are listed by record, then field name, then time.
- A text value prints as a JSON string. In an id or a field, a control character prints as U+FFFD.
