# Notes

## Open questions
- **Does a backup include the entries that share its timestamp?** Taken as yes. A caller who can't
  tell gives it as `:changed(value, value)`, which is ordered like any other entry.
- **Does an entry make its new value known at its own timestamp?** Only if that moment is declared
  complete, since a lost entry could share the timestamp and come after it.
- **When a stretch that's declared complete has a gap, is all of it in doubt?** Taken as no. Only the
  part between the fragments that fail to connect is contradicted, and only for that field. The rest
  of the declaration is still believed.

## Rules that must always hold
1. A value is called known only when it follows from the evidence across stretches declared complete.
2. A known value comes with evidence that's enough to work it out again.
3. Entries that fail to connect are reported as a gap, and entries that connect never are.
4. The missing amount that's given for a counter is exact.
5. Entries whose order is ambiguous are never silently ordered. The order in which I hand over the
   evidence changes no answer.
6. Evidence that can't all be true is called contradicted, and no side is picked for me.
