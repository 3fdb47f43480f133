# How the core fits together

Callers only see fragments.stet. Its `reconstruct` does two things: it lends orders among the fields
of each record that has rows, and then it builds a timeline for each field, which answers questions.

## One field

| Job | Files |
|-|-|
| Hold the evidence and the declarations. | facts, coverage |
| Say which values a point could have, and how a step changes those. | possible, listed, effect |
| Lay the fragments out as a row of *steps*: the entries of a timestamp, its backups, or a lull. | steps |
| Work out what a tie can do in any order, if it has no amounts or if it has to be searched. | matching, search |
| Do the same if numbers or loans leave only some orders. The result is a *lineup*. | precedence, partial, lineup |
| Carry values along the steps, and find the *breaks* where they fail to connect. | chain, survey |
| Turn breaks into gaps, and work out what's missing from each. | gaps, measuring, spread |
| Settle a tie's order, or find what it puts in doubt if it's too large for that. | ties, undecided, walk |
| Answer for a moment. | timeline, answers |
| Answer for each entry of a statement. | statement, running, places |

history.stet and replay.stet define what could really have happened, which the claims are stated in,
and proofs/ has the lemmas. The slow models are by_hand.tests and small_ties.tests here, and
worlds.tests and records.tests in ../tests. Keep all of those apart from the code that they check.

## Lending

A tie that shares rows with another field's is *linked*. In an *attempt*, each linked tie that's
settled offers its order, and the others borrow it, until nothing changes. If that shows a *fault*,
it's mended, and lending starts again.

| Job | Files |
|-|-|
| Run the attempts, and choose which faults to mend. Start reading here. | lending |
| Offer and borrow for one field, which is a *party*. | party, link, loans |
| Mend one field's faults. | mending |
| Follow a long chain of faults in small *windows* of the record, to save time. | windows, party_window, revision |
| Judge what a higher search limit could change. | zones, exposure, shaken, threats |
| Work out what a finding has to cite from other fields. | grounds, debts, needs, citations |

## Five words for a tie that can't be taken at face value

| A tie is | If | So | See |
|-|-|-|-|
| undecided | The limit stopped its own search, and no order was found that connects. | The values around it, in its own field, aren't known. | undecided |
| shaken | Searching a linked tie in full could contradict it, or another tie in its *zone*, which is as far as a contradiction can reach. | The zone's values are only `:if_consistent`. Lending goes on as it was. | shaken |
| threatened | A full search might not settle its order, or might find that opposed. | Nothing happens, unless a gap or a conflict would rest on that order. Then the ties at fault are silenced. | threats |
| silenced | Mending has forbidden it to lend, because of a threat or a doubt, or since its order didn't stay settled. | It lends nothing in later attempts. If it's *withdrawn*, it doesn't borrow either. | link, mending |
| muted | It's silenced, ruled out or within a dispute's reach, so it might lend if it were cited alone. | A known value or a settled order that cites it also cites what kept it from lending. No verdict changes. | citations |
