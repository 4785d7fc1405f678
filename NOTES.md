# Notes

## Open questions
- **Can a silent home on a move's source wire be exporting?** The allowance that the owner gave leaves such a home out, yet moves must always help, and its export could make one do harm. We keep the promise, and hold back just the moves that could then fail to help. If silent homes can be taken to draw power, `is_sure_to_help` in src/balance.stet can go, and a silent exporter becomes a fifth limit in README.md and in the proof.
- **Should a home that exports be moved?** We only move homes that draw power. With phases at 3,000, 1,000 and 2,000 W, moving a 1,000 W export from the second to the first would even them out, and isn't suggested.
- **How often do meters report?** SPEC.md doesn't say. We take one reading a minute, stamped by the meter's own clock, and compare the last 24 hours. A meter that reports less often stays `too_few`.
- **What are "too few readings" and "equally good"?** We ask for 60 minute-to-minute changes, and for a runner-up that's more than half as far again as the best match. No real readings were at hand, so check both against a street whose wiring is known.
- **Does a match count if `GROUPS` doesn't list it?** A home may tie between a group and a lone home, or a cluster whose homes all tied or left. We keep it unassigned, since that other match may be a real wire. Letting it in would place a few more homes, and risk wrong guesses. But two neighbors that are as like a lone home as a verified one do get that wire, until the lone home is verified on another, since that's also how a fork in one wire looks.
- **How much do real transformers sway?** On wires that branch, a sway of volts from minute to minute can put two phases in one group (README.md has the rates). And if the only transformer with three verified phases sways far more than the rest, most homes on the others stay unassigned. If such sway is common, the comparison should first take out what a transformer's phases share.
- **What if two homes that dip together were verified on different wires?** Both keep their wires, and the rest of their group stays unassigned until a crew settles it. A majority doesn't win.
- **Which load should be evened out?** We use each home's average over the last 24 hours, and not its evening peak. So a move can put two evening loads on one phase, and double its peak.

## Rules that always hold
1. A connection verified by hand is never overruled by a guess. The home keeps its wire in every report, disputed or not.
2. A home with too few readings stays unassigned, unless it was verified.
3. A home with two equally good matches stays unassigned, unless it was verified.
4. Each home appears in at most one group at any time. That group has another home in it, and is clearly closer than any other that `GROUPS` lists.
5. A home is only guessed to be on a wire if a home in its group was verified there, and none elsewhere.
6. A suggested move keeps a home on its transformer. Within the limits that README.md gives, it brings its two phases closer, wherever the unassigned homes turn out to be.
7. What the server has confirmed survives a crash, and only a home's own meter can report for it.
8. The utility's records never influence which wire or group a home is placed in.
9. No suggested move starts from a disputed wire or ends on one.
10. Every home on a line of `GROUPS` passes both tests for chance with the closest other home on that line.

## Other rules
- The first reading for a minute is the one that's kept.
- A reading is untimely, and dropped, if it's 24 hours old or more than 2 minutes ahead of the server's clock.
- Readings are deleted within about 70 minutes of leaving the 24-hour window.
- A reading under 50 V is a blackout, and gives no change. A change of over 5% counts as 5%.
- Two homes are compared only on the minutes that both have, and only if there are 60. A meter whose voltage never moves matches nobody.
- If the hillside's voltages moved more than usual in the minutes that two homes share, the two count as that many times further apart.
- Homes that correlate below 0.6 with a group, on average, never join it.
- Once verified homes show how far apart phases are, a home joins a group only from within three quarters of that. If most homes have no neighbor within half of it, that's one quarter.
- A home also has to pass the tests for chance with the closest home in the cluster that it first chose, unless that home has fewer changes than it has. So a new meter that fails seldom takes older neighbors with it.
- A home that leaves a group isn't tried again in that report, even if the home that it failed with leaves too. Of homes that are equally close, just one is tested.
- A minute adds to a likeness by the product of the two homes' changes in it. Of minutes that add equally, the earlier is left out first.
- An unassigned home's record is never suspected.
- A verified home names a group only if its own readings clearly put it there.
- Two branches of one wire may be separate groups, and each then needs a verified home. So may two stretches of a wire whose homes are over twice as close together as is usual on the hillside.
- `VERIFY` is refused if the home is already verified on another wire. `MOVED` isn't, and leaves the record as it was.
- A home's load is known once it has 60 readings in the window.
- The average phase's load, and the choice among the moves that qualify, go by the known loads with no allowance taken off.
- A phase with no named group takes part in moves only if all its homes' loads are known and no home is unassigned as `unnamed` or `disputed`. If it has no homes at all, no home may be unassigned.
- A group's first verified home isn't suggested for a move while the group has inferred homes.
- Reports are worked out one at a time, so one may wait for another.
