# Notes

## Open questions
None.

## Rules that always hold
1. A connection verified by hand is never overruled by a guess. The home keeps its wire in every report, disputed or not.
2. A home with too few readings stays unassigned, unless it was verified.
3. Each home is in at most one group at any time. That group has another home in it, and is clearly closer than any other that `GROUPS` lists. So a home with two equally good matches stays unassigned, unless it was verified.
4. Every home on a line of `GROUPS` passes both tests for chance with the closest other home on that line.
5. A home is only guessed to be on a wire if a home in its group was verified there, and none elsewhere.
6. A suggested move keeps a home on its transformer. Within the limits that README.md gives, it brings its two phases closer, wherever the unassigned homes turn out to be. That holds for a crew that makes just the moves of one reply, in order.
7. No suggested move starts from a disputed wire or ends on one.
8. `MOVES t1` gives just the lines of plain `MOVES` that are on t1, and `MOVES t1/a` just those that start from t1/a, but for any that would break rule 6. Both keep the lines' order.
9. `VISITS`, without a transformer, counts every unassigned home on exactly one line, whatever is marked.
10. A line of `VISITS` names a marked home only if all its choices are marked, and then it says `skipped`. Marks change no other report.
11. No home's wire or group depends on the utility's records, on whether a load is known, or on another meter whose voltage never moves, whether or not that one is verified.
12. In every report, a minute that reads under 50 V is like a minute with no reading.
13. A home's load is known just when it has at least 60 readings in the last 24 hours, and at least half as many as the typical home.
14. Whatever the server has confirmed survives a crash, including marks.
15. Only a home's own meter can report for it.

## Other rules
- The first reading for a minute is the one that's kept, even if it's under 50 V.
- A reading is untimely, and dropped, if it's 24 hours old or more than 2 minutes ahead of the server's clock.
- Readings are deleted within about 70 minutes of leaving the 24-hour window. The files in the data folder can still hold them for up to a day after that.
- A change of over 5% counts as 5%.
- Two homes are compared only on the minutes that both have, and only if there are 60. A meter whose voltage never moves matches nobody.
- If the hillside's voltages moved more than usual in the minutes that two homes share, the two count as that many times further apart.
- A meter seems stuck if its last 60 changes, or all that it has, are each 0.2 V at most. Its minutes since its last larger change are left out of how much the hillside moved. One that flickers is still compared with other homes.
- Homes that correlate below 0.6 with a group, on average, never join it.
- The gap between phases is the middle distance between two wires of one transformer, and takes three such pairs that can be compared. Each wire goes by its first verified home, by name, that correlates by 0.6 with some other home, or else by the first that can be compared with one.
- Once verified homes show how far apart phases are, a home joins a group only from within three quarters of that. If most homes have no neighbor within half of it, that's one quarter.
- A home also has to pass the tests for chance with the closest home in the cluster that it first chose, unless that home has fewer changes than it has. So a new meter that fails seldom takes older neighbors with it.
- A home that leaves a group isn't tried again in that report, even if the home that it failed with leaves too. Of homes that are equally close, just one is tested.
- A minute adds to a likeness by the product of the two homes' changes in it. Of minutes that add equally, the earlier is left out first.
- An unassigned home's record is never suspected.
- A verified home names a group only if its own readings clearly put it there.
- Two branches of one wire may be separate groups, and each then needs a verified home. So may two stretches of a wire whose homes are over twice as close together as is usual on the hillside.
- `VERIFY` is refused if the home is already verified on another wire. `MOVED` isn't, and leaves the record as it was.
- The average phase's load, and the choice among the moves that qualify, go by the known loads with no allowance taken off.
- A phase with no named group takes part in moves only if all its homes' loads are known and no home is unassigned as `unnamed` or `disputed`. If it has no homes at all, no home may be unassigned.
- A group's first verified home isn't suggested for a move while the group has inferred homes.
- A `SKIP` or `UNSKIP` with nothing to change gets `OK` even when the disk is full.
- Reports are worked out one at a time, so one may wait for another.
