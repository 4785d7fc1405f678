# Notes

## Open questions
None.

## Rules that always hold
1. A connection verified by hand is never overruled by a guess. The home keeps its wire in every report, disputed or not.
2. A home with too few readings stays unassigned, unless it was verified.
3. Each home is in at most one group at any time. That group has another home in it, and is clearly closer than any other that `GROUPS` lists. So a home with two equally good matches stays unassigned, unless it was verified.
4. Every home on a line of `GROUPS` passes both tests for chance with the closest other home on that line.
5. A home is only guessed to be on a wire if a home in its group was verified there, and none elsewhere.
6. A suggested move keeps a home on its transformer. Within the limits that README.md gives, it brings its two phases closer, wherever the unassigned homes turn out to be. That holds for a crew that makes just the moves of one reply, in order.
7. No suggested move starts from a disputed wire or ends on one.
8. `MOVES t1` gives just the lines of plain `MOVES` that are on t1, and `MOVES t1/a` just those that start from t1/a, but for any that would break rule 6. Both keep the lines' order.
9. `VISITS`, without a transformer, counts every unassigned home on exactly one line, whatever is marked.
10. A line of `VISITS` names a marked home only if all its choices are marked, and then it says `skipped`. Marks change no other report.
11. No home's wire or group depends on the utility's records, on whether a load is known, or on another meter whose voltage never moves, whether or not that one is verified.
12. In every report, a minute that reads under 50 V is like a minute with no reading.
13. A home's load is known just when it has at least 60 readings in the last 24 hours, and at least half as many as the typical home.
14. Whatever the server has confirmed survives a crash, including marks.
15. Only a home's own meter can report for it.

## Other rules

### Readings and storage
- The first reading for a minute is the one that's kept. One under 50 V is kept and acknowledged like any other.
- A reading is untimely, and dropped, if it's 24 hours old or more than 2 minutes ahead of the server's clock.
- Readings are deleted within about 70 minutes of leaving the 24-hour window, so they may stay in the data folder for a day and 70 minutes.
- A request may end with a carriage return and a line feed.
- `MOVED` is accepted even if the home is verified on another wire, and leaves the record as it was.

### Comparing homes
- A change of over 5% counts as 5%.
- Two homes are compared only on the minutes that both have, and only if there are 60. A meter whose voltage never moves matches nobody.
- If the hillside's voltages moved more than usual in the minutes that two homes share, the two count as that many times further apart.
- A meter seems stuck if its last 60 changes, or all that it has, are each 0.2 V at most. Its minutes since its last larger change are left out of how much the hillside moved. One that flickers is still compared with other homes.
- The first test for chance is that a likeness is 4 standard errors above none. The second is that it still is without the two minutes that add most to it, and it fails if either voltage never moves in the rest. So one step or one dip is never enough, and two dips can be.
- A minute adds to a likeness by the product of the two homes' changes in it. Of minutes that add equally, the earlier is left out first. The 60 shared minutes are counted before any are left out.
- The gap between phases is the middle distance between two wires of one transformer, and takes three such pairs that can be compared. Each wire goes by its first verified home, by name, that correlates by 0.6 with some other home, or else by the first that can be compared with one. A wide gap helps to join homes only as far as three pairs bear it out.

### Groups
- A home never joins a group that it correlates with below 0.6, on average. Once the gap between phases is known, it joins only from within three quarters of that, unless it correlates by 0.999. If most homes have no neighbor within half of the gap, that's one quarter.
- A home is `tied` if another match is at most half as far again as the one that it chose, even a lone home or a cluster that broke up. So is one that's about as close to a home verified on another wire as to the nearest verified home in its group.
- Neighbors that are as like an unverified lone home as a verified one still get the verified home's wire, since that's how a fork in one wire looks.
- A home is `no_match` if no other home stays in the group that it chose.
- A home also has to pass the tests for chance with the closest home in the cluster that it first chose, unless that home has fewer changes than it has. So a new meter that fails seldom takes older neighbors with it.
- A home that leaves a group isn't tried again in that report, even if the home that it failed with leaves too. Of homes that are equally close, just one is tested.
- A verified home names a group only if its own readings clearly put it there.
- Two stretches of one wire may be separate groups, if its homes are over twice as close together as is usual on the hillside.
- An unassigned home's record is never suspected. A home that's both wrongly recorded and disputed is in `SUSPECTS` twice.

### Loads and moves
- A load is the average of a home's readings, rounded toward zero.
- The typical home's count of readings is the middle one among all the homes that have 60 or more, or the lower of the two middle ones.
- A wire is disputed while a home that `SUSPECTS` lists as `disputed` is verified on it. Moves between other wires, even on the same transformer, go on as usual.
- A home that exports, on average, is never moved. Nor is a group's first verified home, while the group has inferred homes.
- An unassigned home is *in doubt* for a transformer unless its record names another transformer. The record's phase doesn't matter.
- A move's *allowance* adds up the loads of the homes in doubt for its transformer, and the unknown loads on its destination wire. Loads count without their sign, and an unknown one counts as the largest that's known on that transformer.
- The allowance is taken off the gap between the move's two phases, as earlier moves leave it. That smaller gap has to be over 10% of the average phase's load, and the move has to narrow it by at least 100 W.
- The move also has to narrow the smaller gap, by any amount, if each home on its source whose load is unknown exports that largest load.
- The average phase's load, and the choice among the moves that qualify, go by the known loads with no allowance taken off.
- A phase with no named group takes part in moves only if all its homes' loads are known and no home is unassigned as `unnamed` or `disputed`. If it has no homes at all, no home may be unassigned.
- `MOVES t1/a` leaves out a move just when it isn't sure to help after only the earlier moves in that reply, and doesn't say so. The 10% and 100 W tests aren't applied again. A place that nobody has named gets `OK 0`.

### Visits
- A disputed group's line counts its unassigned homes, if any. Its choices are its verified homes: those whose wire has the fewest of them first, and then by name. The line stays, as `skipped`, if they're all right and marked.
- An unnamed group's line counts all its homes, an `unchecked` line counts its group's inferred homes, and any other unassigned home has a line of its own. The choices are the homes that are counted, by name.
- A line names its first unmarked choice, or its first if all are marked. Its watts add up the known loads, each without its sign.
- Disputes come first, and `unchecked` lines last. Within each of those three parts, the most watts come first, and equal watts go by the name of the home to visit. The `skipped` lines follow, in the same order among themselves.
- `VISITS t1` gives the lines whose group, or single home, includes a home that's placed on t1 or is in doubt for it.
- Besides `UNSKIP`, only `REMOVE` and a `VERIFY` or `MOVED` that's accepted clear a mark, even if the wire is unchanged.
- A `SKIP` or `UNSKIP` with nothing to change gets `OK` even when the disk is full.
