# Which Wire Feeds This House

A server that works out which transformer and phase each home is on. Meters send voltage and load over UDP. The server groups the homes whose voltages dip together, and names each group from the homes that a crew verified by hand. Engineers connect over TCP, and get a wiring list, suspected record errors, moves that would even out the load, and the homes that a crew should visit next.

## Running it

    stet build
    TOKEN=$(openssl rand -hex 16)
    ENGINEERS=ana:$TOKEN tmp/main --listen 127.0.0.1:7000 --meters 127.0.0.1:7000 --data data &

`ENGINEERS` has a `name:token` for each engineer, with commas between. Once the server says that it's listening, this plays a dozen meters against it and prints each report:

    python3 demo/hillside.py 7000 $TOKEN

Nothing is encrypted, and the toolchain's SHA-256 hasn't been audited, so keep both ports on a private network. There's room for 5,000 homes. With a day of readings from each, a report takes up to about 10 seconds and the server about 300 MB.

## For engineers

Connect to `--listen`, and send one command on each line. A name has up to 64 letters, digits, `-`, `_` and `.`, and its case is ignored. A wire is a transformer's name and a phase from `a` to `c`, as in `t1/a`.

| Command | What it does |
|-|-|
| `AUTH token` | Signs in. This has to come first. |
| `ADD home` | Adds a home, and replies `OK key` with the key for its meter. |
| `REKEY home` | Replaces that key. |
| `REMOVE home` | Forgets a home and its readings. |
| `RECORD home wire` | Enters what the utility's records say. `-` for the wire clears it. |
| `VERIFY home wire` | Enters what a crew found by hand. |
| `UNVERIFY home` | Withdraws that. |
| `MOVED home wire` | Says that a crew has just rewired the home. This verifies it on its new wire, and its earlier voltages are no longer compared. |
| `SKIP home` | Marks a home, so that `VISITS` names another if it can. |
| `UNSKIP home` | Clears that mark. |

The reply is `OK` once the change is on disk, or `ERR` and a word from src/rejection.stet. The connection is closed after `ERR unknown`, `ERR denied` (a wrong token) and `ERR down` (the change may or may not have been saved).

A report's reply is `OK n` and then n lines.

| Report | A line | Meaning |
|-|-|-|
| `WIRING` | `casa-02 t1/a inferred` | Each home's wire, and whether it's `verified` or `inferred`. |
| | `casa-nova - too_few` | A home that's unassigned, and why (see below). |
| `GROUPS` | `t1/c casa-11 casa-12` | Two or more homes that dip together, after their wire, `unnamed` or `disputed`. |
| `SUSPECTS` | `casa-02 t1/a inferred recorded t1/c` | The record disagrees with the wiring list. |
| | `casa-04 t1/a verified disputed` | It dips with a home that was verified on another wire. |
| `LOADS` | `t1/a 2300 6 0` | Average watts, homes, and how many of those have no known load. The last line, `-`, is for the unassigned. |
| `MOVES` | `casa-03 t1/a t1/c 400` | Move this home from one wire to the other, which shifts this many watts. Make the moves in order. `MOVES t1` and `MOVES t1/a` give one crew's share (see "Moves for one transformer or wire"). |
| `VISITS` | `casa-07 unchecked 1281 3 0` | The home to visit, why, and the watts, homes and unknown loads that the visit is for. See "Which home to visit next". |

| Unassigned as | Because |
|-|-|
| `too_few` | It has under 60 minute-to-minute changes in the last 24 hours. |
| `no_match` | No group is close enough, or the likeness rests on so few shared dips that it may be chance, or no other home stayed in the group that it chose. |
| `tied` | Another match is at most half as far again as the one that it chose, or is closer. That may be a lone home, or a cluster that broke up. Or a home verified on another wire is about as close as the nearest verified home in its group. |
| `unnamed` | Nobody in its group is verified. Verifying one names them all. |
| `disputed` | Its group's verified homes are on different wires. |

**A match that `GROUPS` doesn't list still makes a tie,** since it may be a real wire. But neighbors that are as like an unverified lone home as a verified one still get the verified home's wire, since that's also how a fork in one wire looks.

**A majority doesn't settle a dispute.** Each verified home keeps its wire, and the rest of the group stays unassigned until a crew settles it.

**A likeness has to pass two tests for chance.** A home's likeness to the closest other home on its line of `GROUPS` has to be 4 standard errors above none, and still be so with the two minutes that add most to it left out. It fails if either voltage never moves in the minutes that remain. The two homes need 60 shared minutes, counted before any are left out. So one step or one dip is never enough, and two dips can be. Strangers who share several steps of the grid, and little else, can still be grouped.

The thresholds are fixed: 60 changes, half as far again, and 4 standard errors.

**Start by verifying a home on all three phases of one transformer.** That tells the server how far apart phases are, if their meters work and share an hour of readings. Without it, if a transformer sways much more than its phases dip, and the readings are noisy or cover only an hour or two, it can take the three phases for one. And if most wires have just one meter, a swaying transformer or grid can make strangers look like neighbors. Don't stop at a transformer that sways far more than the rest, or most homes on the others stay unassigned.

**One bad verified home can't widen that gap enough to merge phases,** whether its clock is off or it's really from elsewhere. A wide gap helps to join homes only as far as three pairs of verified wires bear it out, and one home is in two at most. But such a home doesn't show the gap either, so the risk above is as if its phase weren't verified: with 4 V of sway and 0.7 V of meter noise, 7 guesses in 10 were wrong either way, and 59 hillsides in 60 showed a dispute. Verifying a second home on its wire mends that, unless the bad one comes first by name and dips with some other home. Two bad homes can still merge phases. And a home that's verified on the wrong wire passes that wire to its real neighbors, until one of them is verified.

**Wires that branch need more visits,** since each branch may be a group of its own. And where a transformer sways far more than its branches dip, homes on two of its phases can still end up in one group. **So verify all three phases of any transformer that sways.** A mixed group then usually comes out `disputed`, but wrong guesses under heavy sway remain a limit. These simulations had 4 V of sway from minute to minute:

| Hillside | Verified | Wrong guesses |
|-|-|-|
| One swaying transformer, with tangled wires | One phase | 1 in 170 |
| | All three | None in 60,000 |
| One swaying transformer among three calm ones, with forked wires | One of its phases, and three of a calm one | 1 in 16, on 8 hillsides in 100 |
| | All three of each of those | None in 7,000 |
| Three swaying transformers, with one home on each wire | Three phases of one, and one of another | 10 on 200 hillsides |
| The grid sways for the only 80 minutes that one wire's meters have run | Each other wire | 1 on 100 hillsides |

**A stuck meter doesn't take other homes off their wires.** That includes one that flickers by 0.1 V, or that stuck partway through the day. But if a meter was stuck and has since moved again, its flat hours pass for a calm grid. While most other meters have only a few hours of readings, that can leave their homes unassigned.

With little sway, the risk is that two strangers shower at the same times, so wait for some hours of readings. On hillsides of 14 homes, many alone on their branches, that put two wires in one group on 1 in 60,000 after 100 minutes, and on none of 60,000 after 200.

### Which home to visit next

Each line of `VISITS` is one visit, written as `home reason watts homes unknown`.

| Reason | One line for each | It counts | Its choices of home to visit, in order |
|-|-|-|-|
| `disputed` | disputed group | the group's unassigned homes, if any | its verified homes: those whose wire has the fewest of them first, and then by name |
| `unnamed` | unnamed group | all its homes | those homes, by name |
| `tied`, `no_match` or `too_few` | home that `WIRING` gives that reason | that home | that home |
| `unchecked` | named group with just one verified home | its inferred homes | those homes, by name |

`homes` is how many homes the line counts, `unknown` is how many of those have no known load, and `watts` adds up the known loads, each without its sign. Disputes come first, since they stop moves, and `unchecked` lines come last. Within each of those three parts, the most watts come first, and equal watts go by the name of the home to visit.

A crew takes the first line, enters what it finds, and asks again, since one visit can change other lines:

| At the home, the crew | It sends |
|-|-|
| finds the wire of a home that wasn't verified | `VERIFY home wire` |
| finds that a disputed verification was wrong | `UNVERIFY home`, and then `VERIFY home wire` |
| finds that a disputed verification was right | `SKIP home`, to get the next choice |
| can't get in | `SKIP home`, and `UNSKIP home` once it can |

    > VISITS
    OK 2
    x1 unnamed 451 2 0
    a2 unchecked 1500 3 0
    > SKIP x1                  Nobody is home.
    OK
    > VISITS
    OK 2
    x2 unnamed 451 2 0
    a2 unchecked 1500 3 0
    > VERIFY x2 t1/b           That names the group, and leaves it to be checked.
    OK
    > VISITS
    OK 2
    a2 unchecked 1500 3 0
    x1 unchecked 200 1 0 skipped

A line names the first of its choices that isn't marked. If all are marked, it names the first and ends with `skipped`. Such lines follow all the others, in the same order among themselves. A marked home is still counted, and no other report takes any notice of marks. Besides `UNSKIP`, only `REMOVE` and a `VERIFY` or `MOVED` that's accepted clear a home's mark, even if the wire is unchanged.

`VISITS t1` gives only the lines whose group, or single home, includes a home that's placed on t1 or is in doubt for it (see below).

**An empty list doesn't mean that every verification was checked.** A verified home that's in no group gets no line. And if every verification in a dispute is right, the group mixes two wires, and its line stays, as `skipped`.

### When a move is suggested

A wire is *disputed* while a home that `SUSPECTS` lists as `disputed` is verified on it. No move starts from a disputed wire or ends on one. Moves between other wires, even on the same transformer, go on as usual.

A home that exports, on average, is never moved. A home's load is the average of its readings in the last 24 hours, so a move can raise a phase's evening peak.

**A load is known only if the home has at least 60 readings, and at least half as many as the typical home.** The typical count is the middle one among all the server's homes that have 60 or more, or the lower of the two middle ones. Blackouts aren't counted. Loads can still mislead while most meters are new, or when the missing hours were the busy ones.

The server can't know where an unassigned home is, so it allows for the worst.

- An unassigned home is *in doubt* for a transformer unless its record names another transformer. The record's phase doesn't matter. Without a record, it's in doubt for every transformer.
- A move's *allowance* adds up the loads of the homes in doubt for its transformer, and of the homes placed on its destination wire whose load isn't known. Loads count without their sign. An unknown load counts as the largest known load, without its sign, of any home placed on that transformer.
- The allowance is taken off the gap between the move's two phases, as earlier moves in the list leave it. That smaller gap has to be over 10% of the average phase's load, and the move has to narrow it by at least 100 W.
- A home on the move's source wire whose load isn't known adds nothing to the allowance. But it may be exporting, so the move also has to narrow the smaller gap, by any amount, if each such home exports that largest known load.

So each move brings its two phases closer, wherever the unassigned homes turn out to be. A move can still do harm if:
- a record names the wrong transformer
- a silent home is heavier than any known on its transformer
- a guess is wrong, or a verification is wrong and nothing disputes it, or all the verifications in a dispute are wrong
- some homes were never added
- a known load misleads, as above

**An empty `MOVES` can mean a dispute, or that too much is unassigned,** and not that the load is even. `SUSPECTS` lists the disputes, and the moves come back once a crew settles them. The last line of `LOADS` shows how much is unassigned. Verifying those homes or entering their records brings moves back.

### Moves for one transformer or wire

`MOVES t1` gives the lines of plain `MOVES` that are on t1. `MOVES t1/a` is for a crew that's sent to take load off t1/a, and gives only moves that start from it. The lines are unchanged, and keep their order. A place that nobody has named, or that has nothing to move, gets `OK 0`.

    > MOVES
    OK 3
    b2 t1/b t1/c 700
    a2 t1/a t1/b 200
    e2 t2/b t2/a 400
    > MOVES t1
    OK 2
    b2 t1/b t1/c 700
    a2 t1/a t1/b 200
    > MOVES t1/b
    OK 1
    b2 t1/b t1/c 700
    > MOVES t1/a
    OK 0

**A wire's list leaves out a move that needs another wire's move first.** Here t1's phases carry 1,400, 1,300 and 0 W, so moving a2 before b2 would turn a gap of 100 W into one of 300 W. `MOVES t1/a` lists it once `MOVED b2 t1/c` has been entered. A move is left out just when it isn't sure to bring its two phases closer, after only the earlier moves in the same reply. One that's sure to help stays, even if it would then miss the 10% or the 100 W test.

**Have one list in hand for a transformer at a time.** Each wire's list assumes that no other home there is moved meanwhile. To work on two of its wires, use `MOVES t1`, or enter the first crew's moves and then ask again.

## For meters

A meter sends `--meters` a datagram of up to 1,400 bytes, with one or more readings:

    SIGNATURE HOME TIME VOLTS WATTS [TIME VOLTS WATTS ...]

Send one reading a minute, best as that minute's averages. A meter that reports less often stays `too_few`. `TIME` is in Unix seconds, so meters need their clocks set. `VOLTS` is from 0 to 1000 with up to two decimals, and `WATTS` is whole and at most a million either way. `SIGNATURE` is the HMAC-SHA-256, in hex, of everything after the first space, and its key is the 32 characters that `ADD` gave. In bash, with those in `KEY`:

    text="casa-nova $(date +%s) 126.8 450"
    signature=$(printf %s "$text" | openssl dgst -sha256 -hmac "$KEY" -r | cut -c1-64)
    exec 3<>/dev/udp/127.0.0.1/7000; printf %s "$signature $text" >&3; head -1 <&3

Once the readings are on disk, the reply is `OK TAG added repeated untimely`, which is the signature's first 8 digits and three counts. `ERR TAG bad` means that a reading was malformed, and none was kept. After `ERR TAG down` or silence, send it again, which is always safe. A datagram that isn't signed with its home's key gets no reply.

A reading under 50 V is a blackout. It's kept and acknowledged like any other, but counts for nothing in any report, whatever its watts.

## How it works

Each report starts afresh from what's saved (src/survey.stet), and no guess is ever stored.

1. **traces** and **distances** correlate the voltage changes of every two homes, allowing for how rough the minutes that they share were.
2. **phase_gap** measures how far apart the verified phases are. **clusters** proposes groups, with a second look at any whose homes are unusually close, and **matches** lets a home into one only if it's a clear winner. It then matches each home against the groups that result, and takes a home out if its own no longer wins clearly, or if its likeness to the closest home there may be chance, until the groups hold still.
3. **wiring** names the groups and places the homes.
4. **loads**, **moves** and **balance** find the moves.
5. **visits** lists the visits, from the same entries and the marks.

## How sure it is

The proofs cover the calls that return, and trust the store to keep what it's given. They also start from two things that the server measures, and that are only tested: how close two homes are, and each home's load. The sections above give the cases in which each of those misleads.

Below, *clearly closer* means that the other is more than half as far again. A home is only set against those that it can be compared with, which takes 60 shared changes.

Proved, of the wiring (src/wiring.stet, src/matches.stet and src/survey.stet):
- Each saved home is placed or left unassigned exactly once, and every report starts from that list.
- A verified home is placed on the wire that it was verified on, and no guess is marked as verified.
- A home that isn't verified is unassigned if it's in no group, and is in no group if it has fewer than 60 changes.
- A home's group has another home in it, correlates with it by at least 0.6 on average, and is clearly closer than every other group in `GROUPS`. So a home with two equally good groups is in neither.
- The cluster that a grouped home first chose was clearly closer than every other, lone homes included. If the gap between phases is known, it was within three quarters of that, or else correlated by 0.999.
- Every home in a group has passed the check for chance with the closest other home in that group.
- A home that isn't verified gets a wire exactly when a home in its group was verified on that wire, and none on another.
- Such a home is clearly closer to a verified home in its group than to any that was verified on another wire. If it can't be compared with the one in its group, its average distance to the group stands in.
- No record, mark or meter's key affects a home's wire or group. Marks affect only `VISITS`, and keys affect no report.

Proved, of the loads (src/survey.stet, src/readings.stet and src/state.stet):
- No reading under 50 V is among those that a report is worked out from.
- Going by those readings, a home's load is known just when it has 60, and half the typical count. No load, known or not, affects a home's wire or group.

Proved, of the moves (src/moves.stet and src/moves_proof.stet), with or without an argument:
- A move starts from its home's wire, shifts that home's own average load, and stays on its transformer. No home is moved twice. By the known loads, the moves together leave no phase heavier than the heaviest was.
- No move starts from or ends on a wire where a home in a disputed group was verified. A group is disputed whenever two of its homes were verified on different wires.
- A transformer's moves are worked out from all the homes placed on it, and all the unassigned ones.
- When a crew makes just one reply's moves, in order, each brings its two phases closer, wherever the unassigned homes are. The proof assumes that:
  - every home was added, and every guess and verification is right
  - an unassigned home's record, if it has one, names the right transformer
  - no silent home draws or exports more than the largest known load on its transformer
  - each known load is the home's real load. **That can be far off while most meters are new, or when a home's missing hours were the busy ones, and a move can then do harm.**
- With an argument, the moves are among those of plain `MOVES`, in the same order. `MOVES t1` gets all of t1's, and no others.
- `MOVES t1/a` only takes homes off t1/a. It gets every such move if they're all sure to help without the other wires' moves.

Proved, of the visits (src/visits.stet):
- Without a transformer, every unassigned home is counted on exactly one line, whatever is marked. A line counts just the unverified homes of its group, or its single home.
- A line names one of its choices. That home is marked only if all the choices are, and just then the line says `skipped`. Such lines come after all the others.
- A line's three numbers are those of the homes that it counts, and the marks are read from the same saved state as the homes.

Proved, of a report's lines (src/reports.stet):
- `WIRING` has one line for each home, with its wire and whether that was verified.
- `GROUPS` names no home twice. Each line has just one group's homes, under its wire if it has one, and no group is left out.
- `MOVES` has just the moves above, in order.

Proved, of changes:
- `VERIFY` never replaces an earlier verification. Only `VERIFY`, `MOVED`, `UNVERIFY` and `REMOVE` change a verification, and only that of the home that they name. That's claimed of each method in src/state.stet that edits, so a new one needs a claim too.
- A new home isn't verified or marked, and `MOVED` verifies a home on its new wire.
- `SKIP` and `UNSKIP` change only their own home's mark. An accepted `VERIFY` or `MOVED` clears it. `UNVERIFY`, `REKEY`, `RECORD`, readings and a refused `VERIFY` leave it alone.
- `REMOVE` deletes no other home's readings, and the sweep of old readings deletes no hour that's still in the window.
- Readings are saved only for the home that a datagram names, and only if the check of its signature passed with that home's current key.
- No command runs on a connection before a token has been accepted on it.

Only tested:
- That the groups are the real wires, and that most homes get one: leaving everyone out of the groups would satisfy the rules on ties and guesses. This was tried on simulated hillsides, with and without branches and a shared neutral, and never on real meters. The demo's hillside, which the runs of the built server use, has neither.
- Picking out a home's recent readings, counting its changes, measuring the distance between two homes and the gap between phases, and judging whether their likeness may be chance.
- That a meter whose voltage never moves changes no other home's wire or group, that one which flickers leaves them their wires, and that verifying one bad home merges no phases.
- Averaging a home's load, and that the readings around a blackout count just as they would around a gap.
- Which reason an unassigned home is given, other than `too_few`, and that a group is `disputed` only if its verifications disagree.
- That the moves still help when one verification is wrong and disputed.
- That a move which qualifies is suggested: an empty `MOVES` would satisfy the rules on moves. The same goes for the 10% and 100 W tests, and the choice among the moves that pass them.
- That a wire which loses one move still gets every other that's sure to help. This is compared with a plain version.
- In `VISITS`, a line's reason, which groups are `unchecked`, the order of a line's choices, the rest of the lines' order, and which lines a transformer gets. These are compared with a plain version.
- The lines of `SUSPECTS` and `LOADS`, and joining a report's lines into a reply.
- Parsing, the check of a signature itself, that a command does make its change, that the report and the place are the ones that were asked for, and that a report reads the latest state.
- That confirmed readings, verifications and marks survive crashes, power failures and disk faults, and that engineers and meters can act at once.

`slow/full_size.sh tmp/main` runs the built server with 5,000 homes, in a minute or two.
