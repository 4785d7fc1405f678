# Which Wire Feeds This House

This server works out which transformer and phase each home is on, for crews who can't trace a hillside's tangled cables by eye. Homes on the same wire tend to dip in voltage together. So the server groups the homes whose meters show the same dips, and names each group from a home that a crew verified by hand.

Meters send their readings over UDP. Engineers connect over TCP, and get a wiring list, suspected errors in the utility's records, moves that would even out the load, and the homes that a crew should visit next. The guesses can be wrong, so read [Limits](#limits) before you send a crew.

## Try it

Run this in bash, from the project's folder. It starts a server, and then plays a dozen meters and an engineer against it.

    stet build
    TOKEN=$(openssl rand -hex 16)
    ENGINEERS=ana:$TOKEN tmp/main --listen 127.0.0.1:7000 --meters 127.0.0.1:7000 --data "$(mktemp -d)" &
    sleep 2
    python3 demo/hillside.py 7000 $TOKEN

The demo sends six hours of readings, verifies one home on each wire, enters one wrong record, and adds a home with no readings. After the server's own messages, it prints:

    WIRING
      casa-01 t1/a inferred
      casa-02 t1/a inferred
      casa-03 t1/a inferred
      casa-04 t1/a verified
      casa-05 t1/a inferred
      casa-06 t1/a inferred
      casa-07 t1/b inferred
      casa-08 t1/b inferred
      casa-09 t1/b verified
      casa-10 t1/b inferred
      casa-11 t1/c inferred
      casa-12 t1/c verified
      casa-nova - too_few
    GROUPS
      t1/a casa-01 casa-02 casa-03 casa-04 casa-05 casa-06
      t1/b casa-07 casa-08 casa-09 casa-10
      t1/c casa-11 casa-12
    SUSPECTS
      casa-02 t1/a inferred recorded t1/c
    LOADS
      t1/a 2453 6 0
      t1/b 1661 4 0
      t1/c 765 2 0
      - 0 1 1
    MOVES
      casa-05 t1/a t1/c 444
    VISITS
      casa-nova too_few 0 1 1
      casa-01 unchecked 2059 5 0
      casa-07 unchecked 1281 3 0
      casa-11 unchecked 365 1 0

Three verified homes have placed nine others, and shown that casa-02's record is wrong. Moving casa-05 would take 444 W off the heaviest wire. Stop the server with `kill $!`.

## Map a hillside

Start the server as above, with a lasting folder for `--data`. `ENGINEERS` has a `name:token` for each engineer, with commas between.

1. `ADD` each home, and give its meter the key in the reply. Enter the utility's records with `RECORD`.
2. Let the meters report for some hours.
3. **`VERIFY` a home on all three phases of one transformer, and of any other that sways.** That shows the server how far apart phases are.
4. Send a crew to the first line of `VISITS`, enter what it finds, and ask again.
5. Read `WIRING` and `SUSPECTS`. Make the moves in `MOVES` in order, and enter each with `MOVED`.

## Commands

Connect to `--listen`, and send one command on each line, in capitals. A name has up to 64 letters, digits, `-`, `_` and `.`, and its case is ignored. A wire is a transformer's name and a phase from `a` to `c`, as in `t1/a`.

| Command | What it does |
|-|-|
| `AUTH token` | Signs in. This has to come first. |
| `ADD home` | Adds a home, and replies `OK key` with the key for its meter. |
| `REKEY home` | Replaces that key. |
| `REMOVE home` | Forgets a home and its readings. |
| `RECORD home wire` | Enters what the utility's records say. `-` for the wire clears it. |
| `VERIFY home wire` | Enters what a crew found by hand. It's refused if the home is verified on another wire. |
| `UNVERIFY home` | Withdraws a verification. |
| `MOVED home wire` | Says that a crew has just rewired the home. This verifies it on its new wire, and its earlier voltages are no longer compared. |
| `SKIP home`, `UNSKIP home` | Marks a home so that `VISITS` names another if it can, or clears the mark. |

The reply is `OK` once the change is on disk, or `ERR` and a word from src/rejection.stet. The connection is closed after `ERR unknown`, `ERR denied` (a wrong token) and `ERR down` (the change may or may not have been saved).

## Reports

A report is a command too, and goes by the last 24 hours of readings. Its reply is `OK n` and then n lines, like those in the demo.

**`WIRING`** gives each home's wire, and whether it's `verified` or `inferred`. An unassigned home has `-` and one of these reasons.

| Reason | Meaning |
|-|-|
| `too_few` | The home has under 60 minute-to-minute changes of voltage. |
| `no_match` | No group is close enough, or the likeness may be chance. |
| `tied` | Another match is about as good. |
| `unnamed` | Nobody in its group is verified. Verifying one home names them all. |
| `disputed` | Its group's verified homes are on different wires. Each keeps its wire, and a majority doesn't settle it. |

**`GROUPS`** lists the homes that dip together, after their wire, `unnamed` or `disputed`.

**`SUSPECTS`** lists the homes whose record disagrees with their wire, and then the verified homes that are in a dispute.

**`LOADS`** gives each wire's average watts, its number of homes, and how many of those have an unknown load, because they have too few readings. The last line, `-`, is for the unassigned homes.

**`MOVES`** gives a home, the wire to take it off, the wire to put it on, and the watts that this shifts. `MOVES t1` gives one transformer's moves, and `MOVES t1/a` those that take load off one wire. A move has to help wherever the unassigned homes turn out to be, so **an empty list doesn't mean that the load is even.** Settling disputes, and verifying unassigned homes or entering their records, brings moves back.

**`VISITS`** gives a home to visit and the reason, and then the watts, homes and unknown loads that the visit is for. The reason is one of those above, or `unchecked` for a group whose name rests on one verification. `VISITS t1` gives only the lines that may be about t1. If a disputed verification was wrong, send `UNVERIFY` and then `VERIFY`. If it was right, or the crew can't get in, send `SKIP` to get the next choice. A line with no choice left comes last, and ends with `skipped`.

NOTES.md has the exact rules for groups, loads, moves and visits.

## Meters

A meter sends `--meters` a datagram of up to 1,400 bytes, with one or more readings:

    SIGNATURE HOME TIME VOLTS WATTS [TIME VOLTS WATTS ...]

Send one reading a minute, best as that minute's averages. `TIME` is in Unix seconds, so meters need their clocks set. `VOLTS` is from 0 to 1000 with up to two decimals, and `WATTS` is whole and at most a million either way. `SIGNATURE` is the HMAC-SHA-256, in hex, of everything after the first space, and its key is the 32 characters that `ADD` gave. With those in `KEY`, this sends a reading from bash:

    text="casa-nova $(date +%s) 126.8 450"
    signature=$(printf %s "$text" | openssl dgst -sha256 -hmac "$KEY" -r | cut -c1-64)
    exec 3<>/dev/udp/127.0.0.1/7000; printf %s "$signature $text" >&3; head -1 <&3

Once the readings are on disk, the reply is `OK TAG added repeated untimely`, which is the signature's first 8 digits and three counts. `ERR TAG bad` means that a reading was malformed, and none was kept. After `ERR TAG down` or silence, send it again, which is always safe. A datagram that's too long, or isn't signed with its home's key, gets no reply.

## Limits

**A swaying transformer can make most guesses wrong, even with good meters and plenty of readings.** Its three phases rise and fall together, and can pass for one wire. Twenty hillsides were simulated, with ten hours of clean readings and 1 V of sway on each transformer:

| Verified on one transformer | Wrong guesses |
|-|-|
| All three phases | 5 of 457 |
| Two phases | 413 of 706 |
| All three, but the third's meter is stuck | About the same as with two |
| The same, and a second home on that wire | 5 |

So verify three phases whose meters work and share an hour of readings. Even then, a few guesses can be wrong. If the transformer that you chose sways far more than the rest, verify others too, or most of their homes stay unassigned.

Guesses have other limits too:
- The server has only been tried on simulated hillsides, and never on real meters.
- Strangers can be grouped if they share several steps of the grid and little else, or shower at the same times in their first hours. Sway can also group them where most wires have just one meter.
- Each branch of a wire may be a group of its own, which needs its own verified home.
- A home that's verified on the wrong wire passes that wire to its neighbors, until one of them is verified. If it's in no group, `VISITS` never asks for it to be checked.
- A verified home whose clock is off, or that's really from elsewhere, leaves its phase as if unverified. Verifying a second home there mends that, unless the bad one comes first by name and dips with some other home. Two such homes can merge phases.
- A meter that was stuck and has moved again passes for a calm grid, which can leave newly metered homes unassigned.
- Meters should report in mid-minute. Those that report at the turn of the minute can lose their wires, and those that report less than once a minute stay `too_few`.

Moves have these:
- A move can do harm if a guess or a verification is wrong, a record names the wrong transformer, some homes were never added, or an unknown load is larger than any that's known on its transformer.
- A load is a day's average, so a move can raise a phase's evening peak. A load can also be far off while most meters are new, or when its missing hours were the busy ones.
- Have one list in hand for a transformer at a time, since each assumes that no other home there is moved.
- Entering a move can split the home's old group, and withdraw the other moves.
- `MOVED` can't be undone, since the home's earlier voltages stay ignored.

And the server has these:
- Nothing is encrypted, and the toolchain's SHA-256 hasn't been audited, so keep both ports on a private network.
- There's room for 5,000 homes. With a day of readings from each, a report takes up to about 10 seconds, and the server about 300 MB.
- Reports are worked out one at a time, even after their caller hangs up, so retries keep everyone waiting.
- Deleted readings, and a removed home's name and key, can stay in the data folder for up to a day.

## What is proved

The proofs cover the calls that return, and trust the store to keep what it's given. They start from two measurements that are only tested: how close two homes are, and each home's load. Here *clearly closer* means that the other is more than half as far again, among those that share enough readings to be compared.

**The wiring**
- Each home has one line in `WIRING`, and is named at most once in `GROUPS`. Those lines show just the wires and groups that were worked out.
- A verified home keeps its wire, and no guess is marked as verified.
- Any other home gets a wire exactly when a home in its group was verified on that wire, and none on another. It's then clearly closer to one of those than to any home that was verified on another wire. Its average distance to the group stands in if the two can't be compared.
- A home that isn't verified stays unassigned if it has under 60 changes.
- A home's group has another home in it, and is clearly closer than every other in `GROUPS`. So a home with two equally good groups is in neither.
- Every home in a group has passed the check for chance with the closest other home there.
- No record, mark or meter's key affects a home's wire or group.

**The loads and moves**
- No report is worked out from a reading under 50 V.
- A load is known just when its home has 60 readings, and half as many as the typical home.
- A move starts from its home's wire, shifts that home's load, and stays on its transformer. It touches no disputed wire, and no home is moved twice.
- When a crew makes just one reply's moves, in order, each brings its two phases closer, wherever the unassigned homes are. This assumes that the known loads are the real ones, and that none of the causes of harm under Limits applies.
- `MOVES t1` gives just t1's moves. `MOVES t1/a` gives only moves off t1/a, and all of them if they're all sure to help without the others. Both keep the order of plain `MOVES`.

**The visits**
- Plain `VISITS` counts every unassigned home on exactly one line, and a line's numbers are those of the homes that it counts.
- A line names a marked home only if all its choices are marked. Just then it says `skipped`, and comes after the others.

**Changes**
- No command runs before a token has been accepted on its connection.
- Readings are saved only for the home that a datagram names, and only if the check of its signature passed with that home's current key.
- `VERIFY` never replaces an earlier verification. Only `VERIFY`, `MOVED`, `UNVERIFY` and `REMOVE` change one, and only for the home that they name.
- `SKIP` and `UNSKIP` change only their own home's mark, and an accepted `VERIFY` or `MOVED` clears it.
- `REMOVE` deletes no other home's readings, and the sweep of old readings deletes none from the last 24 hours.

## What is only tested

- It's only tested that the groups are the real wires, and that most homes get one. Placing nobody would satisfy the proofs about ties and guesses.
- It's only tested that a useful move is suggested, and which one. An empty `MOVES` would satisfy the proofs.
- The measurements are only tested: picking out a home's readings, counting its changes, averaging its load, the distance between two homes, the gap between phases, and the check for chance itself.
- Tests show that a stuck meter takes no other home off its wire, that verifying one bad home merges no phases, and that the moves still help when one verification is wrong and disputed.
- The reasons in `WIRING` other than `too_few`, and the lines of `SUSPECTS` and `LOADS`, are only tested. The rest of `VISITS`, and of one wire's moves, is compared with a plain version.
- Parsing, the check of a signature itself, and that each command makes its change or gives the right report from the latest state, are only tested.
- Simulations show that confirmed changes survive crashes, power failures and disk faults, and that engineers and meters can act at once.

## The code

Each report starts afresh from what's saved, and no guess is ever stored. These modules in src/ do the work, in order:

1. `survey` gathers each home's readings from `state`.
2. `traces` and `distances` measure how alike every two homes are.
3. `phase_gap` measures how far apart the verified phases are, `clusters` proposes groups, and `matches` lets a home into one only if it's a clear winner.
4. `wiring` names the groups and places the homes.
5. `loads`, `moves`, `balance` and `visits` work from that list, and `reports` writes its lines.

The files that end in `_proof`, `_terms` and `_words` are there for the claims, and never run. Each method in src/state.stet that edits claims what it leaves alone, so a new one needs such a claim too. The tests in src/scenes/ run the whole server on a simulated network and disk.

Check a change with `stet prove --thorough` and `stet test --thorough --scripts`. `slow/full_size.sh tmp/main` runs the built server with 5,000 homes, in a minute or two.
