# Reviews

Bugs 1 to 4 below have since been fixed, and the owner has settled items 1 and 7. The other findings are still open.

## 2027-01-08, second review, at 9d77820

Three more bugs, all seen in the built server. The code hasn't changed since the first review, below, so its findings are still open.

In the inputs here, a home has 181 readings of 500 W, a minute apart and ending now, and they count from 0. It reads 127 V, less each of its dips. A dip *at p* comes at the multiples of p.

### Bug 3: one verified meter with a slow clock gives wrong wires on other transformers

**Input.** There are twelve homes, and each one's record is right. Those on t1 dip 4 V at 4, and those on t2 dip 4 V at 5. Each also dips 1 V with its own wire:

| Homes | Wire | 1 V at | Verified |
|-|-|-|-|
| a1, a2 | t1/a | 7 | a1 |
| b1, b2 | t1/b | 11 | b1 |
| c1, c2 | t1/c | 13 | c1 |
| d1, d2 | t2/a | 17 | d1 |
| e1, e2 | t2/b | 19 | |
| f1, f2 | t2/c | 23 | |

c1's clock is a minute slow, so each of its times is 60 seconds early. The server accepts them all.

**Right answer.** Only t1/c suffers. t2 has three groups, and e1, e2, f1 and f2 are `unnamed`. The server gives just that for t2 when c1's clock is right, and also when it's slow but c1 isn't verified. So this isn't README.md's limit under heavy sway: the readings do tell the wires apart. A true verification on t1, the very one that README.md says to start with, shouldn't merge t2's wires.

**What it did.** `GROUPS` gave `t2/a d1 d2 e1 e2 f1 f2`, so four homes were `inferred` on the wrong wire. `SUSPECTS` listed their four right records as errors, and `LOADS` gave t2 3,000, 0 and 0 W, where each phase has 1,000. It also disputed a1 and b1, which were both right. No report pointed to c1.

- Verifying c2 as well doesn't help. But if both are verified and the slow clock is c2's, no home gets a wrong wire. So the result turns on the homes' names.
- One crew's mistake does the same with every clock right: let c1 be a home from elsewhere (4 V at 9, and 1 V at 29) that's verified on t1/c.
- On 20 simulated hillsides of 72 homes, whose four transformers each sway by 4 V, one slow clock made 324 of 794 guesses wrong, on 16 hillsides. Only 3 showed a dispute. No guess was wrong with that clock right, or with its home unverified, or with a sway of 3 V or less.

### Bug 4: with a stuck meter, one wrong verification unassigns every home, and its dispute vanishes

**Input.** a1 to a3 dip 1 V at 7, b1 to b3 at 11, and c2 and c3 at 13. In that order, the eight also dip 0.3 V at 17, 19, 23, 29, 31, 37, 43 and 47. c1's meter is stuck at 127 V. a1, b1 and c1 are rightly verified on t1/a, t1/b and t1/c. A crew then makes a mistake: `VERIFY a2 t1/b`.

**Right answer.** a1 and a2 dip together, so `SUSPECTS` lists both as `disputed`, and b2 and b3 keep t1/b. The server gives that when c1's meter works (1 V at 13, and 0.3 V at 41). It also groups all eight homes rightly with c1 stuck, until the mistake. A stuck meter "matches nobody" (NOTES.md), so it says nothing about the others. Unlike in bug 2, all the histories are equally long.

**What it did.** `GROUPS` and `SUSPECTS` were empty, and every unverified home was `no_match`. `VISITS` sent a crew to those five, and never to a2. Once they were all rightly verified, `VISITS` and `SUSPECTS` were empty, `LOADS` gave 1,000, 2,000 and 1,500 W for an even transformer, and `MOVES` gave `a2 t1/b t1/a 500`.

### Bug 5: deleted readings stay in the data folder

**Input.** A dozen meters send a day of readings, and go on with one a minute. Another home sends five readings of 654,321 W that are just about to leave the window. The server keeps running.

**Right answer.** "Readings are deleted within about 70 minutes of leaving the 24-hour window" (NOTES.md). src/expiry.stet gives the reason: they show when people are at home. So they should be gone from the disk too.

**What it did.** 76 minutes after the last one left, when I stopped watching, data/state.0 still held all five, unencrypted, with the home's name and their minutes, volts and watts. The file hadn't been rewritten since the run's first minute, and `stet doc saved_state.Options` allows a day for that. Likewise, five minutes after a `REMOVE`, which "forgets a home and its readings", the files still had that home's rows and its key. A restart erased those. No report shows any of this, so it matters only if someone reads or copies the folder.

### For the owner to decide

These follow on from the first review's seven.

8. **Making a suggested move can take other homes off their wire, and withdraw the remaining moves.** a1 to a6 dip 1 V at 7, and a*n* also dips 0.4 V at each of the first *n* − 1 of 11, 13, 17, 19 and 23, like homes along one cable. a3 draws 1,000 W and the rest 300 W. t1/b and t1/c each have two homes of 100 W, and each wire's first home is verified. `MOVES` gave four lines, starting with `a3 t1/a t1/b 1000`. After `MOVED a3 t1/b`, a2 was `no_match`, a4 to a6 were `unnamed`, and `MOVES` was empty, with 1,500, 1,200 and 200 W on the wires. Entering the moves unassigned some home on 11 of 150 simulated hillsides, and never gave a wrong wire. NOTES.md allows two stretches of a wire to be separate groups, but nothing warns that a move can split one.
9. **A report is still worked out after its caller has hung up.** With 5,000 homes, one report took 6 seconds. After 12 callers had each asked for `WIRING` and closed, the next engineer waited 80 seconds. NOTES.md says that one report may wait for another, but a script that times out and retries can keep everyone waiting.
10. **`MOVED` can't be undone.** After a mistyped `MOVED a1 t1/b`, then `UNVERIFY a1` and `VERIFY a1 t1/a`, a1's earlier voltages were still ignored. So its three neighbors stayed `unnamed`, and `MOVES` was empty. `MOVED a1 t1/a`, to the wire that it's already on, does the same.
11. **Meters that report right at the turn of the minute lose their wires.** With times of :59, :00 or :01 at random, 5 of 15 homes were inferred, and the rest were `tied` or `no_match`. With :29, :30 or :31, all 15 were. README.md asks only for one reading a minute and a clock that's set.

### What else was tried, with no bug found

- **Crews:** on 150 simulated hillsides, a crew followed `VISITS` from no verifications to the end, and then made `MOVES`'s first line until there was none. No wire was wrong, all 566 moves helped, and no home was moved twice.
- **Meters:** slow clocks on calm transformers, two in one building, loose connections, and new ones among old. Meters that refresh only every 5 or 15 minutes gave 1 wrong guess in about 700.
- **Callers:** a client that closes its sending side, 2,000 commands at once followed by a bad line, the 5,001st home, and floods of forged and replayed datagrams.
- **Storage:** writes that fail for lack of room and then work again, a data folder reached through a link, one replaced while in use (`ERR down`), and data saved by the build from before `SKIP`.
- **Size:** 5,000 meters sending 1,400 readings each, one to a datagram, while reports ran. That took 270 MB, and a restart under a second. Five hillsides of about 5,000 homes, with 10 to 1,666 on a wire, took about 5 seconds a report.

## 2027-01-08, at c8cbae5

Two bugs, both seen in the built server.

In the inputs below, a home's readings are a minute apart and end now, and they count from 0. A home *with period p* reads 126 V at the multiples of p, and otherwise 127 V.

### Bug 1: after a fuse blows, MOVES puts more load on the overloaded wire

**Input.** Each home has 181 readings of 500 W. a1 to a4 have period 7, b1 to b3 period 11, and c1 to c3 period 13. a1, b1 and c1 are verified on t1/a, t1/b and t1/c. So the wires carry 2,000, 1,500 and 1,500 W. The fuse of t1/a blew two hours ago: readings 61 to 180 of a1 to a4 are 0 V and 0 W.

**Right answer.** No move onto t1/a, which is the heaviest wire whenever it's live. The server knows that those minutes are a blackout (NOTES.md), rule 6 says that a move brings its phases closer, and a blackout isn't among the four limits in README.md. A wire "whose fuse keeps blowing" is just what the last ticket sends crews to.

**What it did.** `LOADS` gave `t1/a 672 4 0`, with no load unknown, and `MOVES` gave `b2 t1/b t1/a 500`. Once the fuse is replaced, that leaves 2,500, 1,000 and 1,500 W.

- With five homes of 200 W on each of the other wires, `MOVES t1/a` should give `a2 t1/a t1/b 500`. It gave `OK 0`, and `MOVES` gave `b2 t1/b t1/a 200`.
- It happens with a day of readings too. With 1,430 each, six, five and five homes of 500 W, and t1/a dead for readings 600 to 1319, `MOVES` gave `b2 t1/b t1/a 500`, nearly two hours after power was back.
- In both of these, the answers are right if the meters send nothing during the blackout.

### Bug 2: one stuck meter takes other homes off their wires

**Input.** a1 has 121 readings with period 7, and is verified on t1/a. a2 has the same, less a further 0.4 V at the multiples of 5. `WIRING` gives `a2 t1/a inferred`. Now add a home x with 1,430 readings, all of 127 V, like a stuck meter that was installed the day before.

**Right answer.** x is `no_match`, and a2 keeps its wire. A meter whose voltage never moves "matches nobody" (NOTES.md), so it says nothing about a1 and a2. Their readings haven't changed, and their voltages moved no more in those two hours than at any other time that they were measured.

**What it did.** `WIRING` gave `a2 - no_match`, and `VISITS` sent a crew to a2. `REMOVE x` brought its wire back.

It reaches the whole hillside, and nothing in a report points to x. On the demo's hillside with 120 minutes of readings, x left all nine inferred homes unassigned, emptied `GROUPS` and `MOVES`, and gave `VISITS` ten lines. A working meter that only alternates between 127.0 and 127.1 V did the same. On 20 simulated hillsides of 36 homes, x cut the inferred homes from 595 to 5 with two hours of readings, from 595 to 106 with four, and from 600 to 570 with eight. It caused no wrong guess.

### For the owner to decide

README.md or NOTES.md names each of these gaps. Each was tried, and could hurt a user.

1. **An hour of readings counts as a known load.** Three wires each had four homes that draw 300 W, and 1,500 W in the last three hours. The meters on t1/a had run for just the last two. `LOADS` gave 6,000, 1,804 and 1,804 W, and `MOVES` took two homes off t1/a, which would leave an even transformer at about 900, 2,250 and 2,250 W. Should a load need most of a day, or be compared over the same minutes? Like the evening peak that averages hide, this isn't among the four limits.
2. **Two dips of the grid can give a stranger a wire.** Two homes that both fell to 121 V at readings 60 and 120, and otherwise had unrelated dips of 0.1 V, were put on one wire, as `inferred`.
3. **Heavy sway gives wrong guesses.** With forked wires, and 4 V of sway on a transformer that had one phase verified, 36 of 798 guesses were wrong, on 3 hillsides of 40. They look like any other guess.
4. **A wrong verification of a home that's in no group is never questioned.** The wires really carried 1,000, 1,000 and 1,500 W, and a lone home of 1,000 W from elsewhere was verified on t1/a. `MOVES` gave `a2 t1/a t1/b 500`, and neither `SUSPECTS` nor `VISITS` named that home.
5. **A wrong record, or a heavy silent home, lets a harmful move through.** Recording an unassigned home of 1,000 W on t2 released a move onto t1/b, which does harm if the home is really there. A silent home verified on t1/b didn't stop a move onto it either, however much it might draw.
6. **Two crews' lists can undo each other.** With homes of 300 and 300 W on t1/a, 900, 100 and 200 W on t1/b, and 500, 1,100 and 1,000 W on t1/c, `MOVES t1/c` gave `c3 t1/c t1/a 1000` and `MOVES t1/b` gave `b2 t1/b t1/a 100`. After the first, the second widens its gap from 400 to 600 W. That was 1 of 400 random transformers.
7. **`MOVES t1/a` can say `OK 0` while `MOVES` has a line off t1/a,** as in README.md's example. The crew may take that for nothing to do. This is the open question in NOTES.md.

### What else was tried, with no bug found

- **Text:** odd names and arguments, CRLF, tabs, a line that's empty, too long or cut off, numbers at and past each limit, times at the window's ends, and datagrams of 1,400 and 1,401 bytes.
- **Callers:** a stranger, another home's key, a repeated reading, and 20 crews verifying one home at once. One wire's moves were in order, among plain `MOVES`'s, and harmless on 400 random transformers.
- **Storage:** a kill, a restart, a second server on the same folder (exit 3), and a file cut short (it refuses to start). If it's cut after a kill, the store takes that for an unfinished write, logs it, and starts with what's left.
- **Guesses:** simulated hillsides with storms, outages, steps of the grid, whole-volt meters and ragged histories. The one wrong guess was of kind 2 above.
- **Size:** slow/full_size.sh, and about 5,000 homes that were identical, half verified in one dispute, newly metered or swaying. Each report took about 7 to 10 seconds.
