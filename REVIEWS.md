# Reviews

## 2027-01-08, at c8cbae5

Two bugs, both seen in the built server.

In the inputs below, a home's readings are a minute apart and end now, and they count from 0. A home *with period p* reads 126 V at the multiples of p, and otherwise 127 V.

### Bug 1: after a fuse blows, MOVES puts more load on the overloaded wire

**Input.** Each home has 181 readings of 500 W. a1 to a4 have period 7, b1 to b3 period 11, and c1 to c3 period 13. a1, b1 and c1 are verified on t1/a, t1/b and t1/c. So the wires carry 2,000, 1,500 and 1,500 W. The fuse of t1/a blew two hours ago: readings 61 to 180 of a1 to a4 are 0 V and 0 W.

**Right answer.** No move onto t1/a, which is the heaviest wire whenever it's live. The server knows that those minutes are a blackout (NOTES.md), rule 6 says that a move brings its phases closer, and a blackout isn't among the four limits in README.md. A wire "whose fuse keeps blowing" is just what the last ticket sends crews to.

**What it did.** `LOADS` gave `t1/a 672 4 0`, with no load unknown, and `MOVES` gave `b2 t1/b t1/a 500`. Once the fuse is replaced, that leaves 2,500, 1,000 and 1,500 W.

- With five homes of 200 W on each of the other wires, `MOVES t1/a` should give `a2 t1/a t1/b 500`. It gave `OK 0`, and `MOVES` gave `b2 t1/b t1/a 200`.
- It happens with a day of readings too. With 1,430 each, six, five and five homes of 500 W, and t1/a dead for readings 600 to 1319, `MOVES` gave `b2 t1/b t1/a 500`, nearly two hours after power was back.
- In both of these, the answers are right if the meters send nothing during the blackout.

### Bug 2: one stuck meter takes other homes off their wires

**Input.** a1 has 121 readings with period 7, and is verified on t1/a. a2 has the same, less a further 0.4 V at the multiples of 5. `WIRING` gives `a2 t1/a inferred`. Now add a home x with 1,430 readings, all of 127 V, like a stuck meter that was installed the day before.

**Right answer.** x is `no_match`, and a2 keeps its wire. A meter whose voltage never moves "matches nobody" (NOTES.md), so it says nothing about a1 and a2. Their readings haven't changed, and their voltages moved no more in those two hours than at any other time that they were measured.

**What it did.** `WIRING` gave `a2 - no_match`, and `VISITS` sent a crew to a2. `REMOVE x` brought its wire back.

It reaches the whole hillside, and nothing in a report points to x. On the demo's hillside with 120 minutes of readings, x left all nine inferred homes unassigned, emptied `GROUPS` and `MOVES`, and gave `VISITS` ten lines. A working meter that only alternates between 127.0 and 127.1 V did the same. On 20 simulated hillsides of 36 homes, x cut the inferred homes from 595 to 5 with two hours of readings, from 595 to 106 with four, and from 600 to 570 with eight. It caused no wrong guess.

### For the owner to decide

README.md or NOTES.md names each of these gaps. Each was tried, and could hurt a user.

1. **An hour of readings counts as a known load.** Three wires each had four homes that draw 300 W, and 1,500 W in the last three hours. The meters on t1/a had run for just the last two. `LOADS` gave 6,000, 1,804 and 1,804 W, and `MOVES` took two homes off t1/a, which would leave an even transformer at about 900, 2,250 and 2,250 W. Should a load need most of a day, or be compared over the same minutes? Like the evening peak that averages hide, this isn't among the four limits.
2. **Two dips of the grid can give a stranger a wire.** Two homes that both fell to 121 V at readings 60 and 120, and otherwise had unrelated dips of 0.1 V, were put on one wire, as `inferred`.
3. **Heavy sway gives wrong guesses.** With forked wires, and 4 V of sway on a transformer that had one phase verified, 36 of 798 guesses were wrong, on 3 hillsides of 40. They look like any other guess.
4. **A wrong verification of a home that's in no group is never questioned.** The wires really carried 1,000, 1,000 and 1,500 W, and a lone home of 1,000 W from elsewhere was verified on t1/a. `MOVES` gave `a2 t1/a t1/b 500`, and neither `SUSPECTS` nor `VISITS` named that home.
5. **A wrong record, or a heavy silent home, lets a harmful move through.** Recording an unassigned home of 1,000 W on t2 released a move onto t1/b, which does harm if the home is really there. A silent home verified on t1/b didn't stop a move onto it either, however much it might draw.
6. **Two crews' lists can undo each other.** With homes of 300 and 300 W on t1/a, 900, 100 and 200 W on t1/b, and 500, 1,100 and 1,000 W on t1/c, `MOVES t1/c` gave `c3 t1/c t1/a 1000` and `MOVES t1/b` gave `b2 t1/b t1/a 100`. After the first, the second widens its gap from 400 to 600 W. That was 1 of 400 random transformers.
7. **`MOVES t1/a` can say `OK 0` while `MOVES` has a line off t1/a,** as in README.md's example. The crew may take that for nothing to do. This is the open question in NOTES.md.

### What else was tried, with no bug found

- **Text:** odd names and arguments, CRLF, tabs, a line that's empty, too long or cut off, numbers at and past each limit, times at the window's ends, and datagrams of 1,400 and 1,401 bytes.
- **Callers:** a stranger, another home's key, a repeated reading, and 20 crews verifying one home at once. One wire's moves were in order, among plain `MOVES`'s, and harmless on 400 random transformers.
- **Storage:** a kill, a restart, a second server on the same folder (exit 3), and a file cut short (it refuses to start). If it's cut after a kill, the store takes that for an unfinished write, logs it, and starts with what's left.
- **Guesses:** simulated hillsides with storms, outages, steps of the grid, whole-volt meters and ragged histories. The one wrong guess was of kind 2 above.
- **Size:** slow/full_size.sh, and about 5,000 homes that were identical, half verified in one dispute, newly metered or swaying. Each report took about 7 to 10 seconds.
