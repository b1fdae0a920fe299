# Reviews
Each describes the program as it was then. Gaps 9, 10, 12 and 15 have since been closed, and so has
gap 6, apart from the overlap's own countdown.

## 2027-01-07, at f73ecd8: no bug found
What was tried:
- 4,000 random sessions on the two stations and on random plans, with trains of one to four sections
  that run forward and obey the signals, among random requests, cancels and waits. There was no fault,
  collision or derailment, and no switch moved under a train.
- By hand: setting a route again after a dropout and beside a faulty onward route, a fault in a canceled
  route's overlap, and a train that reverses in the station.
- Odd times and delays, a byte-order mark, CR LF, text that isn't UTF-8, names that are keywords, a 30 MB
  line, a plan given twice or as the script, and typos at a terminal.
- The library from another project, the large plans, and the search on lines with many crossovers.

### Gaps for the owner to decide
Each was seen, and is on examples/station.plan unless it says otherwise. README.md or NOTES.md names
or implies each one, so none is counted as a bug. The first five are where a bad detector doesn't leave
the locks on.

1. **One dropout can move a switch under a train.** `request Home MainEast`, `occupy J1`, `occupy Main`,
   `clear J1` (the dropout), `request Home LoopEast` moves P1 and turns Home green. When J1 shows
   occupied again, that's taken for a train entering the new route, with no fault. The same happens
   under a train that stands in no route: `occupy J1`, `clear J1`, `request Home LoopEast`.
2. **A flicker in the approach ends a long train's protection.** After `occupy West`,
   `request Home MainEast`, `occupy J1`, `occupy Main`, `clear West`, `occupy West`, a `clear J1` frees
   J1 and unlocks P1, though the train shows on both sides of it.
3. **A flicker in a route's last section goes unnoticed once the next is occupied.**
   `request Home MainEast`, `occupy J1`, `occupy Main`, `clear J1`, `occupy J2`, `clear Main` releases the
   route, and `occupy Main` is then no fault. If J2 was only a blip, the train never left Main.
4. **A train whose detector fails at the end of a track is forgotten, with no reset.** Run one into Bay
   on MainEast-Buffer. After `clear Bay` and `wait 2m`, that route can be set into Bay again.
5. **A reset trusts a dead detector, even with the train's tail showing.** `occupy West`,
   `request Home MainEast`, `occupy J1`, `clear J1`, `reset Home MainEast`, `wait 2m`,
   `request Home LoopEast` moves P1.
6. **A reset frees an overlap that a train is still moving through.** On examples/overlaps.plan:
   `request Home LoopEast`, `occupy J1`, `occupy Loop`, `clear J1`, `occupy J2`, `reset Home LoopEast`,
   `wait 119s`, `occupy J3`, `wait 1s` frees J2, J3 and East. The overlap's own countdown also frees it
   with no proof that the train has stopped.
7. **A train two sections back gets no delay.** `occupy Far`, `request Home MainEast`,
   `cancel Home MainEast` releases the route at once.
8. **The search can take minutes with just one reversing loop.** README.md blamed only the number of
   loops, and now names this too. The plan below has four tracks with ladders of six crossovers, no
   signal among them, and one loop at the far end. `request In Out` is rightly refused, after 0.2 s with
   6 ladders, 5 s with 8 and 94 s with 10. A trainee is unlikely to leave 60 crossovers unsignaled.

       awk -v ladders=10 'BEGIN {
         print "delay 2m\nsignal In from W0 to A0\nsignal Out from A3 to W3"
         split("0 1 2 3 2 1 0", on)
         for (t = 0; t < 4; t++) { print "track W" t, "A" t; end[t] = "A" t }
         for (i = 0; i < 6 * ladders; i++) {
           a = on[i % 6 + 1]; b = on[i % 6 + 2]
           print "track", end[a], "F" i, "X" i "\ntrack", end[b], "G" i, "Y" i "\ntrack F" i, "G" i
           print "switch P" i, "in F" i, "toe", end[a], "normal X" i, "reverse G" i
           print "switch Q" i, "in G" i, "toe Y" i, "normal", end[b], "reverse F" i
           end[a] = "X" i; end[b] = "Y" i
         }
         print "track", end[0], "K L1 L2 K\nswitch PK in K toe", end[0], "normal L1 reverse L2"
       }'

## 2027-01-07, at f978b28: no bug found
A second look at the same code, where the review above didn't go. What was tried:
- The words of the answers, in 6,000 random sessions with bad detectors, on random plans with loops and
  overlaps. Each fault's message, each "unlocked" and each "at stop" agreed with `show`. Every session
  could be brought back to no routes by clearing, canceling, resetting and waiting.
- The same sessions with the plan's lines shuffled and its tracks written backward, and again with each
  wait split in two and each detector report repeated. The routes, trains, switches and signals were the same.
- The search on lines of two to six tracks with a loop, and signals that face only the running direction,
  and on random plans of up to 500 switches. No batch of requests took a second, so gap 8 didn't show there.
- A terminal with its output piped, a suspend, Ctrl-D within a line, another program driving it through
  pipes, the program piped into itself, a link, a folder, UTF-16, and closed input or output.
- Forging or editing an interlocking's state from another project, which doesn't compile.

### More gaps for the owner to decide
Each was seen, and is on examples/station.plan unless it says otherwise. Each follows from a rule in
README.md or NOTES.md, so none is counted as a bug. The numbers go on from those above.

In the first three, a route trusts its approach though the route behind has a fault from that very
detector. The first two begin with `request Home MainEast`, `occupy J1`, `occupy Main`, `clear J1`.

9. **A cancel takes no delay in front of a train whose detector is known to have failed.** `clear Main` is
   a fault, since the train is still there. `request MainEast Away`, `cancel MainEast Away` then releases
   that route at once, and `request LoopEast Away` moves P2 in front of the train.
10. **A known dropout just before a train enters leaves it with no tail.** `request MainEast Away`,
    `clear Main` (a fault), `occupy J2`, `occupy Main`, `occupy J3`, `clear J2` frees J2 and unlocks P2,
    though the train shows on both sides of it. A train has a tail only if the approach is occupied as it
    enters, but the second item under Limits in README.md could be read as covering this case.
11. **Two dropouts at once free a section under a train.** `request Home MainEast`, `occupy J1`,
    `occupy Main`, `request MainEast Away`, `occupy J2`, `occupy J3`, `clear Main` (a fault), `clear J2`
    unlocks P2, with the train showing in J1 and J3.
12. **A signal turns green over a detector that was just seen to flicker.** On examples/overlaps.plan:
    `request Home MainEast`, `occupy Main` (a fault), `clear Main`, `occupy J3`, `clear J3`,
    `request MainEast Away` succeeds. The faulty route ignores its overlap, so J3 is no suspect.
13. **A detector that sticks at occupied holds the whole route for as long as it sticks.** After
    `request Back MainWest`, `occupy J3`, both `cancel` and `reset` are refused, and `request Home MainEast`
    is refused for Main even after `wait 1h`. With `occupy J2` in its place there's a fault, but still no reset.
14. **A request that skips a signal can send the train along the oncoming line.** On a double track whose
    signals face only the running direction, a slip of the exit signal's name gets a green and no warning.
    On the plan below, `request A C` goes around B by D1, D2 and D3, against the signal Down.

        delay 2m
        track U0 U1 U2 U3 U4 U5 U6
        track U1 D1 D2 D3 U4
        switch P in U1 toe U0 normal U2 reverse D1
        switch Q in U4 toe U5 normal U3 reverse D3
        signal A from U0 to U1
        signal B from U2 to U3
        signal C from U5 to U6
        signal Down from D2 to D1

15. **A `#` within a name begins a comment, and can join two tracks with no warning.** With `delay 2m`,
    `track A B Line#1`, `track C D Line#2`, `signal S from A to B` and `signal T from D to C`, the plan is
    accepted, and `request S T` reserves "B, Line, D".
16. **An overlap at the edge of the plan makes a fault of a train that leaves without stopping.** Add
    `overlap Away Beyond`, and run a train along MainEast-Away. `occupy Beyond` is "the train passed signal
    Away at stop" unless it first waits out the delay, since no route can be set from Away.
