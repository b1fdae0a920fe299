# Reviews

## 2027-01-07, at f73ecd8: no bug found
What was tried:
- 4,000 random sessions on the two stations and on random plans, with trains of one to four sections
  that run forward and obey the signals, among random requests, cancels and waits. There was no fault,
  collision or derailment, and no switch moved under a train.
- By hand: setting a route again after a dropout and beside a faulty onward route, a fault in a canceled
  route's overlap, and a train that reverses in the station.
- Odd times and delays, a byte-order mark, CR LF, text that isn't UTF-8, names that are keywords, a 30 MB
  line, a plan given twice or as the script, and typos at a terminal.
- The library from another project, the large plans, and the search on lines with many crossovers.

### Gaps for the owner to decide
Each was seen, and is on examples/station.plan unless it says otherwise. README.md or NOTES.md names
or implies each one, so none is counted as a bug. The first five are where a bad detector doesn't leave
the locks on.

1. **One dropout can move a switch under a train.** `request Home MainEast`, `occupy J1`, `occupy Main`,
   `clear J1` (the dropout), `request Home LoopEast` moves P1 and turns Home green. When J1 shows
   occupied again, that's taken for a train entering the new route, with no fault. The same happens
   under a train that stands in no route: `occupy J1`, `clear J1`, `request Home LoopEast`.
2. **A flicker in the approach ends a long train's protection.** After `occupy West`,
   `request Home MainEast`, `occupy J1`, `occupy Main`, `clear West`, `occupy West`, a `clear J1` frees
   J1 and unlocks P1, though the train shows on both sides of it.
3. **A flicker in a route's last section goes unnoticed once the next is occupied.**
   `request Home MainEast`, `occupy J1`, `occupy Main`, `clear J1`, `occupy J2`, `clear Main` releases the
   route, and `occupy Main` is then no fault. If J2 was only a blip, the train never left Main.
4. **A train whose detector fails at the end of a track is forgotten, with no reset.** Run one into Bay
   on MainEast-Buffer. After `clear Bay` and `wait 2m`, that route can be set into Bay again.
5. **A reset trusts a dead detector, even with the train's tail showing.** `occupy West`,
   `request Home MainEast`, `occupy J1`, `clear J1`, `reset Home MainEast`, `wait 2m`,
   `request Home LoopEast` moves P1.
6. **A reset frees an overlap that a train is still moving through.** On examples/overlaps.plan:
   `request Home LoopEast`, `occupy J1`, `occupy Loop`, `clear J1`, `occupy J2`, `reset Home LoopEast`,
   `wait 119s`, `occupy J3`, `wait 1s` frees J2, J3 and East. The overlap's own countdown also frees it
   with no proof that the train has stopped.
7. **A train two sections back gets no delay.** `occupy Far`, `request Home MainEast`,
   `cancel Home MainEast` releases the route at once.
8. **The search can take minutes with just one reversing loop.** README.md blamed only the number of
   loops, and now names this too. The plan below has four tracks with ladders of six crossovers, no
   signal among them, and one loop at the far end. `request In Out` is rightly refused, after 0.2 s with
   6 ladders, 5 s with 8 and 94 s with 10. A trainee is unlikely to leave 60 crossovers unsignaled.

       awk -v ladders=10 'BEGIN {
         print "delay 2m\nsignal In from W0 to A0\nsignal Out from A3 to W3"
         split("0 1 2 3 2 1 0", on)
         for (t = 0; t < 4; t++) { print "track W" t, "A" t; end[t] = "A" t }
         for (i = 0; i < 6 * ladders; i++) {
           a = on[i % 6 + 1]; b = on[i % 6 + 2]
           print "track", end[a], "F" i, "X" i "\ntrack", end[b], "G" i, "Y" i "\ntrack F" i, "G" i
           print "switch P" i, "in F" i, "toe", end[a], "normal X" i, "reverse G" i
           print "switch Q" i, "in G" i, "toe Y" i, "normal", end[b], "reverse F" i
           end[a] = "X" i; end[b] = "Y" i
         }
         print "track", end[0], "K L1 L2 K\nswitch PK in K toe", end[0], "normal L1 reverse L2"
       }'
