# Notes

## Rules that must always hold
1. Two routes never hold the same section.
2. A switch never moves while a route holds it, an overlap locks it or a train is on it.
3. A signal is green only while its whole route is held and its whole overlap is reserved, both are
   empty, and their switches are locked right.
4. A route follows the track from its entry signal to its exit signal, passes no other signal that
   faces the train, and sets each switch on the way to steer the train along it.
5. A section is freed behind a train only after it was occupied, the next became occupied, and it
   then emptied. At the end of a track, which has no next, it has to stay empty for the delay.
6. A route frees nothing behind a train whose tail is still in its approach. Only a reset releases it
   then. A train has a tail if the approach is occupied or in doubt as it enters, and a known glitch
   doesn't end it. That's an emptying of the approach that's a fault for another route, or is in a
   section that a faulty route holds or suspects. A tail counts as gone while the approach stays empty.
   One that hasn't ended counts again if the approach shows occupied, even for a second train, until
   the first section is freed or the delay at the end of a track has started.
7. A flickering or out-of-order detection leaves the locks on and the signal at stop, until the
   signaler resets the route. What one route takes for a glitch frees nothing of another's, and no
   route is set over the section that caused it, nor its switch moved.
8. A route that's canceled in front of an approaching train, or while its approach is in doubt, stays
   held for the whole delay.
9. Until a route is released, its signal turns green again only by a request for that very route, and
   never once a train has entered it or it has had a fault. Setting it again moves no switch, takes and
   frees no section, and leaves every other route as it was. Once its first section is freed behind a
   train, the signal may still turn green for a different route.
10. An overlap is freed whole, and only when its route is released, when the delay has passed with no
    fault since the train entered the route's last section, or when that train goes on from there, with
    no fault, into an onward route that's green or canceled. Until then only an onward route gets any of
    it, and any change in it ends its route's reset, unless an onward route holds that section.
11. A refused command or a mistyped line changes nothing, and at a terminal neither ends the lesson.
12. No name is ever silently cut short.

## Other rules that a user would notice
Plans:
- Of several mistakes in a plan, only one is reported. The tracks are checked first, with any line whose
  first word has a `#` in it. Then come the other lines, what the whole plan lacks, and last the overlaps.
- A line with an unknown first word gets a message that lists all five kinds of line.

Requests:
- At the start, every section is empty, every switch lies normal and every signal is at stop.
- Switches move at once, and stay where they are when they're unlocked.
- A refused request isn't queued.
- If several paths join two signals, the route is the one with the fewest sections, and then the one
  that goes normal where they first part. The others aren't tried when it's blocked. A path that
  uses a section twice, as around a reversing loop with no signal, is never a route.
- A route whose overlap runs into it is refused before any section is looked at, and no longer path is
  tried.
- A route that's set again keeps its place in `show`. A train then counts as approaching, even if the
  route was held only for a doubt that's now over.

Trains and faults:
- A train may appear in a route's first section without having been seen in the approach.
- A report that repeats a detector's state is ignored.
- If the section past the exit signal empties under a train that's still in the last section, that's a
  fault for the route that holds it too.
- A train that really runs on into a faulty route leaves its own needing a reset.
- A train that backs out of a route looks like a flicker, so the route needs a reset. That includes
  one that reverses in the last section, unless the track ends there and a route is set for it.

Overlaps:
- An overlap's sections are *reserved*, and don't count as held. So one that another route has just
  freed, and that shows occupied again, is a fault for that route too.
- A faulty route reports a new fault for just the first change in each unheld section of its overlap.
- An onward route gets the fault "became occupied in the overlap" even if it's already faulty or being
  reset, but never for a train that was followed past its signal at stop.
- If one command frees both a route and an overlap that lock the same switch, only the later event
  calls it unlocked.
