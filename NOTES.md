# Notes

## Open questions
- Should a tail that shows again stop the delay at the end of a track? Take a route of one section that
  ends the track, whose tail counts as gone under rule 11. Its section emptying starts the delay. If the
  approach then shows occupied, that section isn't yet freed, so rule 11 could be read as stopping the
  delay. For now it runs on, since that's two dropouts at once, which free a first section elsewhere too.

## Rules that must always hold
1. Two routes never hold the same section.
2. A switch never moves while a route holds it or a train is on it.
3. A signal is green only while its whole route is held and empty, with every switch lying right.
4. A section is freed behind a train only after it was occupied, the next became occupied, and it
   then emptied. At the end of a track, which has no next, it has to stay empty for the delay.
5. A flickering or out-of-order detection leaves the locks on and the signal at stop, until the
   signaler resets the route. What one route takes for a glitch frees nothing of another's, and no
   route is set over the section that caused it, nor its switch moved.
6. A route that's canceled in front of an approaching train, or while its approach is in doubt, stays
   held for the whole delay.
7. A command that's refused changes nothing.
8. A route follows the track from its entry signal to its exit signal, passes no other signal that
   faces the train, and sets each switch on the way to steer the train along it.
9. A route frees nothing behind a train whose tail hasn't yet left the section in front of its signal.
   Only a reset releases it then.
10. A mistyped line at a terminal changes nothing, and never ends the lesson.
11. A known glitch doesn't end a train's tail. That's an emptying of the approach that's a fault for
    another route, or is in a section that a faulty route holds or suspects. A train that enters while
    the approach is in doubt has a tail too. Either tail counts as gone while the approach stays empty,
    and counts again if it shows occupied before the first section is freed, even if that's really a
    second train.
12. A signal is green only while its route's whole overlap is reserved and empty, with its switches
    locked right.
13. An overlap is freed whole, and only when its route is released, when the delay has passed with no
    fault since the train entered the route's last section, or when that train goes on from there, with
    no fault, into an onward route that's green or canceled. Until then its locked switches never move,
    and only an onward route gets any of it.
14. Setting a route again moves no switch, takes and frees no section, and leaves every other route as
    it was.
15. Until a route is released, its signal turns green again only by a request for that very route, and
    never once a train has entered it or it has had a fault. Once its first section is freed behind a
    train, the signal may still turn green for a different route.
16. Any change in an overlap ends its route's reset, unless an onward route holds that section.
17. No name is ever silently cut short.

## Other rules that a user would notice
- At the start, every section is empty, every switch lies normal and every signal is at stop.
- Switches move at once, and stay where they are when they're unlocked.
- A refused request isn't queued.
- A request for a canceled route that's still counting down sets it again, whatever state an onward
  route is in. It keeps its sections, its overlap and its place in `show`. No other route that still
  holds anything can be requested again.
- If several paths join two signals, the route is the one with the fewest sections, and then the one
  that goes normal where they first part. The others aren't tried when it's blocked. A path that
  uses a section twice, as around a reversing loop with no signal, is never a route.
- A train counts as approaching if the section in front of the signal was occupied at any time while
  the signal was green, so a flicker there can't skip the delay. Setting the route again doesn't
  forget that.
- A route that's held only because its approach was in doubt is a canceled route like any other. So if
  it's set again, a train counts as approaching, even once the doubt is over.
- A train that enters a canceled route ends its delay, and frees it in the usual way.
- Only a green route can be canceled, and only a faulty one can be reset.
- A train may appear in a route's first section without having been seen in the approach.
- A report that repeats a detector's state is ignored.
- A section that was just freed and shows occupied again, with no other route holding it, is a fault
  for the rest of the route, unless it counts as the section past the exit signal, as it can on a ring.
- A section that gives a route a fault without being held by it is a *suspect*. No route is set over
  it until the faulty one is released. If it's behind the train, it has to be empty for the reset.
- The section past the exit signal counts as a route's next only if it becomes occupied after the
  last section did, its switch, if it has one, lies so that the train can get there, and no oncoming
  route holds it. If it then empties before the last section does, that's a fault, for the route that
  holds it too.
- A change that's a fault for one route, or is in a section of a route that has one, is no train to
  any other. So a train that really runs on into a faulty route leaves its own needing a reset.
- A train that backs out of a route looks like a flicker, so the route needs a reset. That includes
  one that reverses in the last section, unless the track ends there and a route is set for it.
- Any change in a route's sections or suspects during the delay of a reset, or of a track's end, is a
  new fault.
- An overlap's sections are *reserved*, and don't count as held in the rules above. So one that another
  route has just freed, and that shows occupied again, is a fault for that route too.
- A faulty route answers with a new fault the first time that an unheld section of its overlap changes.
  That section is then a suspect, and later changes there get the same answer as in any other.
- An onward route gets the fault "became occupied in the overlap" even if it's already faulty or being
  reset. When a train passes its signal at stop, it answers as it would with no overlap.
- A route whose overlap runs into it is refused before any section is looked at, and no longer path is
  tried.
- An overlap lies ahead of the train, so a tail in the approach doesn't keep it from being freed.
- If one command frees both a route and an overlap that lock the same switch, only the later event
  calls it unlocked.
- A plan's line with an unknown first word gets a message that lists `overlap`, in every plan.
