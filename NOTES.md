# Notes

## Open questions
- **How far out is a train "approaching"?** We take it to be the one section in front of the route's
  signal. A plan that needs a longer warning has to make that section longer.
- **Should a route protect more than its own sections?** Real interlockings also lock an overlap past
  the exit signal, and switches on the flanks. The spec names neither, so we lock neither.

## Rules that must always hold
1. Two routes never hold the same section.
2. A switch never moves while a route holds it or a train is on it.
3. A signal is green only while its whole route is held and empty, with every switch lying right.
4. A section is freed behind a train only after it was occupied, the next became occupied, and it
   then emptied.
5. A flickering or out-of-order detection leaves the locks on and the signal at stop, until the
   signaler resets the route.
6. A route that's canceled in front of an approaching train stays held for the whole delay.
7. A command that's refused changes nothing.
