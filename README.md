# interlock

An *interlocking* is the railway logic that keeps trains from being given conflicting paths. Before it
turns a signal green, it reserves the track ahead and locks the switches there. It then frees that track
section by section behind the train, and keeps it locked if a detector misbehaves.

This project simulates one, so that signaling trainees can practice on a track plan of their own. It has
a command that plays a script of requests, cancellations and detector changes, and explains each answer.
It's also a library that other Stet programs can call. Its main safety rules are proved, and the rest is
tested, as the last two sections say.

## Running it
Build the command with `stet release -o out/interlock`. Then this sets a route into the loop of the sample
station, asks for the same loop from the other end, and runs a train in:

```sh
out/interlock examples/station.plan <<END
request Home LoopEast
request Back LoopWest
occupy J1
occupy Loop
clear J1
END
```

It prints each command, and then its answer:

```text
> request Home LoopEast
  Home-LoopEast: reserved J1, Loop
  Home-LoopEast: switch P1 moved to reverse
  Home-LoopEast: switch P1 locked reverse
  Home-LoopEast: signal Home is green
> request Back LoopWest
  refused: Loop is held by route Home-LoopEast
> occupy J1
  Home-LoopEast: signal Home is at stop
  Home-LoopEast: the train entered J1
> occupy Loop
  Home-LoopEast: the train entered Loop
> clear J1
  Home-LoopEast: freed J1, and unlocked switch P1
```

examples/station.plan begins with a drawing of that station. You can also type the commands at a
terminal, or name a script file after the plan. There are two sample lessons, the second on overlaps:

    out/interlock examples/station.plan examples/lesson.script
    out/interlock examples/overlaps.plan examples/overlaps.script

The command exits with 0 when the script was played, even if commands were refused, with 1 at a mistake
in the plan or the script, and with 2 for wrong arguments or a file that can't be read. If its output
can't be written, as on a full disk, it exits with 101, or quietly with 141 if a pipe's reader has gone.

A script from a file or a pipe stops at its first mistake. If you give no script file and type at a
terminal, a line with a mistake gets its message and changes nothing, and the next line is read. The
end of input then exits with 0.

## Terms
- A *section* is a piece of track with a *detector*, which shows whether it's occupied or empty. A
  *switch* in a section steers trains one of two ways, which are called normal and reverse.
- A *route* is the path from one signal, its entry, to the next, its exit. It's named after them, as in
  Home-LoopEast. It *holds* each of its sections until it frees it, and is *released* once it holds none.
- A route's *approach* is the section in front of its entry signal, where a train comes up to it.
- A train's *tail* is the part of it that's still in the approach after its front has entered the route.
- A *fault* is a detector's change that doesn't fit a train running along the route, such as a flicker.
  The route then frees nothing, and its signal stays at stop, until you reset it.
- A *suspect* is a section that gave a route a fault though the route doesn't hold it, such as one just
  behind the train or past the exit signal. It's out of use until that route is reset and released.
- A section is *in doubt* while a route that holds or suspects it has a fault, or is waiting for steady
  detectors, after a reset or at the end of a track. A train may be there, whatever its detector says.
- An *overlap* is a margin of track past a signal, for a train that fails to stop there.
- The *delay* is the time that the plan allows for a train to stop, or for detectors to prove steady.

## Plans
A plan is a text file that describes the track, with one of the lines below for each thing on it.
Lines can come in any order, and a name is any word without a `#`. In a plan or a script, a line's first
`#` begins a comment if it's at the start or after a blank, and anywhere else it's a mistake. You don't
list the routes, since they're found from the track. examples/station.plan is a whole plan.

| Line | Meaning |
|-|-|
| `delay 2m` | How long a canceled route is held in front of a train. Every plan needs one. |
| `track West J1 Main` | These sections join in a row. |
| `switch P1 in J1 toe West normal Main reverse Loop` | A section that joins three others needs a switch, and has room for just one. |
| `signal Home from West to J1` | It faces trains that go from West to J1. |
| `signal Buffer ends Bay` | It's always at stop, and lets a route run to the end of a track. |
| `overlap MainEast J2 J3` | The signal's overlap: the sections just past it, as a train would run through them, with none twice and no other signal facing the train between them. |

## Scripts
A script has one command on each line. You play both the signaler and the trains.

| Command | Meaning |
|-|-|
| `request Home LoopEast` | Sets the route from one signal to the next, if it and its overlap are all free and empty, and no fault keeps part of them out of use. It also undoes a cancel, as below. |
| `cancel Home LoopEast` | Puts the signal to stop, and releases the route. If a train has approached, or the approach is in doubt, that takes the delay. |
| `occupy J1`, `clear J1` | A detector changes. |
| `wait 90s` | Time passes. Nothing else takes any. |
| `reset Home LoopEast` | Recovers from a fault. All but the route's last section have to be empty, and it's released once its detectors have been steady for the delay. |
| `show` | Lists the routes, trains, switches and signals. |

A request for a canceled route that's still counting down *sets it again*. The countdown stops and the
signal turns green, with nothing newly reserved or locked. The train still counts as approaching, even
if its section now shows empty, so a second cancel takes the whole delay.

A route's last section is freed like the others, with the section past the exit signal as its next.
At the end of a track there's none, so it's freed once the train has left it empty for the delay.
A flicker just behind a train, or past its exit signal, is a fault too, and makes that section a suspect.

If the approach is occupied when a train enters the route, the train has a tail there until the approach
first empties. Until then, the route's first section emptying is a fault. The approach doesn't become a
suspect, and needn't be empty for the reset. Whatever comes into the approach later isn't that tail, so a
second train can draw up to the signal. A train also has a tail if the approach is in doubt as it enters,
even if it shows empty. Limits says where that can go wrong, and NOTES.md has the finer rules.

## Overlaps
A route to a signal that has an overlap reserves that too. It moves and locks the overlap's switches,
apart from one that's entered at its toe in the last section. The only route that may share the overlap
is an *onward route*: one from that signal which runs along the whole of it.
That may be set afterward, or beforehand if it's still green.

An overlap is freed whole, at the first of these:
- Its route is released.
- The delay has passed since the train entered the route's last section. A fault ends that countdown
  for good.
- The train, followed into the last section with no fault, goes on into an onward route that's green or
  canceled.

While the route is green, canceled or following a train, any other occupation of its overlap is a
fault, and makes that section a suspect. A route that's faulty or being reset keeps its overlap. Any
change in a section there that no route holds is a fault for it, which makes that section a suspect and
ends a reset's delay. It ignores a section that an onward route holds, unless it's one of its suspects,
so a train can still leave that way. The overlap needn't be empty for a reset.

## Limits
An interlocking knows only what its detectors show, and this one leaves out some of what a real one does.
- Wagons left behind in the approach look just like a dropout under a long train, so they need a
  reset too.
- If the approach is in doubt as it empties, or is empty and in doubt as the train enters, or its
  emptying is a fault for another route, then whatever shows there again before the first section is
  freed still counts as the tail. While the approach stays empty the tail counts as gone, so two
  dropouts at once can free the first section.
- With no onward route and no overlap, a detection past the exit signal counts as the train running
  on. If that was a flicker, one dropout then frees the last section under the train.
- A train that vanishes at the end of a track frees its section after the delay, with no reset, unless
  its tail is still in the approach. So does a long dropout there, or a blip on a route of that one
  section.
- Once the delay at the end of a track has started, a tail that shows again doesn't stop it. So on a
  route of one section, two dropouts at once can free that section under the train.
- A reset trusts a dead detector, even with the train's tail showing. If a section drops out under a
  train and stays empty, a reset releases the route after the delay, and its switches can then move.
- A detector that sticks at occupied holds its route for as long as it sticks. In the first section it's
  taken for a train, so the route can be neither canceled nor reset. Further on it's a fault, but the
  reset is refused unless that section is the last.
- A rear section that drops out once the next is occupied looks just like the train leaving, and is
  freed. It's watched for coming back only until the route frees another or is released, so a route's
  last section never is.
- The approach is one section, so a route is canceled at once in front of a train that's two sections
  back. For a longer warning, make that section longer.
- An overlap's countdown takes the train to have stopped, since detectors can't tell.
- An overlap at the plan's edge makes a fault of a train that leaves without stopping. No onward route
  can be set there, so the train has to wait at the signal until the overlap's countdown is over.
- A request that skips a signal can be set along the oncoming line, with no warning. That happens if
  the track has a way around that signal, since signals that face the other way don't bar a route.
- A route locks no switches on its flanks.

## The library
Each command is a method of `Interlocking`, in src/interlocking.stet. It returns the events that it
caused, or fails with a `Refusal`. src/event.stet lists both, and src/explain.stet words them. The
library reads no files and no clock. Add it to your own project with `stet add DIR rail/interlock`,
where DIR is this folder. interlock.stet lists what you can import. `overlap_holder` and `is_locked`
answer for a section, and each of the `locks` has its overlap's state and countdown.

```stet
import rail/interlock { Interlocking, Plan, RouteName, explain_event }

fn main() {
  plan = Plan.parse("delay 1m\ntrack A B C\nsignal S from A to B\nsignal T from B to C")
  var tower = Interlocking.new(plan)
  name = RouteName { entry: "S", exit: "T" }
  _ = tower.request(name)
  _ = tower.detect("A", is_occupied: true)
  for event in tower.cancel(name) + tower.wait(1m) { Console.print(explain_event(event)) }
}
```

## What's proved
`stet prove` checks the code against the rules below, which are written in it as claims.
They hold for every plan that's accepted, and every sequence of calls to the library. They're
about the plan as it was read and the interlocking's state, and not the events or their wording.
"Occupied" and "empty" mean what the detector last reported. So a switch can still move under a train
whose detector shows empty, and some flickers are taken for a train, as Limits says.

Plans and routes:
- Splitting a line of a plan or a script cuts no word short, and drops just the first word that begins
  with `#` and those after it.
- Sections join both ways, and every fork has a switch that matches it. Each signal is at a joint or
  the end of a track, and no two there face the same way.
- A route runs from its entry signal to its exit signal, passes no other signal that faces the train,
  and sets each switch to steer the train along it. Its approach is the section in front of its entry
  signal. src/route_rules.stet has the exact rules.
- If there's such a path that uses no section twice, a shortest one is found.
- An overlap begins just past its signal, uses no section twice, passes no other signal that faces the
  train, and sets its switches to steer a train along it. A route has its exit signal's overlap.

Locks and signals:
- Two routes never hold the same section.
- A switch never moves while its section is held, occupied or suspect, or an overlap locks it.
- A signal is green only while its route is held and its overlap reserved, both are empty with no
  suspect, and every switch that steers the train along them is locked and lies right.
- Only a request turns a signal green or takes a section.
- A route is set exactly when none of it or its overlap is held, occupied, suspect or in another
  overlap, and its overlap doesn't run into it. The exceptions are sharing with an onward route, as
  under Overlaps, and setting a canceled route again.
- A command that's refused changes nothing. Nor does a line with a mistake, typed or in a script.

Canceling:
- A cancel succeeds exactly when the route is green, and puts its signal to stop. If the approach was
  occupied at any time while it was green, even before an earlier cancel, or is in doubt now, the delay
  starts. Otherwise the route is freed at once.
- Requesting a canceled route always turns it green, with its train still counted as approaching. That
  moves no switch, takes and frees no section, and leaves every other route as it was.
- Until a route is released, it turns green again only by a request for that very route, and never once
  a train has entered it or it has had a fault.

Behind a train:
- A detection frees a section exactly when it became occupied, the next then did and still is, and it
  has now emptied, in that order and with no fault. The train mustn't still show behind it, as a tail in
  the approach or in the route that it came from.
- The last section's next is the one past the exit signal. A train there isn't taken for this route's
  if the switch there lies against it, or an oncoming route holds the section. At the end of a track
  there's no next, so once the whole train is in the last section, its emptying starts the delay instead.
- A train has a tail exactly when the approach was occupied or in doubt as it entered, even if the route
  was canceled. While it has one and the approach stays occupied, no detection frees any of the route's
  sections or starts its delay. The approach emptying ends the tail for good, even if it was a flicker,
  apart from the cases under Limits.

Overlaps:
- No two overlaps share a section, and only an onward route holds any of one.
- An overlap is freed exactly in the three ways under Overlaps. Its countdown starts at the whole delay,
  and runs only while the train's front is in the last section with no fault.

Faults and delays:
- Exactly five things are faults, so a flicker anywhere else is none:
  1. Something enters the overlap of a route that's green, canceled or following a train, and isn't that
     train going on into a green or canceled onward route. This is also a fault for an onward route that
     holds the section.
  2. The overlap of a route that's faulty or being reset changes, in a section that no route holds.
  3. A held or suspect section changes, and it isn't a train entering the sections in order, or leaving
     one as above.
  4. The section past the exit signal empties before the last section does, once the train was seen there.
  5. The section that a route freed last shows occupied again before that route is released, unless
     another route holds it, or it counts as the section past the exit signal.
- A change that's a fault for one route frees nothing, moves no train on and starts no delay, in any
  route. Nor does a change in a section that a faulty route holds or suspects.
- A section that gives a route a fault stays held or suspect until that route is released.
- After a fault, nothing of the route is freed until it's reset.
- A reset succeeds exactly when the route has a fault and each of its own sections that it holds or
  suspects is empty, apart from the last. That starts the delay.
- A route stays held for its whole delay, and is freed as soon as that's over. Only three things stop
  the delay early, and none of them frees any of the route: a fault, a train entering a canceled route,
  and setting a canceled route again.

## What's only tested
`stet test --scripts` tries these on examples and random cases, but nothing proves them.
- The plan that's read is the one in the text, a valid plan is accepted, and a `#` inside a word is
  reported as a mistake.
- Of two equally short paths, the right one is taken. The search is compared with a walk of every path.
- The events match what happened, and a refusal gives the right reason. Random sessions compare the
  state, and the events for holds, overlaps, signals, switches and faults, with a separate model. That
  includes calling a switch unlocked only once nothing locks it. They run on the sample stations, a ring,
  a reversing loop, routes of one section, signals back to back, and random plans with and without
  overlaps.
- Every call ends, and doesn't panic. An index or a lookup that isn't proved safe is checked at run time.
- A mistyped line at a terminal gets its message, and the lesson goes on.
- The wording, the script format and the command are as this page says, and its examples run as shown.
  The one for the library is run from another project.
- Large plans work. One with 2,000 routes set at once plays its 10,000 commands in under a second, even
  with an overlap at each signal. Each command takes longer as more sections are held.
- The search for a route is quick, except around reversing loops. Each one that has no signal, and is a
  shortcut for the route being requested, doubles its time. Timed by hand, ten along one route take
  0.1 s, and fifteen take 5 s. A single such loop is slow too if it lies beyond dozens of crossovers with
  no signal: on four tracks, 48 crossovers took 5 s, and 60 took 94 s.
