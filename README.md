# interlock

A library that simulates a railway interlocking on your own track plan, and a small command that
drives it. It sets and locks routes, and frees them section by section behind a train.

Build it with `stet release -o out/interlock`, and then play the sample lesson:

    out/interlock examples/station.plan examples/lesson.script

It begins like this. Without a script file, it answers the commands that you type.

    > request Home LoopEast
      Home-LoopEast: reserved J1, Loop
      Home-LoopEast: switch P1 moved to reverse
      Home-LoopEast: switch P1 locked reverse
      Home-LoopEast: signal Home is green
    > request Back LoopWest
      refused: Loop is held by route Home-LoopEast

It exits with 0 when the script was played, even if commands were refused, with 1 at a mistake in the
plan or the script, and with 2 for wrong arguments or a file that can't be read.

## Plans
Lines can come in any order, a name is any word, and `#` begins a comment. You don't list the routes,
since they're found from the track. examples/station.plan is a whole plan.

| Line | Meaning |
|-|-|
| `delay 2m` | How long a canceled route is held in front of a train. Every plan needs one. |
| `track West J1 Main` | These sections join in a row. |
| `switch P1 in J1 toe West normal Main reverse Loop` | A section that joins three others needs a switch, and has room for just one. |
| `signal Home from West to J1` | It faces trains that go from West to J1. |
| `signal Buffer ends Bay` | It's always at stop, and lets a route run to the end of a track. |

## Scripts
| Command | Meaning |
|-|-|
| `request Home LoopEast` | Sets the route from one signal to the next, if it's all free and empty. |
| `cancel Home LoopEast` | Puts the signal to stop, and releases the route. If a train has approached, that takes the delay. |
| `occupy J1`, `clear J1` | A detector changes. |
| `wait 90s` | Time passes. Nothing else takes any. |
| `reset Home LoopEast` | Recovers from a fault. All but the route's last section have to be empty, and it's released once its detectors have been steady for the delay. |
| `show` | Lists the routes, trains, switches and signals. |

A route's last section is freed like the others, with the section past the exit signal as its next.
At the end of a track there's none, so it's freed once the train has left it empty for the delay.
NOTES.md has the finer rules.

## The library
Each command is a method of `Interlocking`, in src/interlocking.stet. It returns the events that it
caused, or fails with a `Refusal`. src/event.stet lists both, and src/explain.stet words them. The
library reads no files and no clock. Here it's used from another file in src/:

```stet
import ./explain
import ./interlocking { Interlocking }
import ./plan { Plan }
import ./route { RouteName }

fn main() {
  plan = Plan.parse("delay 1m\ntrack A B C\nsignal S from A to B\nsignal T from B to C")
  var tower = Interlocking.new(plan)
  name = RouteName { entry: "S", exit: "T" }
  _ = tower.request(name)
  _ = tower.detect("A", is_occupied: true)
  for event in tower.cancel(name) + tower.wait(1m) { Console.print(explain.event(event)) }
}
```

## What's proved
For every plan and every sequence of calls to the library:
- Two routes never hold the same section.
- A switch never moves while its section is held or occupied.
- A signal is green only while its whole route is held and empty, with each switch lying as the route
  says. Only a request turns a signal green, and a route that was found is set exactly when all of it
  is free and empty.
- A detection frees a section only if that section became occupied, the next then did, and it has
  now emptied.
- Any other change in a held section is a fault, apart from a train entering the sections in order or
  leaving the end of a track. After a fault, no detection, cancellation or wait frees any of the
  route until it's reset.
- A route that's canceled after its approach section was occupied stays held for the whole delay,
  unless a train enters it and frees it as above. A reset takes the whole delay too.
- A command that's refused changes nothing.

## What's only tested
- Reading a plan, and finding a route's sections, switch positions and neighbors in it. The proofs
  take the route as it was found. That it uses no section twice is checked on every request.
- The faults that come from sections outside a route, and telling a waiting train from one that
  passes on a switch's other leg.
- That a cancel or a reset reaches its route whenever it's allowed, and that the events match what
  happened. Random sessions compare these with a separate model.
- The wording, the script format and the command. A plan with 2,000 routes set at once plays its
  10,000 commands in under a second. Each command takes longer as more sections are held.
