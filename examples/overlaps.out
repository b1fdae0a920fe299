> request Home LoopEast
  Home-LoopEast: reserved J1, Loop
  Home-LoopEast: switch P1 moved to reverse
  Home-LoopEast: switch P1 locked reverse
  Home-LoopEast: reserved the overlap J2, J3, East
  Home-LoopEast: switch P2 moved to reverse
  Home-LoopEast: switch P2 locked reverse
  Home-LoopEast: switch P3 locked normal
  Home-LoopEast: signal Home is green
> request LoopEast Buffer
  refused: J2 is in the overlap of route Home-LoopEast
> request LoopEast Away
  LoopEast-Away: reserved J2, J3, East
  LoopEast-Away: switch P2 locked reverse
  LoopEast-Away: switch P3 locked normal
  LoopEast-Away: signal LoopEast is green
> occupy J1
  Home-LoopEast: signal Home is at stop
  Home-LoopEast: the train entered J1
> occupy Loop
  Home-LoopEast: the train entered Loop
  LoopEast-Away: a train is approaching in Loop, so canceling would take the delay
> clear J1
  Home-LoopEast: freed J1, and unlocked switch P1
> occupy J2
  Home-LoopEast: the train passed signal LoopEast into J2
  Home-LoopEast: freed the overlap J2, J3, East
  LoopEast-Away: signal LoopEast is at stop
  LoopEast-Away: the train entered J2
> clear Loop
  Home-LoopEast: freed Loop
  Home-LoopEast: released
> occupy J3
  LoopEast-Away: the train entered J3
> clear J2
  LoopEast-Away: freed J2, and unlocked switch P2
> occupy East
  LoopEast-Away: the train entered East
> clear J3
  LoopEast-Away: freed J3, and unlocked switch P3
> occupy Beyond
  LoopEast-Away: the train passed signal Away into Beyond
> clear East
  LoopEast-Away: freed East
  LoopEast-Away: released
> clear Beyond
  Beyond is empty; no route holds it
> request Home MainEast
  Home-MainEast: reserved J1, Main
  Home-MainEast: switch P1 moved to normal
  Home-MainEast: switch P1 locked normal
  Home-MainEast: reserved the overlap J2, J3
  Home-MainEast: switch P2 moved to normal
  Home-MainEast: switch P2 locked normal
  Home-MainEast: signal Home is green
> occupy J1
  Home-MainEast: signal Home is at stop
  Home-MainEast: the train entered J1
> occupy Main
  Home-MainEast: the train entered Main
> clear J1
  Home-MainEast: freed J1, and unlocked switch P1
> occupy J2
  Home-MainEast: FAULT: the train passed signal MainEast at stop, into J2; the locks stay on until the route is reset
> wait 5m
  no delay is running
> show
  Home-MainEast: holds Main; overlap J2, J3; keeps J2 out of use; FAULT, needs a reset
  occupied: Main, J2
  switches: P1 normal, P2 normal (locked), P3 normal
  green signals: none
> clear J2
  J2 is empty, and stays out of use, since route Home-MainEast has a fault
> reset Home MainEast
  Home-MainEast: will be released if its detectors stay steady for 2m0s
> wait 2m
  Home-MainEast: the delay is over
  Home-MainEast: freed Main
  Home-MainEast: freed the overlap J2, J3, and unlocked switch P2
  Home-MainEast: released
> clear Main
  Main is empty; no route holds it
> request Home MainEast
  Home-MainEast: reserved J1, Main
  Home-MainEast: switch P1 locked normal
  Home-MainEast: reserved the overlap J2, J3
  Home-MainEast: switch P2 locked normal
  Home-MainEast: signal Home is green
> request Back LoopWest
  refused: J3 is in the overlap of route Home-MainEast
> occupy J1
  Home-MainEast: signal Home is at stop
  Home-MainEast: the train entered J1
> occupy Main
  Home-MainEast: the train entered Main
> clear J1
  Home-MainEast: freed J1, and unlocked switch P1
> wait 90s
  Home-MainEast: overlap still reserved, 30s to go
> show
  Home-MainEast: holds Main; overlap J2, J3 (30s to go); a train has entered
  occupied: Main
  switches: P1 normal, P2 normal (locked), P3 normal
  green signals: none
> wait 30s
  Home-MainEast: freed the overlap J2, J3, and unlocked switch P2
> request Back LoopWest
  Back-LoopWest: reserved J3, J2, Loop
  Back-LoopWest: switch P3 locked normal
  Back-LoopWest: switch P2 moved to reverse
  Back-LoopWest: switch P2 locked reverse
  Back-LoopWest: reserved the overlap J1
  Back-LoopWest: switch P1 moved to reverse
  Back-LoopWest: switch P1 locked reverse
  Back-LoopWest: signal Back is green
