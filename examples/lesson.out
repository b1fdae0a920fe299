> request Home LoopEast
  Home-LoopEast: reserved J1, Loop
  Home-LoopEast: switch P1 moved to reverse
  Home-LoopEast: switch P1 locked reverse
  Home-LoopEast: signal Home is green
> request Back LoopWest
  refused: Loop is held by route Home-LoopEast
> occupy West
  Home-LoopEast: a train is approaching in West, so canceling would take the delay
> occupy J1
  Home-LoopEast: signal Home is at stop
  Home-LoopEast: the train entered J1
> clear West
  West is empty; no route holds it
> occupy Loop
  Home-LoopEast: the train entered Loop
> clear J1
  Home-LoopEast: freed J1, and unlocked switch P1
> show
  Home-LoopEast: holds Loop; a train has entered
  occupied: Loop
  switches: P1 reverse, P2 normal, P3 normal
  green signals: none
> request LoopEast Away
  LoopEast-Away: reserved J2, J3, East
  LoopEast-Away: switch P2 moved to reverse
  LoopEast-Away: switch P2 locked reverse
  LoopEast-Away: switch P3 locked normal
  LoopEast-Away: signal LoopEast is green
  LoopEast-Away: a train is approaching in Loop, so canceling would take the delay
> cancel LoopEast Away
  LoopEast-Away: signal LoopEast is at stop
  LoopEast-Away: held for 2m0s, since the train seen in Loop may not be able to stop
> wait 90s
  LoopEast-Away: still held, 30s to go
> request LoopEast Buffer
  refused: J2 is held by route LoopEast-Away
> wait 30s
  LoopEast-Away: the delay is over
  LoopEast-Away: freed J2, and unlocked switch P2
  LoopEast-Away: freed J3, and unlocked switch P3
  LoopEast-Away: freed East
  LoopEast-Away: released
> request LoopEast Buffer
  LoopEast-Buffer: reserved J2, J3, Bay
  LoopEast-Buffer: switch P2 locked reverse
  LoopEast-Buffer: switch P3 moved to reverse
  LoopEast-Buffer: switch P3 locked reverse
  LoopEast-Buffer: signal LoopEast is green
  LoopEast-Buffer: a train is approaching in Loop, so canceling would take the delay
> occupy J2
  Home-LoopEast: the train passed signal LoopEast into J2
  LoopEast-Buffer: signal LoopEast is at stop
  LoopEast-Buffer: the train entered J2
> clear Loop
  Home-LoopEast: freed Loop
  Home-LoopEast: released
> occupy J3
  LoopEast-Buffer: the train entered J3
> clear J3
  LoopEast-Buffer: FAULT: J3 emptied while the train was still behind it; the locks stay on until the route is reset
> occupy J3
  J3 is occupied, and stays held, since route LoopEast-Buffer has a fault
> clear J2
  J2 is empty, and stays held, since route LoopEast-Buffer has a fault
> occupy Bay
  Bay is occupied, and stays held, since route LoopEast-Buffer has a fault
> reset LoopEast Buffer
  refused: J3 is occupied
> clear J3
  J3 is empty, and stays held, since route LoopEast-Buffer has a fault
> reset LoopEast Buffer
  LoopEast-Buffer: will be released if its detectors stay steady for 2m0s
> wait 2m
  LoopEast-Buffer: the delay is over
  LoopEast-Buffer: freed J2, and unlocked switch P2
  LoopEast-Buffer: freed J3, and unlocked switch P3
  LoopEast-Buffer: freed Bay
  LoopEast-Buffer: released
> show
  occupied: Bay
  switches: P1 reverse, P2 reverse, P3 reverse
  green signals: none
