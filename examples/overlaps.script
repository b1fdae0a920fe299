# A lesson for overlaps.plan.

# 1. Only an onward route shares an overlap, and a train that takes it frees the overlap.
request Home LoopEast
request LoopEast Buffer  # This leaves the overlap at P3.
request LoopEast Away
occupy J1
occupy Loop
clear J1
occupy J2
clear Loop
occupy J3
clear J2
occupy East
clear J3
occupy Beyond
clear East
clear Beyond

# 2. The next train slides past its signal, and the overlap stays locked until a reset.
request Home MainEast
occupy J1
occupy Main
clear J1
occupy J2
wait 5m
show
clear J2
reset Home MainEast
wait 2m
clear Main

# 3. A train that stops at the signal keeps its margin only for the delay.
request Home MainEast
request Back LoopWest  # A train that slid past MainEast would meet this one.
occupy J1
occupy Main
clear J1
wait 90s
show
wait 30s
request Back LoopWest
