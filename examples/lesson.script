# A lesson for station.plan.

# 1. A train runs into the loop, and the route is freed behind it.
request Home LoopEast
request Back LoopWest  # The same loop from the other end is refused.
occupy West
occupy J1
clear West
occupy Loop
clear J1
show

# 2. Its way out is canceled in front of it, so another route has to wait for the delay.
request LoopEast Away
cancel LoopEast Away
wait 90s
request LoopEast Buffer
wait 30s
request LoopEast Buffer

# 3. It leaves for the bay, and the detector of J3 flickers.
occupy J2
clear Loop
occupy J3
clear J3
occupy J3
clear J2
occupy Bay
reset LoopEast Buffer  # The train is still on the switch.
clear J3
reset LoopEast Buffer
wait 2m
show
