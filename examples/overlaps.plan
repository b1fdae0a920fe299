# The station of station.plan, with overlaps past three of its signals.
#
#              Home>            MainEast>            Away>
#   Far - West ---- J1 ---- Main ---- J2 ---- J3 ---- East - Beyond
#        <Out        \  <MainWest    /         \    <Back
#                     `---- Loop ---'           `---- Bay |
#                   <LoopWest   LoopEast>     <BayWest   Buffer>

delay 2m

track Far West J1 Main J2 J3 East Beyond
track J1 Loop J2
track J3 Bay

switch P1 in J1 toe West normal Main reverse Loop
switch P2 in J2 toe J3 normal Main reverse Loop
switch P3 in J3 toe J2 normal East reverse Bay

# Eastbound
signal Home from West to J1
signal MainEast from Main to J2
signal LoopEast from Loop to J2
signal Away from East to Beyond
signal Buffer ends Bay

# Westbound
signal Back from East to J3
signal BayWest from Bay to J3
signal MainWest from Main to J1
signal LoopWest from Loop to J1
signal Out from West to Far

# Overlaps. The first ends at the toe of P3, so it leaves that switch free.
overlap MainEast J2 J3
overlap LoopEast J2 J3 East
overlap LoopWest J1
