#!/bin/sh
# Plays plans far larger than a trainee's. The format has no limits, so these only show the scale.
set -eu

# A line of 1,000 passing loops. Every loop is requested, and then a train runs into each and on.
awk 'BEGIN {
  print "delay 2m"
  for (n = 0; n < 1000; n++) {
    print "track T" n, "A" n, "M" n, "B" n, "T" n + 1
    print "track A" n, "L" n, "B" n
    print "switch P" n, "in A" n, "toe T" n, "normal M" n, "reverse L" n
    print "switch Q" n, "in B" n, "toe T" n + 1, "normal M" n, "reverse L" n
    print "signal H" n, "from T" n, "to A" n
    print "signal X" n, "from L" n, "to B" n
  }
  print "track T1000 Out\nsignal H1000 from T1000 to Out"
}' > loops.plan
awk 'BEGIN {
  for (n = 0; n < 1000; n++) print "request H" n, "X" n "\nrequest X" n, "H" n + 1
  print "show\noccupy T0"
  for (n = 0; n < 1000; n++) {
    print "occupy A" n "\nclear T" n "\noccupy L" n "\nclear A" n
    print "occupy B" n "\nclear L" n "\noccupy T" n + 1 "\nclear B" n
  }
  print "occupy Out\nclear T1000"
}' > loops.script
"$PROGRAM" loops.plan loops.script > out
[ "$(grep -c ': released$' out)" = 2000 ]
[ "$(grep -c -e FAULT -e refused out)" = 0 ]

# The same, with an overlap past each signal, which the train frees as it takes the onward route.
awk 'BEGIN {
  for (n = 0; n < 1000; n++) print "overlap H" n, "A" n "\noverlap X" n, "B" n, "T" n + 1
}' | cat loops.plan - > overlaps.plan
"$PROGRAM" overlaps.plan loops.script > out
[ "$(grep -c ': released$' out)" = 2000 ]
[ "$(grep -c ': freed the overlap ' out)" = 1999 ]
[ "$(grep -c -e FAULT -e refused out)" = 0 ]

# With a train at each loop's entry signal, every route in is canceled, and then set again.
awk 'BEGIN {
  for (n = 0; n < 1000; n++) print "occupy T" n "\nrequest H" n, "X" n "\ncancel H" n, "X" n
  for (n = 0; n < 1000; n++) print "request H" n, "X" n
  print "wait 5m"
}' > again.script
"$PROGRAM" loops.plan again.script > out
[ "$(grep -c ': set again$' out)" = 1000 ]
[ "$(tail -n 1 out)" = "  no delay is running" ]

# Every route in gets a fault, so each cancel of a route out is held. Then each route in is reset,
# and something moves in its overlap.
awk 'BEGIN {
  for (n = 0; n < 1000; n++) print "request H" n, "X" n "\noccupy L" n "\nclear L" n
  for (n = 0; n < 1000; n++) print "request X" n, "H" n + 1 "\ncancel X" n, "H" n + 1
  print "wait 2m"
  for (n = 0; n < 1000; n++) print "reset H" n, "X" n "\noccupy B" n
  print "wait 2m"
}' > doubt.script
grep -v '^overlap H' overlaps.plan > doubt.plan
"$PROGRAM" doubt.plan doubt.script > out
[ "$(grep -c "whose detector isn't trusted$" out)" = 1000 ]
[ "$(grep -c ' changed during the delay; ' out)" = 1000 ]
[ "$(tail -n 1 out)" = "  no delay is running" ]

# One route of 10,000 sections.
awk 'BEGIN {
  print "delay 2m\nsignal In from S0 to S1\nsignal Out from S10000 to S10001"
  for (n = 0; n <= 10000; n++) print "track S" n, "S" n + 1
}' > long.plan
awk 'BEGIN {
  print "request In Out"
  for (n = 0; n <= 10000; n++) print "occupy S" n + 1 "\nclear S" n
}' > long.script
"$PROGRAM" long.plan long.script > out
[ "$(grep -c ': freed ' out)" = 10000 ]
[ "$(tail -n 1 out)" = "  In-Out: released" ]

# A route of 5,000 sections, with an overlap of 5,000 more.
awk 'BEGIN {
  printf "signal Mid from S5000 to S5001\noverlap Mid"
  for (n = 5001; n <= 10000; n++) printf " S%d", n
}' | cat long.plan - > margin.plan
{ echo "request In Mid"; echo "request Mid Out"; tail -n +2 long.script; } > margin.script
"$PROGRAM" margin.plan margin.script > out
[ "$(grep -c ': freed ' out)" = 10001 ]
[ "$(tail -n 1 out)" = "  Mid-Out: released" ]

# With no onward route, the train runs away through all of that overlap.
{ echo "request In Mid"; tail -n +2 long.script; } > runaway.script
"$PROGRAM" margin.plan runaway.script > out
[ "$(grep -c ': FAULT: ' out)" = 5000 ]
