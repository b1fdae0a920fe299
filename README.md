# interlock

A library that simulates a railway interlocking, and a small command that drives it. SPEC.md says
what it has to do, and examples/station.plan shows a track plan.
