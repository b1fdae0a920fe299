// Detections that don't fit a train running along its route.
import ./event { Change, Fault }
import ./samples { back_to_back_text, ring_text, stub_text }
import ./towers {
  detect, held_in, leaving, named, opposing_to_loop, station_with, to_bay, to_loop, to_main,
  tower_with,
}

test "a detection in the middle of a green route puts it to stop for good" {
  var tower = station_with([leaving])
  expect detect(edit tower, "+J3 -J3") == [:signal_stop, :fault(:occupied_early("J3"))]
  expect not tower.is_green("MainEast") and held_in(tower) == "J2 J3 East"
}

table Glitch      | detections: Str                       | fault: Fault             | still_held: Str {
  first_flickers  | "+J2 -J2"                             | :emptied_early("J2")     | "J2 J3 East"
  next_flickers   | "+J2 +J3 -J3"                         | :emptied_ahead("J3")     | "J2 J3 East"
  middle_flickers | "+J2 +J3 +East -J3"                   | :emptied_ahead("J3")     | "J2 J3 East"
  skipped         | "+J2 +East"                           | :occupied_early("East")  | "J2 J3 East"
  comes_back      | "+J2 +J3 -J2 +J2"                     | :occupied_again("J2")    | "J3 East"
  last_flickers   | "+J2 +J3 -J2 +East -J3 -East"         | :emptied_early("East")   | "East"
  beyond_flickers | "+J2 +J3 -J2 +East +Beyond -Beyond"   | :emptied_ahead("Beyond") | "J3 East"
  beyond_first    | "+Beyond +J2 +J3 -J2 +East -J3 -East" | :emptied_early("East")   | "East"
}

test "after a glitch, even a perfect run frees nothing" {
  glitch = each(Glitch.all)
  var tower = station_with([leaving])
  expect detect(edit tower, glitch.detections).last() == :fault(glitch.fault)

  // The run brings back the section that was freed last, which is a fault of its own.
  later: List<Change> = match glitch {
    :last_flickers | :beyond_first => [:fault(:occupied_again("J3"))]
    :beyond_flickers => [:fault(:occupied_again("J2"))]
    else => []
  }

  expect detect(edit tower, "-J2 -J3 -East -Beyond +J2 +J3 -J2 +East -J3 +Beyond -East") == later
  expect held_in(tower) == glitch.still_held and not tower.is_green("MainEast")
}

test "a flicker of a route's only section, or of the one beyond, leaves it held" {
  var tower = tower_with(back_to_back_text, [named("S", "T")])
  expect detect(edit tower, each("+B -B", "+B +C -C -B")).last() is some(:fault(_))
  expect tower.wait(1h) == [] and held_in(tower) == "B" and not tower.is_green("S")
}

test "a flicker at the end of a track is a fault" {
  var tower = station_with([to_bay])
  expect detect(edit tower, each("+J2 +J3 -J2 +Bay -J3 -Bay +Bay", "+J2 +J3 -J2 +Bay -Bay")).last()
    is some(:fault(_))
  expect tower.wait(1h) == [] and tower.is_held("Bay")
}

test "a freed section that comes back during a delay is a fault" {
  var tower = station_with([to_bay])
  _ = detect(edit tower, "+J2 +J3 -J2 +Bay -J3 -Bay")
  expect detect(edit tower, "+J3") == [:fault(:occupied_again("J3"))] and tower.wait(1h) == []
}

test "on a ring, a freed section that comes back before the train could get there is a fault" {
  var tower = tower_with(ring_text, [named("S", "S")])
  expect detect(edit tower, "+A +B -A +A").last() == :fault(:occupied_again("A"))
    and held_in(tower) == "B C"
}

// Two routes, or two trains, meet.

test "a train that passes on the other leg isn't taken for the one that's waiting" {
  var tower = station_with([to_main, opposing_to_loop])
  _ = detect(edit tower, "+J1 +Main -J1 +J3 +J2 -J3")
  expect detect(edit tower, "-Main") == [:fault(:emptied_early("Main"))] and tower.is_held("Main")
}

test "a train that draws up from the other way isn't taken for the one that's waiting" {
  var tower = tower_with(back_to_back_text, [named("S", "T"), named("V", "U")])
  expect detect(edit tower, "+B +C") == [:signal_stop, :entered("B"), :signal_stop, :entered("C")]
  expect detect(edit tower, "-B +B") == [:fault(:emptied_early("B"))] and held_in(tower) == "B C"
}

test "a train that overruns into an opposing route leaves both held" {
  var tower = tower_with(back_to_back_text, [named("S", "T"), named("V", "U")])
  expect detect(edit tower, "+B +C -B +D -C").last() == :fault(:emptied_early("C"))
  expect held_in(tower) == "B C"
}

test "an earlier train's flicker that its route has noticed isn't taken for the waiting train" {
  var tower = station_with([leaving])
  _ = detect(edit tower, each("+J2", "+J2 +J3"))
  _ = tower.request(to_main)
  _ = detect(edit tower, "+J1 +Main -J1 -J2")
  expect not detect(edit tower, "+J2").has(:ran_on("J2"))
  expect detect(edit tower, "-Main") == [:fault(:emptied_early("Main"))] and tower.is_held("Main")
}

test "a dropout under the middle of a train that spans two routes leaves both held" {
  var tower = station_with([to_main, leaving])
  _ = detect(edit tower, "+J1 +Main -J1 +J2 +J3")
  expect detect(edit tower, "-J2") == [:fault(:emptied_ahead("J2")), :fault(:emptied_ahead("J2"))]
  expect held_in(tower) == "Main J2 J3 East"
}

test "a dropout under a train that spans two routes doesn't start the delay at the end of a track" {
  plan = stub_text + "\ntrack Z A\nsignal R from Z to A\n"
  var tower = tower_with(plan, [named("R", "S"), named("S", "End")])
  _ = detect(edit tower, "+A +B -B")
  expect tower.wait(1h) == [] and held_in(tower) == "A B"
}

// A section outside the route becomes a suspect.

test "a section that flickers behind a train isn't used again until the route is released" {
  var tower = station_with([to_main])
  _ = detect(edit tower, each("+J1 +Main -J1 +J1 -J1", "+J1 +Main -J1 -Main +J1 -J1"))
  expect tower.request(to_loop) fails :suspect("J1", _)
  _ = tower.reset(to_main)
  _ = tower.wait(119s)
  expect tower.request(to_loop) fails :suspect("J1", _)
  expect tower.position_in("J1") == :normal and not tower.is_green("Home")
  _ = tower.wait(1s)
  _ = tower.request(to_loop)
}

test "a section that drops out under a train that has passed the exit signal is kept out of use" {
  var tower = station_with([to_main])
  _ = detect(edit tower, "+J1 +Main -J1 +J2 -J2")
  expect tower.request(named("LoopEast", "Away")) fails :suspect("J2", _)
  expect tower.position_in("J2") == :normal
}
