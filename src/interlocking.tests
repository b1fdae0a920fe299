import ./event { Change, Fault }
import ./route { Setting }
import ./samples { back_to_back_text, balloon_text, ring_text, stub_text }
import ./towers {
  changes, detect, held_in, leaving, named, opposing, opposing_to_loop, station_with, to_bay,
  to_loop, to_main, tower_with,
}

test "a request reserves, then moves and locks, then clears the signal" {
  var tower = station_with([])
  setting = Setting { switch: "P1", position: :reverse }
  expect not tower.is_green("Home")
  expect changes(tower.request(to_loop))
    == [:reserved(["J1", "Loop"]), :switch_moved(setting), :switch_locked(setting), :signal_green]
  expect tower.is_green("Home") and tower.position_in("J1") == :reverse
  expect held_in(tower) == "J1 Loop" and tower.holder("Loop") == to_loop
}

test "a switch that already lies right is locked without moving" {
  var tower = station_with([])
  setting = Setting { switch: "P1", position: :normal }
  expect changes(tower.request(to_main))
    == [:reserved(["J1", "Main"]), :switch_locked(setting), :signal_green]
}

test "routes that share a section exclude each other, and others don't" {
  var tower = station_with([to_main])
  expect tower.request(each(to_main, to_loop)) fails :held("J1", RouteName { exit: "MainEast", .. })
  expect tower.request(opposing) fails :held("Main", _)
  expect held_in(tower) == "J1 Main"
  _ = tower.request(opposing_to_loop)
  expect tower.is_green("Home") and tower.is_green("Back")
}

test "a route isn't set over a train, and none of its switches moves" {
  var tower = station_with([])
  _ = detect(edit tower, "+Loop")
  expect tower.request(to_loop) fails :occupied("Loop")
  expect tower.position_in("J1") == :normal and held_in(tower) == ""
}

test "names that aren't in the plan are refused" {
  var tower = station_with([])
  expect tower.request(RouteName { entry: "Home", exit: "X" }) fails :unknown_signal("X")
  expect tower.request(RouteName { entry: "Home", exit: "Away" }) fails :not_next
  expect tower.detect("X", true) fails :unknown_section("X")
}

test "a detection in the middle of a green route puts it to stop for good" {
  var tower = station_with([leaving])
  expect detect(edit tower, "+J3 -J3") == [:signal_stop, :fault(:occupied_early("J3"))]
  expect not tower.is_green("MainEast") and held_in(tower) == "J2 J3 East"
}

test "sections are freed one by one behind a train" {
  var tower = station_with([leaving])
  expect detect(edit tower, "+J2") == [:signal_stop, :entered("J2")]
  expect detect(edit tower, "+J3") == [:entered("J3")] and held_in(tower) == "J2 J3 East"
  expect detect(edit tower, "-J2") is [:freed(Step { section: "J2", .. })]
    and held_in(tower) == "J3 East"
  _ = detect(edit tower, "+East -J3")
  expect detect(edit tower, "+Beyond") == [:ran_on("Beyond")] and held_in(tower) == "East"
  expect detect(edit tower, "-East") == [:freed(Step { section: "East" }), :released]
  expect tower.locks.is_empty() and not tower.is_green("MainEast")
}

test "a train may be longer than its route" {
  var tower = station_with([leaving])
  _ = detect(edit tower, "+J2 +J3 +East +Beyond -J2 -J3 -East")
  expect tower.locks.is_empty()
}

test "a freed switch can be used while the first train is still on its route" {
  var tower = station_with([to_main])
  _ = detect(edit tower, "+J1 +Main -J1")
  _ = tower.request(to_loop)
  expect tower.is_green("Home") and tower.holder("Main") == to_main
  expect detect(edit tower, "+J1") == [:signal_stop, :entered("J1")]
}

test "a repeated report changes nothing" {
  var tower = station_with([leaving])
  expect detect(edit tower, "-J2 -J3") == [] and tower.is_green("MainEast")
  expect detect(edit tower, "+J2 +J2") == [:signal_stop, :entered("J2")]
}

table Glitch      | detections: Str                       | fault: Fault             | still_held: Str {
  first_flickers  | "+J2 -J2"                             | :emptied_early("J2")     | "J2 J3 East"
  next_flickers   | "+J2 +J3 -J3"                         | :emptied_ahead("J3")     | "J2 J3 East"
  middle_flickers | "+J2 +J3 +East -J3"                   | :emptied_ahead("J3")     | "J2 J3 East"
  skipped         | "+J2 +East"                           | :occupied_early("East")  | "J2 J3 East"
  comes_back      | "+J2 +J3 -J2 +J2"                     | :occupied_again("J2")    | "J3 East"
  last_flickers   | "+J2 +J3 -J2 +East -J3 -East"         | :emptied_early("East")   | "East"
  beyond_flickers | "+J2 +J3 -J2 +East +Beyond -Beyond"   | :emptied_ahead("Beyond") | "J3 East"
  beyond_first    | "+Beyond +J2 +J3 -J2 +East -J3 -East" | :emptied_early("East")   | "East"
}

test "after a glitch, even a perfect run frees nothing" {
  glitch = each(Glitch.all)
  var tower = station_with([leaving])
  expect detect(edit tower, glitch.detections).last() == :fault(glitch.fault)

  // The run brings back the section that was freed last, which is a fault of its own.
  later: List<Change> = match glitch {
    :last_flickers | :beyond_first => [:fault(:occupied_again("J3"))]
    :beyond_flickers => [:fault(:occupied_again("J2"))]
    else => []
  }

  expect detect(edit tower, "-J2 -J3 -East -Beyond +J2 +J3 -J2 +East -J3 +Beyond -East") == later
  expect held_in(tower) == glitch.still_held and not tower.is_green("MainEast")
}

test "an earlier train may leave the section beyond while this one waits" {
  var tower = station_with([to_main])
  _ = detect(edit tower, "+J2 +J1 +Main -J1 -J2 +J2 -Main")
  expect tower.locks.is_empty()
}

test "a train that passes on the other leg isn't taken for the one that's waiting" {
  var tower = station_with([to_main, opposing_to_loop])
  _ = detect(edit tower, "+J1 +Main -J1 +J3 +J2 -J3")
  expect detect(edit tower, "-Main") == [:fault(:emptied_early("Main"))] and tower.is_held("Main")
}

test "a train that draws up from the other way isn't taken for the one that's waiting" {
  var tower = tower_with(back_to_back_text, [named("S", "T"), named("V", "U")])
  expect detect(edit tower, "+B +C") == [:signal_stop, :entered("B"), :signal_stop, :entered("C")]
  expect detect(edit tower, "-B +B") == [:fault(:emptied_early("B"))] and held_in(tower) == "B C"
}

test "a train that overruns into an opposing route leaves both held" {
  var tower = tower_with(back_to_back_text, [named("S", "T"), named("V", "U")])
  expect detect(edit tower, "+B +C -B +D -C").last() == :fault(:emptied_early("C"))
  expect held_in(tower) == "B C"
}

test "a train runs on into its next route, past a signal that faces the other way" {
  var tower = tower_with(back_to_back_text, [named("S", "T"), named("T", "EastEnd")])
  expect detect(edit tower, "+B +C -B").last() == :released and held_in(tower) == "C D"
}

test "a dropout under the middle of a train that spans two routes leaves both held" {
  var tower = station_with([to_main, leaving])
  _ = detect(edit tower, "+J1 +Main -J1 +J2 +J3")
  expect detect(edit tower, "-J2") == [:fault(:emptied_ahead("J2")), :fault(:emptied_ahead("J2"))]
  expect held_in(tower) == "Main J2 J3 East"
}

test "a dropout under a train that spans two routes doesn't start the delay at the end of a track" {
  plan = stub_text + "\ntrack Z A\nsignal R from Z to A\n"
  var tower = tower_with(plan, [named("R", "S"), named("S", "End")])
  _ = detect(edit tower, "+A +B -B")
  expect tower.wait(1h) == [] and held_in(tower) == "A B"
}

test "an earlier train's flicker that its route has noticed isn't taken for the waiting train" {
  var tower = station_with([leaving])
  _ = detect(edit tower, each("+J2", "+J2 +J3"))
  _ = tower.request(to_main)
  _ = detect(edit tower, "+J1 +Main -J1 -J2")
  expect not detect(edit tower, "+J2").has(:ran_on("J2"))
  expect detect(edit tower, "-Main") == [:fault(:emptied_early("Main"))] and tower.is_held("Main")
}

test "a reset releases a faulty route after the delay, with its signal still at stop" {
  var tower = station_with([to_loop])
  expect tower.reset(to_loop) fails :no_fault
  _ = detect(edit tower, "+J1 -J1")
  expect changes(tower.reset(to_loop)) == [:reset(2m)]
  expect tower.wait(119s) == [] and held_in(tower) == "J1 Loop" and not tower.is_green("Home")
  expect tower.reset(to_loop) fails :already_ending(_)
  expect tower.cancel(to_loop) fails :already_ending(_)
  expect changes(tower.wait(1s)) is [:delay_ended, :freed(_), :freed(_), :released]
  expect tower.reset(to_loop) fails :not_set
}

test "a reset needs every section but the last to be empty" {
  var tower = station_with([to_main])
  _ = detect(edit tower, "+Main +J1")
  expect tower.reset(to_main) fails :occupied("J1")
  _ = detect(edit tower, "-J1")
  _ = tower.reset(to_main)
  _ = tower.wait(2m)
  expect tower.request(to_main) fails :occupied("Main")
}

test "a detection during a reset makes the route faulty again" {
  var tower = station_with([to_main])
  _ = detect(edit tower, "+J1 -J1")
  _ = tower.reset(to_main)
  _ = tower.wait(119s)
  expect detect(edit tower, "+J1 -J1") == [:fault(:unsettled("J1"))]
  expect tower.wait(1h) == []
  _ = tower.reset(to_main)
  expect tower.wait(119s) == [] and held_in(tower) == "J1 Main"
}

test "at the end of a track, the last section is freed once it has stayed empty for the delay" {
  var tower = station_with([to_bay])
  _ = detect(edit tower, "+J2 +J3 -J2 +Bay -J3")
  expect tower.wait(1h) == [] and held_in(tower) == "Bay"
  _ = tower.request(RouteName { entry: "BayWest", exit: "LoopWest" })
  expect detect(edit tower, "+J3 -Bay")
    == [:signal_stop, :entered("J3"), :held_at_track_end("Bay", 2m)]
  expect tower.wait(119s) == []
  expect changes(tower.wait(1s)) == [:delay_ended, :freed(Step { section: "Bay" }), :released]
}

test "a flicker at the end of a track is a fault" {
  var tower = station_with([to_bay])
  expect detect(edit tower, each("+J2 +J3 -J2 +Bay -J3 -Bay +Bay", "+J2 +J3 -J2 +Bay -Bay")).last()
    is some(:fault(_))
  expect tower.wait(1h) == [] and tower.is_held("Bay")
}

test "on a ring, a train runs on into the section that it freed first" {
  var tower = tower_with(ring_text, [named("S", "S")])
  expect detect(edit tower, "+A +B -A +C -B +A").last() == :ran_on("A") and held_in(tower) == "C"
  expect detect(edit tower, "-C").last() == :released
}

test "on a ring, a freed section that comes back before the train could get there is a fault" {
  var tower = tower_with(ring_text, [named("S", "S")])
  expect detect(edit tower, "+A +B -A +A").last() == :fault(:occupied_again("A"))
    and held_in(tower) == "B C"
}

test "a train leaves a reversing loop only once its switch has moved" {
  var tower = tower_with(balloon_text, [named("In", "Turn")])
  _ = detect(edit tower, "+J +A -J +B -A")
  if each(true, false) {
    _ = tower.request(named("Turn", "Out"))
    expect detect(edit tower, "+J -B +W -J").last() == :released and held_in(tower) == ""
  } else {
    expect detect(edit tower, "+J -B") == [:fault(:emptied_early("B"))] and held_in(tower) == "B"
  }
}

test "a flicker of a route's only section, or of the one beyond, leaves it held" {
  var tower = tower_with(back_to_back_text, [named("S", "T")])
  expect detect(edit tower, each("+B -B", "+B +C -C -B")).last() is some(:fault(_))
  expect tower.wait(1h) == [] and held_in(tower) == "B" and not tower.is_green("S")
}

test "if a route's only section ends the track, a blip there holds it for the delay" {
  var tower = tower_with(stub_text, [named("S", "End")])
  expect detect(edit tower, "+B -B") == [:signal_stop, :entered("B"), :held_at_track_end("B", 2m)]
  expect tower.wait(119s) == [] and held_in(tower) == "B"
  expect changes(tower.wait(1s)).last() == :released and not tower.is_green("S")
}

test "a section that flickers behind a train isn't used again until the route is released" {
  var tower = station_with([to_main])
  _ = detect(edit tower, each("+J1 +Main -J1 +J1 -J1", "+J1 +Main -J1 -Main +J1 -J1"))
  expect tower.request(to_loop) fails :suspect("J1", _)
  _ = tower.reset(to_main)
  _ = tower.wait(119s)
  expect tower.request(to_loop) fails :suspect("J1", _)
  expect tower.position_in("J1") == :normal and not tower.is_green("Home")
  _ = tower.wait(1s)
  _ = tower.request(to_loop)
}

test "a section that drops out under a train that has passed the exit signal is kept out of use" {
  var tower = station_with([to_main])
  _ = detect(edit tower, "+J1 +Main -J1 +J2 -J2")
  expect tower.request(named("LoopEast", "Away")) fails :suspect("J2", _)
  expect tower.position_in("J2") == :normal
}

test "a route isn't reset in front of a train that's back in the section just freed" {
  var tower = station_with([leaving])
  _ = detect(edit tower, "+J2 +J3 -J2 +J2 -J3")
  expect tower.reset(leaving) fails :occupied("J2")
}

test "a section that's still flickering stops the delay of a reset" {
  var tower = station_with([to_main])
  _ = detect(edit tower, "+J1 +Main -J1 +J2 -J2")
  _ = tower.reset(to_main)
  expect detect(edit tower, "+J2") == [:fault(:unsettled("J2"))] and tower.wait(1h) == []
}

test "a freed section that comes back during a delay is a fault" {
  var tower = station_with([to_bay])
  _ = detect(edit tower, "+J2 +J3 -J2 +Bay -J3 -Bay")
  expect detect(edit tower, "+J3") == [:fault(:occupied_again("J3"))] and tower.wait(1h) == []
}
