// Freeing a route behind a train that runs along it properly.
import ./route { RouteName, Step }
import ./samples { back_to_back_text, balloon_text, ring_text, stub_text }
import ./towers {
  changes, detect, held_in, leaving, named, station_with, to_bay, to_loop, to_main, tower_with,
}

test "sections are freed one by one behind a train" {
  var tower = station_with([leaving])
  expect detect(edit tower, "+J2") == [:signal_stop, :entered("J2")]
  expect detect(edit tower, "+J3") == [:entered("J3")] and held_in(tower) == "J2 J3 East"
  expect detect(edit tower, "-J2") is [:freed(Step { section: "J2", .. })]
    and held_in(tower) == "J3 East"
  _ = detect(edit tower, "+East -J3")
  expect detect(edit tower, "+Beyond") == [:ran_on("Beyond")] and held_in(tower) == "East"
  expect detect(edit tower, "-East") == [:freed(Step { section: "East" }), :released]
  expect tower.locks.is_empty() and not tower.is_green("MainEast")
}

test "a train may be longer than its route" {
  var tower = station_with([leaving])
  _ = detect(edit tower, "+J2 +J3 +East +Beyond -J2 -J3 -East")
  expect tower.locks.is_empty()
}

test "a freed switch can be used while the first train is still on its route" {
  var tower = station_with([to_main])
  _ = detect(edit tower, "+J1 +Main -J1")
  _ = tower.request(to_loop)
  expect tower.is_green("Home") and tower.holder("Main") == to_main
  expect detect(edit tower, "+J1") == [:signal_stop, :entered("J1")]
}

test "a repeated report changes nothing" {
  var tower = station_with([leaving])
  expect detect(edit tower, "-J2 -J3") == [] and tower.is_green("MainEast")
  expect detect(edit tower, "+J2 +J2") == [:signal_stop, :entered("J2")]
}

test "an earlier train may leave the section beyond while this one waits" {
  var tower = station_with([to_main])
  _ = detect(edit tower, "+J2 +J1 +Main -J1 -J2 +J2 -Main")
  expect tower.locks.is_empty()
}

test "a train runs on into its next route, past a signal that faces the other way" {
  var tower = tower_with(back_to_back_text, [named("S", "T"), named("T", "EastEnd")])
  expect detect(edit tower, "+B +C -B").last() == :released and held_in(tower) == "C D"
}

test "at the end of a track, the last section is freed once it has stayed empty for the delay" {
  var tower = station_with([to_bay])
  _ = detect(edit tower, "+J2 +J3 -J2 +Bay -J3")
  expect tower.wait(1h) == [] and held_in(tower) == "Bay"
  _ = tower.request(RouteName { entry: "BayWest", exit: "LoopWest" })
  expect detect(edit tower, "+J3 -Bay")
    == [:signal_stop, :entered("J3"), :held_at_track_end("Bay", 2m)]
  expect tower.wait(119s) == []
  expect changes(tower.wait(1s)) == [:delay_ended, :freed(Step { section: "Bay" }), :released]
}

test "if a route's only section ends the track, a blip there holds it for the delay" {
  var tower = tower_with(stub_text, [named("S", "End")])
  expect detect(edit tower, "+B -B") == [:signal_stop, :entered("B"), :held_at_track_end("B", 2m)]
  expect tower.wait(119s) == [] and held_in(tower) == "B"
  expect changes(tower.wait(1s)).last() == :released and not tower.is_green("S")
}

test "on a ring, a train runs on into the section that it freed first" {
  var tower = tower_with(ring_text, [named("S", "S")])
  expect detect(edit tower, "+A +B -A +C -B +A").last() == :ran_on("A") and held_in(tower) == "C"
  expect detect(edit tower, "-C").last() == :released
}

test "a train leaves a reversing loop only once its switch has moved" {
  var tower = tower_with(balloon_text, [named("In", "Turn")])
  _ = detect(edit tower, "+J +A -J +B -A")
  if each(true, false) {
    _ = tower.request(named("Turn", "Out"))
    expect detect(edit tower, "+J -B +W -J").last() == :released and held_in(tower) == ""
  } else {
    expect detect(edit tower, "+J -B") == [:fault(:emptied_early("B"))] and held_in(tower) == "B"
  }
}
