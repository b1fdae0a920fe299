// Recovering from a fault.
import ./lessons { on_station, request_main }
import ./towers { changes, detect, held_in, leaving, station_with, to_loop, to_main }

test "a reset releases a faulty route after the delay, with its signal still at stop" {
  var tower = station_with([to_loop])
  expect tower.reset(to_loop) fails :no_fault
  _ = detect(edit tower, "+J1 -J1")
  expect changes(tower.reset(to_loop)) == [:reset(2m)]
  expect tower.wait(119s) == [] and held_in(tower) == "J1 Loop" and not tower.is_green("Home")
  expect tower.reset(to_loop) fails :already_ending(_)
  expect tower.cancel(to_loop) fails :already_ending(_)
  expect changes(tower.wait(1s)) is [:delay_ended, :freed(_), :freed(_), :released]
  expect tower.reset(to_loop) fails :not_set
}

test "a reset needs every section but the last to be empty" {
  var tower = station_with([to_main])
  _ = detect(edit tower, "+Main +J1")
  expect tower.reset(to_main) fails :occupied("J1")
  _ = detect(edit tower, "-J1")
  _ = tower.reset(to_main)
  _ = tower.wait(2m)
  expect tower.request(to_main) fails :occupied("Main")
}

test "a route isn't reset in front of a train that's back in the section just freed" {
  var tower = station_with([leaving])
  _ = detect(edit tower, "+J2 +J3 -J2 +J2 -J3")
  expect tower.reset(leaving) fails :occupied("J2")
}

test "a detection during a reset makes the route faulty again" {
  var tower = station_with([to_main])
  _ = detect(edit tower, "+J1 -J1")
  _ = tower.reset(to_main)
  _ = tower.wait(119s)
  expect detect(edit tower, "+J1 -J1") == [:fault(:unsettled("J1"))]
  expect tower.wait(1h) == []
  _ = tower.reset(to_main)
  expect tower.wait(119s) == [] and held_in(tower) == "J1 Main"
}

test "a section that's still flickering stops the delay of a reset" {
  var tower = station_with([to_main])
  _ = detect(edit tower, "+J1 +Main -J1 +J2 -J2")
  _ = tower.reset(to_main)
  expect detect(edit tower, "+J2") == [:fault(:unsettled("J2"))] and tower.wait(1h) == []
}

test "a detector that sticks at occupied holds its route for as long as it sticks" {
  stuck = "request Back MainWest; occupy J3"
  expect on_station("{stuck}; cancel Back MainWest")
    == "refused: a train has entered that route, and will free it as it goes"
  expect on_station("{stuck}; reset Back MainWest") == "refused: that route has no fault"
  expect on_station("{stuck}; wait 1h; {request_main}")
    == "refused: Main is held by route Back-MainWest"
}
