// Setting a route.
import ./route { RouteName, Setting }
import ./towers {
  changes, detect, held_in, opposing, opposing_to_loop, station_with, to_loop, to_main,
}

test "a request reserves, then moves and locks, then clears the signal" {
  var tower = station_with([])
  setting = Setting { switch: "P1", position: :reverse }
  expect not tower.is_green("Home")
  expect changes(tower.request(to_loop))
    == [:reserved(["J1", "Loop"]), :switch_moved(setting), :switch_locked(setting), :signal_green]
  expect tower.is_green("Home") and tower.position_in("J1") == :reverse
  expect held_in(tower) == "J1 Loop" and tower.holder("Loop") == to_loop
}

test "a switch that already lies right is locked without moving" {
  var tower = station_with([])
  setting = Setting { switch: "P1", position: :normal }
  expect changes(tower.request(to_main))
    == [:reserved(["J1", "Main"]), :switch_locked(setting), :signal_green]
}

test "routes that share a section exclude each other, and others don't" {
  var tower = station_with([to_main])
  expect tower.request(each(to_main, to_loop)) fails :held("J1", RouteName { exit: "MainEast", .. })
  expect tower.request(opposing) fails :held("Main", _)
  expect held_in(tower) == "J1 Main"
  _ = tower.request(opposing_to_loop)
  expect tower.is_green("Home") and tower.is_green("Back")
}

test "a route isn't set over a train, and none of its switches moves" {
  var tower = station_with([])
  _ = detect(edit tower, "+Loop")
  expect tower.request(to_loop) fails :occupied("Loop")
  expect tower.position_in("J1") == :normal and held_in(tower) == ""
}

test "names that aren't in the plan are refused" {
  var tower = station_with([])
  expect tower.request(RouteName { entry: "Home", exit: "X" }) fails :unknown_signal("X")
  expect tower.request(RouteName { entry: "Home", exit: "Away" }) fails :not_next
  expect tower.detect("X", true) fails :unknown_section("X")
}
