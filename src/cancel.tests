// Canceling a route, and setting it again.
import ./lessons {
  cancel_away, cancel_main, flicker_behind_train, on_overlaps, on_plan, on_station, request_away,
  request_main, reset_main, vanish_in_bay, with_train_in_main,
}
import ./route { RouteName }
import ./samples { station_text }
import ./towers { changes, detect, held_in, station_with, to_loop, to_main }

test "with no train near, canceling releases the route at once" {
  var tower = station_with([to_loop])
  expect changes(tower.cancel(to_loop)) is [:signal_stop, :freed(_), :freed(_), :released]
  expect held_in(tower) == "" and not tower.is_green("Home")
  expect tower.cancel(to_loop) fails :not_set
  expect tower.cancel(RouteName { entry: "X", exit: "Away" }) fails :unknown_signal("X")
}

test "in front of a train, canceling holds the route for exactly the delay" {
  var tower = station_with([to_loop])
  expect detect(edit tower, "+West") == [:approach_locked("West")]
  expect changes(tower.cancel(to_loop)) == [:signal_stop, :held_for_approach("West", 2m)]
  expect not tower.is_green("Home")
  expect tower.wait(1m) == [] and tower.wait(1m - 1us) == []
  expect tower.request(to_main) fails :held("J1", _)
  expect tower.cancel(to_loop) fails :already_ending(left) and left == 1us
  expect changes(tower.wait(1us)) is [:delay_ended, :freed(_), :freed(_), :released]
  _ = tower.request(to_main)
}

test "a train that was there before the request counts as approaching" {
  var tower = station_with([])
  _ = detect(edit tower, "+West")
  expect changes(tower.request(to_main)).last() == :approach_locked("West")
  _ = tower.cancel(to_main)
  expect held_in(tower) == "J1 Main"
}

test "a flicker of the approach doesn't skip or shorten the delay" {
  var tower = station_with([to_main])
  _ = detect(edit tower, "+West -West")
  _ = tower.cancel(to_main)
  expect detect(edit tower, "+West -West") == []
    and tower.wait(119s) == []
    and held_in(tower) == "J1 Main"
}

test "a train that overruns a canceled route keeps it past the delay" {
  var tower = station_with([to_main])
  _ = detect(edit tower, "+West")
  _ = tower.cancel(to_main)
  expect detect(edit tower, "+J1") == [:entered("J1")]
  expect tower.wait(1h) == [] and held_in(tower) == "J1 Main"
  _ = detect(edit tower, "-West +Main -J1")
  expect held_in(tower) == "Main"
}

test "a glitch during a cancel's delay keeps the route past it" {
  var tower = station_with([to_main])
  _ = detect(edit tower, "+West")
  _ = tower.cancel(to_main)
  expect detect(edit tower, "+Main -Main") == [:fault(:occupied_early("Main"))]
  expect tower.wait(1h) == [] and held_in(tower) == "J1 Main"
}

test "a route can't be canceled under a train or after a fault" {
  var tower = station_with([to_main])
  _ = detect(edit tower, "+J1")
  expect tower.cancel(to_main) fails :train_in_route
  _ = detect(edit tower, "-J1")
  expect tower.cancel(to_main) fails :faulty
}

test "however much time has passed, a delay still runs in full" {
  var tower = station_with([to_main])
  for _ in 0..3 { _ = tower.wait(Duration.from_seconds(Int.max_value())) }
  _ = detect(edit tower, "+West")
  _ = tower.cancel(to_main)
  expect tower.wait(119s) == [] and held_in(tower) == "J1 Main"
}

// The approach is in doubt.

fn held_for_doubt(route: Str, signal: Str, approach: Str) -> Text {
  "{route}: signal {signal} is at stop\n"
    + "{route}: held for 2m0s, since a train may be in {approach}, whose detector isn't trusted"
}

const held_for_main = held_for_doubt("MainEast-Away", "MainEast", "Main")

test "a cancel in front of a lost train takes the whole delay" {
  canceled = "clear Main; {request_away}; {cancel_away}"
  expect with_train_in_main("clear Main; {request_away}") == on_station(request_away)
  expect with_train_in_main(canceled) == """
    MainEast-Away: signal MainEast is at stop
    MainEast-Away: held for 2m0s, since a train may be in Main, whose detector isn't trusted
    """
  expect with_train_in_main("{canceled}; request LoopEast Away")
    == "refused: J2 is held by route MainEast-Away"
  expect with_train_in_main("{canceled}; wait 119s") == "MainEast-Away: still held, 1s to go"
  expect with_train_in_main("{canceled}; wait 119s; wait 1s").ends_with("MainEast-Away: released")
}

test "the approach is in doubt until the route behind is released" {
  reset = "clear Main; {request_away}; {reset_main}"
  expect with_train_in_main("{reset}; wait 60s; {cancel_away}") == held_for_main
  expect with_train_in_main("{reset}; wait 60s; {cancel_away}; wait 60s").lines().last_items(2)
    == ["Home-MainEast: released", "MainEast-Away: still held, 1m0s to go"]
  expect with_train_in_main("{reset}; wait 60s; {cancel_away}; wait 60s; wait 60s")
    .ends_with("MainEast-Away: released")
  expect with_train_in_main("{reset}; wait 2m; {cancel_away}").ends_with("MainEast-Away: released")
}

test "an approach is in doubt if it's a suspect, or has just emptied at the end of a track" {
  short_route = "{station_text}signal Mid from J1 to Loop"
  expect on_plan(short_route, "{flicker_behind_train}; request Mid LoopEast; cancel Mid LoopEast")
    == held_for_doubt("Mid-LoopEast", "Mid", "J1")
  expect on_station("{vanish_in_bay}; request BayWest LoopWest; cancel BayWest LoopWest")
    == held_for_doubt("BayWest-LoopWest", "BayWest", "Bay")
}

test "a cancel gives a train that approached as its reason, even if the approach is in doubt" {
  expect with_train_in_main("{request_away}; clear Main; {cancel_away}")
    .ends_with("held for 2m0s, since the train seen in Main may not be able to stop")
}

test "a route that's held for a doubt is set again or taken like any canceled one" {
  canceled = "clear Main; {request_away}; {cancel_away}"
  expect with_train_in_main("{canceled}; {request_away}")
    == with_train_in_main("{request_away}; {cancel_away}; {request_away}")
  expect with_train_in_main(
    "{canceled}; {request_away}; {reset_main}; wait 2m; {cancel_away}; wait 119s"
  ) == "MainEast-Away: still held, 1s to go"
  expect with_train_in_main("{canceled}; occupy J2") == "MainEast-Away: the train entered J2"
}

// A request undoes a cancel.

const still_held = "refused: J1 is held by route Home-MainEast"

const set_again = """
  Home-MainEast: set again
  Home-MainEast: signal Home is green
  Home-MainEast: a train is approaching in West, so canceling would take the delay
  """

// Plays the commands on the station, 90s after Home-MainEast was canceled in front of a train.
fn after_cancel(commands: Str) -> Text {
  on_station("occupy West; {request_main}; {cancel_main}; wait 90s; {commands}")
}

test "a request undoes a cancel, with an event that says so" {
  var tower = station_with([to_loop])
  _ = detect(edit tower, "+West")
  before = tower
  _ = tower.cancel(to_loop)
  expect changes(tower.request(to_loop)) == [:set_again, :signal_green, :approach_locked("West")]
  expect tower == before
}

test "a request stops a canceled route's countdown, and turns its signal green" {
  expect after_cancel(request_main) == set_again
  expect after_cancel("{request_main}; wait 5m") == "no delay is running"
  expect after_cancel("{request_main}; wait 5m; show") == """
    Home-MainEast: holds J1, Main; a train has approached
    occupied: West
    switches: P1 normal (locked), P2 normal, P3 normal
    green signals: Home
    """
  expect after_cancel("{request_main}; wait 5m; {request_main}") == still_held
}

test "a train can take a route that was set again" {
  expect after_cancel("{request_main}; occupy J1")
    == "Home-MainEast: signal Home is at stop\nHome-MainEast: the train entered J1"
  expect after_cancel("{request_main}; occupy J1; clear West; occupy Main; clear J1")
    == "Home-MainEast: freed J1, and unlocked switch P1"
}

test "a second cancel takes the whole delay, and can be undone too" {
  expect after_cancel("{request_main}; {cancel_main}; wait 119s")
    == "Home-MainEast: still held, 1s to go"
  expect after_cancel("{request_main}; {cancel_main}; wait 119s; {request_main}") == set_again
}

test "a dropout in the approach doesn't let a second cancel skip the delay" {
  expect after_cancel("clear West; {request_main}") == set_again
  expect after_cancel("clear West; {request_main}; {cancel_main}; wait 119s")
    == "Home-MainEast: still held, 1s to go"
}

test "another route from a canceled route's signal has to wait, and a released one is set afresh" {
  expect after_cancel("request Home LoopEast") == still_held
  expect after_cancel("request Home LoopEast; wait 30s").ends_with("Home-MainEast: released")
  expect after_cancel("request Home LoopEast; wait 30s; {request_main}")
    == on_station("occupy West; {request_main}")
  expect after_cancel("wait 30s; {request_main}").starts_with("Home-MainEast: reserved J1, Main\n")
}

test "a route isn't set again once it has had a fault, or a train has entered it" {
  expect after_cancel("occupy Main").starts_with("Home-MainEast: FAULT: ")
  since = each("occupy Main; clear Main", "occupy Main; clear Main; {reset_main}", "occupy J1")
  expect after_cancel("{since}; {request_main}") == still_held
}

test "a route that's counting down at the end of a track isn't set again" {
  expect on_station("{vanish_in_bay}; request MainEast Buffer")
    == "refused: Bay is held by route MainEast-Buffer"
}

test "a route that's set again keeps its overlap and its place, though its onward route is faulty" {
  start = "occupy West; {request_main}; {request_away}; {cancel_main}; occupy East"
  expect on_overlaps(start).contains("MainEast-Away: FAULT: ")
  expect on_overlaps("{start}; {request_main}") == set_again
  expect on_overlaps("{start}; {request_main}; show") == """
    Home-MainEast: holds J1, Main; overlap J2, J3; a train has approached
    MainEast-Away: holds J2, J3, East; FAULT, needs a reset
    occupied: West, East
    switches: P1 normal (locked), P2 normal (locked), P3 normal (locked)
    green signals: Home
    """
}

test "a fault in a canceled route's overlap keeps it from being set again" {
  expect on_overlaps(
    "occupy West; {request_main}; {cancel_main}; occupy J3; clear J3; {request_main}"
  ) == still_held
}

test "a canceled onward route can be set again" {
  start = "{request_main}; {request_away}; occupy J1; occupy Main; {cancel_away}"
  expect on_overlaps("{start}; {request_away}").starts_with("MainEast-Away: set again\n")
}
