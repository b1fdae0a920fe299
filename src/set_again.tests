// Plays scripts in which a request undoes a cancel.
import ./lessons {
  cancel_away, cancel_main, on_overlaps, on_station, request_away, request_main, reset_main,
  vanish_in_bay,
}

const still_held = "refused: J1 is held by route Home-MainEast"

const set_again = """
  Home-MainEast: set again
  Home-MainEast: signal Home is green
  Home-MainEast: a train is approaching in West, so canceling would take the delay
  """

// Plays the commands on the station, 90s after Home-MainEast was canceled in front of a train.
fn after_cancel(commands: Str) -> Text {
  on_station("occupy West; {request_main}; {cancel_main}; wait 90s; {commands}")
}

test "a request stops a canceled route's countdown, and turns its signal green" {
  expect after_cancel(request_main) == set_again
  expect after_cancel("{request_main}; wait 5m") == "no delay is running"
  expect after_cancel("{request_main}; wait 5m; show") == """
    Home-MainEast: holds J1, Main; a train has approached
    occupied: West
    switches: P1 normal (locked), P2 normal, P3 normal
    green signals: Home
    """
  expect after_cancel("{request_main}; wait 5m; {request_main}") == still_held
}

test "a train can take a route that was set again" {
  expect after_cancel("{request_main}; occupy J1")
    == "Home-MainEast: signal Home is at stop\nHome-MainEast: the train entered J1"
  expect after_cancel("{request_main}; occupy J1; clear West; occupy Main; clear J1")
    == "Home-MainEast: freed J1, and unlocked switch P1"
}

test "a second cancel takes the whole delay, and can be undone too" {
  expect after_cancel("{request_main}; {cancel_main}; wait 119s")
    == "Home-MainEast: still held, 1s to go"
  expect after_cancel("{request_main}; {cancel_main}; wait 119s; {request_main}") == set_again
}

test "a dropout in the approach doesn't let a second cancel skip the delay" {
  expect after_cancel("clear West; {request_main}") == set_again
  expect after_cancel("clear West; {request_main}; {cancel_main}; wait 119s")
    == "Home-MainEast: still held, 1s to go"
}

test "another route from a canceled route's signal has to wait, and a released one is set afresh" {
  expect after_cancel("request Home LoopEast") == still_held
  expect after_cancel("request Home LoopEast; wait 30s").ends_with("Home-MainEast: released")
  expect after_cancel("request Home LoopEast; wait 30s; {request_main}")
    == on_station("occupy West; {request_main}")
  expect after_cancel("wait 30s; {request_main}").starts_with("Home-MainEast: reserved J1, Main\n")
}

test "a route isn't set again once it has had a fault, or a train has entered it" {
  expect after_cancel("occupy Main").starts_with("Home-MainEast: FAULT: ")
  since = each("occupy Main; clear Main", "occupy Main; clear Main; {reset_main}", "occupy J1")
  expect after_cancel("{since}; {request_main}") == still_held
}

test "a route that's counting down at the end of a track isn't set again" {
  expect on_station("{vanish_in_bay}; request MainEast Buffer")
    == "refused: Bay is held by route MainEast-Buffer"
}

test "a route that's set again keeps its overlap and its place, though its onward route is faulty" {
  start = "occupy West; {request_main}; {request_away}; {cancel_main}; occupy East"
  expect on_overlaps(start).contains("MainEast-Away: FAULT: ")
  expect on_overlaps("{start}; {request_main}") == set_again
  expect on_overlaps("{start}; {request_main}; show") == """
    Home-MainEast: holds J1, Main; overlap J2, J3; a train has approached
    MainEast-Away: holds J2, J3, East; FAULT, needs a reset
    occupied: West, East
    switches: P1 normal (locked), P2 normal (locked), P3 normal (locked)
    green signals: Home
    """
}

test "a fault in a canceled route's overlap keeps it from being set again" {
  expect on_overlaps(
    "occupy West; {request_main}; {cancel_main}; occupy J3; clear J3; {request_main}"
  ) == still_held
}

test "a canceled onward route can be set again" {
  start = "{request_main}; {request_away}; occupy J1; occupy Main; {cancel_away}"
  expect on_overlaps("{start}; {request_away}").starts_with("MainEast-Away: set again\n")
}
