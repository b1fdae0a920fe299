// Plays scripts in which a request undoes a cancel.
import ./overlap { answer }
import ./samples { overlaps_text, station_text }

const set = "request Home MainEast"
const cancel = "cancel Home MainEast"
const refusal = "refused: J1 is held by route Home-MainEast"

const set_again = """
  Home-MainEast: set again
  Home-MainEast: signal Home is green
  Home-MainEast: a train is approaching in West, so canceling would take the delay
  """

// Plays the commands on the station, 90s after Home-MainEast was canceled in front of a train.
fn after_cancel(commands: Str) -> Text {
  answer("occupy West; {set}; {cancel}; wait 90s; {commands}", station_text)
}

test "a request stops a canceled route's countdown, and turns its signal green" {
  expect after_cancel(set) == set_again
  expect after_cancel("{set}; wait 5m") == "no delay is running"
  expect after_cancel("{set}; wait 5m; show") == """
    Home-MainEast: holds J1, Main; a train has approached
    occupied: West
    switches: P1 normal (locked), P2 normal, P3 normal
    green signals: Home
    """
  expect after_cancel("{set}; wait 5m; {set}") == refusal
}

test "a train can take a route that was set again" {
  expect after_cancel("{set}; occupy J1")
    == "Home-MainEast: signal Home is at stop\nHome-MainEast: the train entered J1"
  expect after_cancel("{set}; occupy J1; clear West; occupy Main; clear J1")
    == "Home-MainEast: freed J1, and unlocked switch P1"
}

test "a second cancel takes the whole delay, and can be undone too" {
  expect after_cancel("{set}; {cancel}; wait 119s") == "Home-MainEast: still held, 1s to go"
  expect after_cancel("{set}; {cancel}; wait 119s; {set}") == set_again
}

test "a dropout in the approach doesn't let a second cancel skip the delay" {
  expect after_cancel("clear West; {set}") == set_again
  expect after_cancel("clear West; {set}; {cancel}; wait 119s")
    == "Home-MainEast: still held, 1s to go"
}

test "another route from the signal has to wait, and a released one is set afresh" {
  expect after_cancel("request Home LoopEast") == refusal
  expect after_cancel("request Home LoopEast; wait 30s").ends_with("Home-MainEast: released")
  expect after_cancel("request Home LoopEast; wait 30s; {set}")
    == answer("occupy West; {set}", station_text)
  expect after_cancel("wait 30s; {set}").starts_with("Home-MainEast: reserved J1, Main\n")
}

test "a route isn't set again once it has had a fault, or a train has entered it" {
  expect after_cancel("occupy Main").starts_with("Home-MainEast: FAULT: ")
  since =
    each("occupy Main; clear Main", "occupy Main; clear Main; reset Home MainEast", "occupy J1")
  expect after_cancel("{since}; {set}") == refusal
}

test "nor is one that's counting down at the end of a track" {
  run = "occupy J2; occupy J3; clear J2; occupy Bay; clear J3; clear Bay"
  expect answer("request MainEast Buffer; {run}; request MainEast Buffer", station_text)
    == "refused: Bay is held by route MainEast-Buffer"
}

test "a route that's set again keeps its overlap and its place, though its onward route is faulty" {
  start = "occupy West; {set}; request MainEast Away; {cancel}; occupy East"
  expect answer(start, overlaps_text).contains("MainEast-Away: FAULT: ")
  expect answer("{start}; {set}", overlaps_text) == set_again
  expect answer("{start}; {set}; show", overlaps_text) == """
    Home-MainEast: holds J1, Main; overlap J2, J3; a train has approached
    MainEast-Away: holds J2, J3, East; FAULT, needs a reset
    occupied: West, East
    switches: P1 normal (locked), P2 normal (locked), P3 normal (locked)
    green signals: Home
    """
}

test "a fault in a canceled route's overlap keeps it from being set again" {
  expect answer("occupy West; {set}; {cancel}; occupy J3; clear J3; {set}", overlaps_text)
    == refusal
}

test "an onward route can be set again too" {
  start = "{set}; request MainEast Away; occupy J1; occupy Main; cancel MainEast Away"
  expect answer("{start}; request MainEast Away", overlaps_text)
    .starts_with("MainEast-Away: set again\n")
}
