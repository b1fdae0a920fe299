// Plays scripts in which a route's approach is in doubt.
import ./overlap { answer }
import ./samples { station_text }

const leave = "request MainEast Away"
const cancel = "cancel MainEast Away"

// Plays the commands on the station, once a train has run into Main on Home-MainEast.
fn in_main(commands: Str) -> Text {
  answer("request Home MainEast; occupy J1; occupy Main; clear J1; {commands}", station_text)
}

fn held_for_doubt(route: Str, signal: Str, approach: Str) -> Text {
  "{route}: signal {signal} is at stop\n"
    + "{route}: held for 2m0s, since a train may be in {approach}, whose detector isn't trusted"
}

const held = held_for_doubt("MainEast-Away", "MainEast", "Main")

test "a cancel in front of a lost train takes the whole delay" {
  canceled = "clear Main; {leave}; {cancel}"
  expect in_main("clear Main; {leave}") == answer(leave, station_text)
  expect in_main(canceled) == """
    MainEast-Away: signal MainEast is at stop
    MainEast-Away: held for 2m0s, since a train may be in Main, whose detector isn't trusted
    """
  expect in_main("{canceled}; request LoopEast Away")
    == "refused: J2 is held by route MainEast-Away"
  expect in_main("{canceled}; wait 119s") == "MainEast-Away: still held, 1s to go"
  expect in_main("{canceled}; wait 119s; wait 1s").ends_with("MainEast-Away: released")
}

test "the approach is in doubt until the route behind is released" {
  reset = "clear Main; {leave}; reset Home MainEast"
  expect in_main("{reset}; wait 60s; {cancel}") == held
  expect in_main("{reset}; wait 60s; {cancel}; wait 60s").lines().last_items(2)
    == ["Home-MainEast: released", "MainEast-Away: still held, 1m0s to go"]
  expect in_main("{reset}; wait 60s; {cancel}; wait 60s; wait 60s")
    .ends_with("MainEast-Away: released")
  expect in_main("{reset}; wait 2m; {cancel}").ends_with("MainEast-Away: released")
}

test "so is one that's a suspect, or that has just emptied at the end of a track" {
  short_route = "{station_text}signal Mid from J1 to Loop"
  flicker = "request Home MainEast; occupy J1; occupy Main; clear J1; occupy J1; clear J1"
  expect answer("{flicker}; request Mid LoopEast; cancel Mid LoopEast", short_route)
    == held_for_doubt("Mid-LoopEast", "Mid", "J1")
  run = "request MainEast Buffer; occupy J2; occupy J3; clear J2; occupy Bay; clear J3; clear Bay"
  expect answer("{run}; request BayWest LoopWest; cancel BayWest LoopWest", station_text)
    == held_for_doubt("BayWest-LoopWest", "BayWest", "Bay")
}

test "a train that counted as approaching is still the reason given" {
  expect in_main("{leave}; clear Main; {cancel}")
    .ends_with("held for 2m0s, since the train seen in Main may not be able to stop")
}

test "a route that's held for a doubt is set again or taken like any canceled one" {
  canceled = "clear Main; {leave}; {cancel}"
  expect in_main("{canceled}; {leave}") == in_main("{leave}; {cancel}; {leave}")
  expect in_main("{canceled}; {leave}; reset Home MainEast; wait 2m; {cancel}; wait 119s")
    == "MainEast-Away: still held, 1s to go"
  expect in_main("{canceled}; occupy J2") == "MainEast-Away: the train entered J2"
}

const dropout_under_train = "MainEast-Away: FAULT: J2 emptied while the train was still behind it; "
  + "the locks stay on until the route is reset"

const frees_first = "MainEast-Away: freed J2, and unlocked switch P2"

test "a train that enters during a known dropout of the approach still has a tail" {
  run = "{leave}; clear Main; occupy J2; occupy Main; occupy J3; clear J2"
  expect in_main(run) == dropout_under_train
  expect in_main("{run}; show") == """
    Home-MainEast: holds Main; FAULT, needs a reset
    MainEast-Away: holds J2, J3, East; FAULT, needs a reset
    occupied: Main, J3
    switches: P1 normal, P2 normal (locked), P3 normal (locked)
    green signals: none
    """
}

test "that's so if its route was canceled, or the one behind is being reset" {
  start = "clear Main; {leave}; {each("", cancel)}; {each("", "reset Home MainEast")}"
  expect in_main("{start}; occupy J2; occupy Main; occupy J3; clear J2") == dropout_under_train
}

test "that tail counts as gone while the approach is empty" {
  flicker = each("", "occupy Main; clear Main")
  expect in_main("{leave}; clear Main; occupy J2; {flicker}; occupy J3; clear J2") == frees_first
}

test "only a doubt at the moment that the train enters gives it a tail" {
  recover = "reset Home MainEast; wait 2m"
  rest = "occupy Main; occupy J3; clear J2"
  expect in_main("{leave}; clear Main; {recover}; occupy J2; {rest}") == frees_first
  expect in_main("{leave}; clear Main; occupy J2; {recover}; {rest}") == dropout_under_train
  expect answer("{leave}; request Home MainEast; occupy J2; {rest}", station_text) == frees_first
}

test "a tail that shows again doesn't stop the delay at the end of a track" {
  plan = "delay 2m\ntrack Z A B\nsignal R from Z to A\nsignal S from A to B\nsignal End ends B"
  run = "request R S; occupy A; request S End; clear A; occupy B; clear B; occupy A"
  expect answer(run, plan) == "A is occupied, and stays held, since route R-S has a fault"
  expect answer("{run}; wait 2m", plan)
    == "S-End: the delay is over\nS-End: freed B\nS-End: released"
  expect answer("{run}; wait 2m; show", plan).lines()[..2]
    == ["R-S: holds A; FAULT, needs a reset", "occupied: A"]
}
