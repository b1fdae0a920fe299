// Plays scripts in which a route's approach is in doubt.
import ./lessons {
  cancel_away, fault, flicker_behind_train, on_plan, on_station, request_away, request_main,
  reset_main, vanish_in_bay, with_train_in_main,
}
import ./samples { station_text }

fn held_for_doubt(route: Str, signal: Str, approach: Str) -> Text {
  "{route}: signal {signal} is at stop\n"
    + "{route}: held for 2m0s, since a train may be in {approach}, whose detector isn't trusted"
}

const held = held_for_doubt("MainEast-Away", "MainEast", "Main")

test "a cancel in front of a lost train takes the whole delay" {
  canceled = "clear Main; {request_away}; {cancel_away}"
  expect with_train_in_main("clear Main; {request_away}") == on_station(request_away)
  expect with_train_in_main(canceled) == """
    MainEast-Away: signal MainEast is at stop
    MainEast-Away: held for 2m0s, since a train may be in Main, whose detector isn't trusted
    """
  expect with_train_in_main("{canceled}; request LoopEast Away")
    == "refused: J2 is held by route MainEast-Away"
  expect with_train_in_main("{canceled}; wait 119s") == "MainEast-Away: still held, 1s to go"
  expect with_train_in_main("{canceled}; wait 119s; wait 1s").ends_with("MainEast-Away: released")
}

test "the approach is in doubt until the route behind is released" {
  reset = "clear Main; {request_away}; {reset_main}"
  expect with_train_in_main("{reset}; wait 60s; {cancel_away}") == held
  expect with_train_in_main("{reset}; wait 60s; {cancel_away}; wait 60s").lines().last_items(2)
    == ["Home-MainEast: released", "MainEast-Away: still held, 1m0s to go"]
  expect with_train_in_main("{reset}; wait 60s; {cancel_away}; wait 60s; wait 60s")
    .ends_with("MainEast-Away: released")
  expect with_train_in_main("{reset}; wait 2m; {cancel_away}").ends_with("MainEast-Away: released")
}

test "an approach is in doubt if it's a suspect, or has just emptied at the end of a track" {
  short_route = "{station_text}signal Mid from J1 to Loop"
  expect on_plan(short_route, "{flicker_behind_train}; request Mid LoopEast; cancel Mid LoopEast")
    == held_for_doubt("Mid-LoopEast", "Mid", "J1")
  expect on_station("{vanish_in_bay}; request BayWest LoopWest; cancel BayWest LoopWest")
    == held_for_doubt("BayWest-LoopWest", "BayWest", "Bay")
}

test "a cancel gives a train that approached as its reason, even if the approach is in doubt" {
  expect with_train_in_main("{request_away}; clear Main; {cancel_away}")
    .ends_with("held for 2m0s, since the train seen in Main may not be able to stop")
}

test "a route that's held for a doubt is set again or taken like any canceled one" {
  canceled = "clear Main; {request_away}; {cancel_away}"
  expect with_train_in_main("{canceled}; {request_away}")
    == with_train_in_main("{request_away}; {cancel_away}; {request_away}")
  expect with_train_in_main(
    "{canceled}; {request_away}; {reset_main}; wait 2m; {cancel_away}; wait 119s"
  ) == "MainEast-Away: still held, 1s to go"
  expect with_train_in_main("{canceled}; occupy J2") == "MainEast-Away: the train entered J2"
}

const dropout_under_train = fault("MainEast-Away", "J2 emptied while the train was still behind it")

const frees_first = "MainEast-Away: freed J2, and unlocked switch P2"

test "a train that enters during a known dropout of the approach still has a tail" {
  run = "{request_away}; clear Main; occupy J2; occupy Main; occupy J3; clear J2"
  expect with_train_in_main(run) == dropout_under_train
  expect with_train_in_main("{run}; show") == """
    Home-MainEast: holds Main; FAULT, needs a reset
    MainEast-Away: holds J2, J3, East; FAULT, needs a reset
    occupied: Main, J3
    switches: P1 normal, P2 normal (locked), P3 normal (locked)
    green signals: none
    """
}

test "a doubt gives a tail even on a canceled route, or while the one behind is being reset" {
  start = "clear Main; {request_away}; {each("", cancel_away)}; {each("", reset_main)}"
  expect with_train_in_main("{start}; occupy J2; occupy Main; occupy J3; clear J2")
    == dropout_under_train
}

test "a tail that came from a doubt counts as gone while the approach is empty" {
  flicker = each("", "occupy Main; clear Main")
  expect with_train_in_main("{request_away}; clear Main; occupy J2; {flicker}; occupy J3; clear J2")
    == frees_first
}

test "only a doubt at the moment that the train enters gives it a tail" {
  recover = "{reset_main}; wait 2m"
  rest = "occupy Main; occupy J3; clear J2"
  expect with_train_in_main("{request_away}; clear Main; {recover}; occupy J2; {rest}")
    == frees_first
  expect with_train_in_main("{request_away}; clear Main; occupy J2; {recover}; {rest}")
    == dropout_under_train
  expect on_station("{request_away}; {request_main}; occupy J2; {rest}") == frees_first
}

test "a tail that shows again doesn't stop the delay at the end of a track" {
  plan = "delay 2m\ntrack Z A B\nsignal R from Z to A\nsignal S from A to B\nsignal End ends B"
  run = "request R S; occupy A; request S End; clear A; occupy B; clear B; occupy A"
  expect on_plan(plan, run) == "A is occupied, and stays held, since route R-S has a fault"
  expect on_plan(plan, "{run}; wait 2m")
    == "S-End: the delay is over\nS-End: freed B\nS-End: released"
  expect on_plan(plan, "{run}; wait 2m; show").lines()[..2]
    == ["R-S: holds A; FAULT, needs a reset", "occupied: A"]
}
