// Overlaps. The first tests are on reserving one.
import ./lessons {
  cancel_away, cancel_main, fault, on_overlaps, on_plan, out_of_use, play, request_away,
  request_main, reset_away, reset_main, run_into_main, tower_on,
}
import ./samples { overlaps_text, ring_text, station_text }

test "a request reserves the overlap, and only an onward route gets any of it" {
  var tower = tower_on(overlaps_text)
  expect play(edit tower, "request Home LoopEast") == """
    Home-LoopEast: reserved J1, Loop
    Home-LoopEast: switch P1 moved to reverse
    Home-LoopEast: switch P1 locked reverse
    Home-LoopEast: reserved the overlap J2, J3, East
    Home-LoopEast: switch P2 moved to reverse
    Home-LoopEast: switch P2 locked reverse
    Home-LoopEast: switch P3 locked normal
    Home-LoopEast: signal Home is green
    """
  shown = """
    Home-LoopEast: holds J1, Loop; overlap J2, J3, East; waiting for a train
    occupied: none
    switches: P1 reverse (locked), P2 reverse (locked), P3 normal (locked)
    green signals: Home
    """
  expect play(edit tower, "show") == shown
  expect play(edit tower, "request Back MainWest")
    == "refused: J3 is in the overlap of route Home-LoopEast"
  expect play(edit tower, "request LoopEast Buffer")
    == "refused: J2 is in the overlap of route Home-LoopEast"
  expect play(edit tower, "request LoopEast Away").ends_with("signal LoopEast is green")
  expect play(edit tower, "cancel LoopEast Away") == """
    LoopEast-Away: signal LoopEast is at stop
    LoopEast-Away: freed J2
    LoopEast-Away: freed J3
    LoopEast-Away: freed East
    LoopEast-Away: released
    """
  expect play(edit tower, "show") == shown
  expect play(edit tower, "cancel Home LoopEast").lines().last_items(2) == [
    "Home-LoopEast: freed the overlap J2, J3, East, and unlocked switch P2 and switch P3",
    "Home-LoopEast: released",
  ]
}

test "an overlap has to be free, apart from a green onward route" {
  var tower = tower_on(overlaps_text)
  expect play(edit tower, "request Back LoopWest; {request_main}")
    == "refused: J1 is in the overlap of route Back-LoopWest"
  expect play(edit tower, "cancel Back LoopWest; occupy J3; {request_main}")
    == "refused: its overlap isn't free: J3 is occupied"
  expect play(edit tower, "show").lines()[1] == "switches: P1 reverse, P2 reverse, P3 normal"
  expect play(edit tower, "clear J3; request MainEast Buffer; {request_main}; show").lines()[3..]
    == [
      "switches: P1 normal (locked), P2 normal (locked), P3 reverse (locked)",
      "green signals: Home, MainEast",
    ]
  expect play(edit tower, cancel_main).lines().has("Home-MainEast: freed the overlap J2, J3")
}

test "a route from the exit signal is in the way if it's no longer green, or leaves the overlap" {
  stop = each("occupy East", "occupy J2", "occupy Main; {cancel_away}; clear Main")
  expect on_overlaps("{request_away}; {stop}; {request_main}")
    == "refused: its overlap isn't free: J2 is held by route MainEast-Away"
  expect on_overlaps("request LoopEast Buffer; request Home LoopEast")
    == "refused: its overlap isn't free: J2 is held by route LoopEast-Buffer"
}

test "a refusal names the first section in the way, and an overlap only as its last reason" {
  expect on_overlaps("occupy J2; occupy Main; {request_main}") == "refused: Main is occupied"
  expect on_overlaps("{request_main}; occupy East; request LoopEast Away")
    == "refused: J2 is in the overlap of route Home-MainEast"
  expect on_overlaps("{request_main}; {request_away}; request LoopEast Away")
    == "refused: J2 is held by route MainEast-Away"
  flicker = "{request_away}; occupy J2; occupy J3; clear J2; occupy J2; clear J2"
  expect on_overlaps("{flicker}; {request_main}")
    == "refused: its overlap isn't free: {out_of_use("J2", "MainEast-Away")}"
}

test "two overlaps never share a section" {
  head_on = """
    delay 2m
    track A B C D E
    signal S from A to B
    signal T from B to C
    signal V from E to D
    signal U from D to C
    overlap T C
    overlap U C
    """
  expect on_plan(head_on, "request S T; request V U")
    == "refused: its overlap isn't free: C is in the overlap of route S-T"
}

test "a route whose overlap runs into it uses a section twice" {
  expect on_plan("{ring_text}\noverlap S A", "{each("", "occupy B")}; request S S")
    == "refused: the path would run through one section twice"
}

// Freeing an overlap, and unlocking its switches.

test "a route that's canceled in front of a train keeps its overlap for the delay" {
  var tower = tower_on(overlaps_text)
  _ = play(edit tower, "occupy West; {request_main}; {cancel_main}; wait 119s")
  expect play(edit tower, "request LoopEast Away")
    == "refused: J2 is in the overlap of route Home-MainEast"
  expect play(edit tower, "wait 1s; request LoopEast Away").ends_with("signal LoopEast is green")
}

test "a train that goes on into a green or canceled onward route frees the overlap" {
  var tower = tower_on(overlaps_text)
  _ = play(edit tower, "{request_main}; request MainEast Buffer; {run_into_main}")
  expect play(edit tower, "{each("", "cancel MainEast Buffer")}; occupy J2").lines()[..2] == [
    "Home-MainEast: the train passed signal MainEast into J2",
    "Home-MainEast: freed the overlap J2, J3",
  ]
  expect play(edit tower, "show") == """
    Home-MainEast: holds Main; a train has entered
    MainEast-Buffer: holds J2, J3, Bay; a train has entered
    occupied: Main, J2
    switches: P1 normal, P2 normal (locked), P3 reverse (locked)
    green signals: none
    """
  expect play(edit tower, "clear Main").ends_with("Home-MainEast: released")
  expect play(edit tower, "occupy J3; clear J2")
    == "MainEast-Buffer: freed J2, and unlocked switch P2"
}

test "the overlap is freed once the train has been in the last section for the delay" {
  var tower = tower_on(overlaps_text)
  expect play(edit tower, "{request_main}; {run_into_main}; wait 119s")
    == "Home-MainEast: overlap still reserved, 1s to go"
  expect play(edit tower, "show") == """
    Home-MainEast: holds Main; overlap J2, J3 (1s to go); a train has entered
    occupied: Main
    switches: P1 normal, P2 normal (locked), P3 normal
    green signals: none
    """
  expect play(edit tower, "request Back LoopWest")
    == "refused: J3 is in the overlap of route Home-MainEast"
  expect play(edit tower, "wait 1s")
    == "Home-MainEast: freed the overlap J2, J3, and unlocked switch P2"
  expect play(edit tower, "request Back LoopWest").ends_with("signal Back is green")
  expect play(edit tower, "show").lines()[0] == "Home-MainEast: holds Main; a train has entered"
}

test "an overlap's countdown starts only in the last section, and a fault ends it for good" {
  expect on_overlaps("{request_main}; wait 1h; occupy J1; wait 1h; occupy Main; wait 0s")
    == "Home-MainEast: overlap still reserved, 2m0s to go"
  dropout = "{request_main}; {run_into_main}; wait 119s; clear Main; occupy Main"
  expect on_overlaps("{dropout}; wait 1h") == "no delay is running"
  expect on_overlaps("{dropout}; {reset_main}; wait 119s; show").lines()[0]
    == "Home-MainEast: holds Main; overlap J2, J3; waiting for steady detectors, 1s to go"
}

test "once the overlap is freed, the train runs on as if there had been none" {
  expect on_overlaps("{request_main}; {run_into_main}; wait 2m; occupy J2")
    == "Home-MainEast: the train passed signal MainEast into J2"
}

test "with an overlap at the plan's edge, a train has to wait out the countdown to leave" {
  edge = "{station_text}overlap Away Beyond"
  run = "{request_away}; occupy J2; occupy J3; clear J2; occupy East; clear J3"
  expect on_plan(edge, "{run}; occupy Beyond")
    == fault("MainEast-Away", "the train passed signal Away at stop, into Beyond")
  expect on_plan(edge, "{run}; wait 2m") == "MainEast-Away: freed the overlap Beyond"
  expect on_plan(edge, "{run}; wait 2m; occupy Beyond")
    == "MainEast-Away: the train passed signal Away into Beyond"
}

test "if one wait frees an overlap and its onward route, only the later unlocks their switch" {
  (first, second, unlock) = each(
    ("Home MainEast", "MainEast Away", "MainEast-Away: freed J2"),
    ("MainEast Away", "Home MainEast", "Home-MainEast: freed the overlap J2, J3"),
  )
  faults = "request {first}; request {second}; occupy Main; occupy East"
  lines =
    on_overlaps("{faults}; reset {first}; reset {second}; wait 2m").lines().map(line => Text(line))
  expect lines.filter(line => line.contains("P2")) == ["{unlock}, and unlocked switch P2"]
}

test "a canceled route's overlap leaves a switch for its onward route to unlock" {
  var tower = tower_on(overlaps_text)
  _ = play(edit tower, "occupy West; {request_main}; {request_away}; {cancel_main}; wait 30s")
  expect play(edit tower, "show").lines()[0]
    == "Home-MainEast: holds J1, Main; overlap J2, J3; canceled, 1m30s to go"
  expect play(edit tower, "wait 90s").lines().has("Home-MainEast: freed the overlap J2, J3")
  expect play(edit tower, cancel_away)
    .lines()
    .has("MainEast-Away: freed J2, and unlocked switch P2")
}

// Faults in an overlap.

const overrun = "the train passed signal MainEast at stop, into J2"

fn fouled(section: Str) -> Text {
  "{section} became occupied in the overlap of signal MainEast"
}

test "a train that passes its exit signal at stop keeps the overlap locked until a reset" {
  var tower = tower_on(overlaps_text)
  expect play(edit tower, "{request_main}; {run_into_main}; occupy J2")
    == fault("Home-MainEast", overrun)
  expect play(edit tower, "clear J2; wait 5m; show").lines()[0]
    == "Home-MainEast: holds Main; overlap J2, J3; keeps J2 out of use; FAULT, needs a reset"
  expect play(edit tower, request_away) == "refused: {out_of_use("J2", "Home-MainEast")}"
  expect play(edit tower, "{reset_main}; wait 2m; {request_away}")
    .contains("signal MainEast is green")
}

test "an onward route that's faulty or being reset isn't waiting for the train" {
  start = "{request_main}; {request_away}; {run_into_main}; occupy East"
  expect on_overlaps("{start}; occupy J2") == fault("Home-MainEast", overrun)
  expect on_overlaps("{start}; {reset_away}; occupy J2")
    == fault("Home-MainEast", overrun)
      + "\n"
      + fault("MainEast-Away", "J2 changed during the delay")
}

test "an occupied overlap that no train explains is a fault for the onward route too" {
  var tower = tower_on(overlaps_text)
  expect play(edit tower, "{request_main}; {request_away}; occupy J2") == """
    Home-MainEast: signal Home is at stop
    {fault("Home-MainEast", fouled("J2"))}
    MainEast-Away: signal MainEast is at stop
    {fault("MainEast-Away", fouled("J2"))}
    """
  expect tower.suspected_by("J2")?.exit == "MainEast"
}

test "a fouled overlap is a fault for both routes, whatever the onward route's state" {
  behind = each("occupy West; {cancel_main}", "occupy J1", run_into_main)
  onward = each("", "occupy East", "occupy East; {reset_away}")
  stop = if onward == "" { "MainEast-Away: signal MainEast is at stop\n" } else { "" }
  expect on_overlaps("{request_main}; {request_away}; {behind}; {onward}; occupy J3")
    == fault("Home-MainEast", fouled("J3")) + "\n{stop}" + fault("MainEast-Away", fouled("J3"))
}

test "a faulty route keeps its overlap, and lets an onward route take the train away" {
  var tower = tower_on(overlaps_text)
  _ = play(edit tower, "{request_main}; occupy Main; {each("", reset_main)}; show")
  expect play(edit tower, "{request_away}; occupy J2") == """
    MainEast-Away: signal MainEast is at stop
    MainEast-Away: the train entered J2
    """
  expect play(edit tower, "clear Main; occupy J3; clear J2") == "MainEast-Away: freed J2"
  expect tower.is_locked("J2")
}

test "a flicker in a faulty route's overlap keeps that section out of use" {
  var tower = tower_on(overlaps_text)
  expect play(edit tower, "{request_main}; occupy Main; clear Main; occupy J3")
    == fault("Home-MainEast", fouled("J3"))
  expect play(edit tower, "clear J3")
    == "J3 is empty, and stays out of use, since route Home-MainEast has a fault"
  expect play(edit tower, request_away) == "refused: {out_of_use("J3", "Home-MainEast")}"
  expect play(edit tower, "{reset_main}; wait 2m; {request_away}")
    .ends_with("signal MainEast is green")
}

test "a section of a faulty route's overlap emptying is a fault, once no route holds it" {
  (reset, cause) = each(
    ("", "East emptied in the overlap of signal LoopEast"),
    ("reset Home LoopEast", "East changed during the delay"),
  )
  var tower = tower_on(overlaps_text)
  _ = play(edit tower, "request Home LoopEast; occupy Loop; request LoopEast Away; occupy East")
  _ = play(edit tower, "reset LoopEast Away; wait 2m")
  expect play(edit tower, "{reset}; clear East") == fault("Home-LoopEast", cause)
  expect tower.suspected_by("East")?.exit == "LoopEast"
}

// Resetting a route that has an overlap.

test "an occupied overlap doesn't stop a reset" {
  expect on_overlaps("{request_main}; occupy J2; occupy J3; {reset_main}; wait 2m")
    .ends_with("Home-MainEast: released")
}

test "a suspect in the overlap disturbs a reset" {
  expect on_overlaps("{request_main}; occupy J2; {reset_main}; clear J2")
    == fault("Home-MainEast", "J2 changed during the delay")
}

test "a suspect in the overlap disturbs a reset even if an onward route holds it" {
  var tower = tower_on(overlaps_text)
  expect play(edit tower, "{request_main}; {request_away}; occupy J3; {reset_main}; clear J3")
    == fault("Home-MainEast", "J3 changed during the delay")
  expect play(edit tower, "wait 2m") == "no delay is running"
}

test "a runaway that moves on through the overlap ends the reset" {
  var tower = tower_on(overlaps_text)
  _ = play(edit tower, "request Home LoopEast; occupy J1; occupy Loop; clear J1; occupy J2")
  expect play(edit tower, "reset Home LoopEast; wait 119s; occupy J3")
    == fault("Home-LoopEast", "J3 changed during the delay")
  expect play(edit tower, "wait 1s") == "no delay is running"
  expect play(edit tower, "show").lines()[0]
    == "Home-LoopEast: holds Loop; overlap J2, J3, East; keeps J2, J3 out of use; FAULT, needs a reset"
  expect play(edit tower, "reset Home LoopEast; wait 2m").lines().last_items(2) == [
    "Home-LoopEast: freed the overlap J2, J3, East, and unlocked switch P2 and switch P3",
    "Home-LoopEast: released",
  ]
}

test "a train that leaves on an onward route doesn't disturb the reset" {
  var tower = tower_on(overlaps_text)
  _ = play(edit tower, "{request_main}; occupy Main; {request_away}; occupy J2; clear Main")
  expect play(edit tower, "{reset_main}; occupy J3") == "MainEast-Away: the train entered J3"
  expect play(edit tower, "clear J2") == "MainEast-Away: freed J2"
  expect tower.locks.all(lock => lock.suspects.is_empty())
  expect play(edit tower, "wait 2m").ends_with("Home-MainEast: released")
}
