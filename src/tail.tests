// A train's tail in the approach, which keeps its route's first section from being freed.
import ./lessons {
  cancel_away, fault, on_plan, on_station, request_away, request_main, reset_main,
  with_train_in_main,
}
import ./route { Step }
import ./samples { back_to_back_text, stub_text }
import ./towers { changes, detect, held_in, leaving, named, station_with, to_main, tower_with }

test "the first section can't empty before the approach, however far the train's front has got" {
  var tower = station_with([to_main])
  _ = detect(edit tower, "+West +J1 {each("", "+Main", "+Main +J2")}")
  expect detect(edit tower, "-J1") == [:fault(:emptied_ahead("J1"))] and held_in(tower) == "J1 Main"
}

const long_train_drops_out = "{request_main}; occupy West; occupy J1; occupy Main; clear J1"

test "a dropout under a train that's still in front of the signal leaves the switch locked" {
  expect on_station(long_train_drops_out)
    == fault("Home-MainEast", "J1 emptied while the train was still behind it")
  expect on_station("{long_train_drops_out}; request Home LoopEast")
    == "refused: J1 is held by route Home-MainEast"
  expect on_station("{long_train_drops_out}; show") == """
    Home-MainEast: holds J1, Main; FAULT, needs a reset
    occupied: West, Main
    switches: P1 normal (locked), P2 normal, P3 normal
    green signals: none
    """
}

test "a dropout in front of a tail is reset as usual, whatever the approach shows" {
  var tower = station_with([to_main])
  _ = detect(edit tower, "+West +J1 +Main -J1")
  expect changes(tower.reset(to_main)) == [:reset(2m)]
  expect tower.wait(119s) == [] and held_in(tower) == "J1 Main"
  expect detect(edit tower, each("-West", "")) == []
  expect changes(tower.wait(1s)) is [:delay_ended, :freed(_), :freed(_), :released]
  expect held_in(tower) == ""
}

test "a second train that draws up to the signal isn't the first one's tail" {
  var tower = station_with([to_main])
  _ = detect(
    edit tower,
    each("+West +J1 -West +Main +West", "+J1 +West +Main", "+West -West +J1 +West +Main"),
  )
  expect detect(edit tower, "-J1") is [:freed(Step { section: "J1", setting: some(_) })]
  expect held_in(tower) == "Main"
}

test "a train that overruns a canceled route has a tail" {
  var tower = station_with([])
  _ = detect(edit tower, "+Main")
  _ = tower.request(leaving)
  _ = tower.cancel(leaving)
  expect detect(edit tower, "+J2 +J3 -J2").last() == :fault(:emptied_ahead("J2"))
  expect tower.wait(2m) == [] and held_in(tower) == "J2 J3 East"
}

test "a route of one section stays held under a long train, even at the end of a track" {
  (text, exit, run) = each((stub_text, "End", "+A +B"), (back_to_back_text, "T", "+A +B +C"))
  var tower = tower_with(text, [named("S", exit)])
  _ = detect(edit tower, run)
  expect detect(edit tower, "-B") == [:fault(:emptied_ahead("B"))]
  expect tower.wait(tower.plan.delay) == [] and held_in(tower) == "B"
}

// The approach's detector is known to be bad.

const dropout_under_train = fault("MainEast-Away", "J2 emptied while the train was still behind it")

const frees_first = "MainEast-Away: freed J2, and unlocked switch P2"

test "a flicker of the approach that the route behind has noticed isn't the tail leaving" {
  var tower = station_with([to_main, leaving])
  _ = detect(edit tower, "+J1 +Main +J2 +J3 {each("-Main +Main", "-Main +Main -Main +Main")}")
  expect detect(edit tower, "-J2") == [:fault(:emptied_ahead("J2"))]
  expect held_in(tower) == "J1 Main J2 J3 East"
}

test "a train that leaves a faulty route behind frees its next one as usual" {
  var tower = station_with([to_main, leaving])
  _ = detect(edit tower, "+West +J1 +Main -J1 -West")
  expect detect(edit tower, "+J2 -Main +J3 -J2 +East -J3 +Beyond -East").last() == :released
  expect held_in(tower) == "J1 Main"
}

test "a train that enters during a known dropout of the approach still has a tail" {
  run = "{request_away}; clear Main; occupy J2; occupy Main; occupy J3; clear J2"
  expect with_train_in_main(run) == dropout_under_train
  expect with_train_in_main("{run}; show") == """
    Home-MainEast: holds Main; FAULT, needs a reset
    MainEast-Away: holds J2, J3, East; FAULT, needs a reset
    occupied: Main, J3
    switches: P1 normal, P2 normal (locked), P3 normal (locked)
    green signals: none
    """
}

test "a doubt gives a tail even on a canceled route, or while the one behind is being reset" {
  start = "clear Main; {request_away}; {each("", cancel_away)}; {each("", reset_main)}"
  expect with_train_in_main("{start}; occupy J2; occupy Main; occupy J3; clear J2")
    == dropout_under_train
}

test "a tail that came from a doubt counts as gone while the approach is empty" {
  flicker = each("", "occupy Main; clear Main")
  expect with_train_in_main("{request_away}; clear Main; occupy J2; {flicker}; occupy J3; clear J2")
    == frees_first
}

test "only a doubt at the moment that the train enters gives it a tail" {
  recover = "{reset_main}; wait 2m"
  rest = "occupy Main; occupy J3; clear J2"
  expect with_train_in_main("{request_away}; clear Main; {recover}; occupy J2; {rest}")
    == frees_first
  expect with_train_in_main("{request_away}; clear Main; occupy J2; {recover}; {rest}")
    == dropout_under_train
  expect on_station("{request_away}; {request_main}; occupy J2; {rest}") == frees_first
}

test "a tail that shows again doesn't stop the delay at the end of a track" {
  plan = "delay 2m\ntrack Z A B\nsignal R from Z to A\nsignal S from A to B\nsignal End ends B"
  run = "request R S; occupy A; request S End; clear A; occupy B; clear B; occupy A"
  expect on_plan(plan, run) == "A is occupied, and stays held, since route R-S has a fault"
  expect on_plan(plan, "{run}; wait 2m")
    == "S-End: the delay is over\nS-End: freed B\nS-End: released"
  expect on_plan(plan, "{run}; wait 2m; show").lines()[..2]
    == ["R-S: holds A; FAULT, needs a reset", "occupied: A"]
}
