import ./lessons {
  cancel_main, flicker_behind_train, on_station, out_of_use, request_away, request_main, reset_main,
}
import ./samples { cut_short, station }

fn problem(command: Str) -> Text {
  on_station(command) catch ScriptError(e) { e.message }
}

test "a command is echoed without its comment, and a blank line says nothing" {
  var tower = Interlocking.new(station())
  expect play_line(edit tower, " occupy  Far # a train")
    == ["> occupy Far", "  Far is occupied; no route holds it"]
  expect play_line(edit tower, each("", " \t", "# a note")) == []
}

test "each refusal says why" {
  expect on_station("request Home Away")
    == "refused: no path leads there without passing another signal"
  expect on_station("{request_main}; request Back MainWest")
    == "refused: Main is held by route Home-MainEast"
  expect on_station("occupy J1; {request_main}") == "refused: J1 is occupied"
  expect on_station(cancel_main) == "refused: that route isn't set"
  expect on_station("{request_main}; {reset_main}") == "refused: that route has no fault"
  expect on_station("{request_main}; occupy J1; {cancel_main}")
    == "refused: a train has entered that route, and will free it as it goes"
  expect on_station("{request_main}; occupy Main; {cancel_main}")
    == "refused: that route has a fault, so it has to be reset"
  expect on_station("{request_main}; occupy West; {cancel_main}; wait 30s; {cancel_main}")
    == "refused: that route is already due to be released in 1m30s"
}

test "a command that changes no route is explained" {
  expect on_station("clear J1") == "J1 was already empty"
  expect on_station("wait 0s") == "no delay is running"
  expect on_station("{request_main}; occupy Main; clear Main")
    == "Main is empty, and stays held, since route Home-MainEast has a fault"
  expect on_station("{request_main}; occupy West; {cancel_main}; wait 100s")
    == "Home-MainEast: still held, 20s to go"
}

test "a section that's out of use says why" {
  expect on_station(flicker_behind_train)
    == "J1 is empty, and stays out of use, since route Home-MainEast has a fault"
  expect on_station("{flicker_behind_train}; request Home LoopEast")
    == "refused: {out_of_use("J1", "Home-MainEast")}"
  expect on_station("{flicker_behind_train}; show").lines()[0]
    == "Home-MainEast: holds Main; keeps J1 out of use; FAULT, needs a reset"
}

test "show lists the routes, trains, switches and signals" {
  expect on_station("request Home LoopEast; {request_away}; occupy J2; show") == """
    Home-LoopEast: holds J1, Loop; waiting for a train
    MainEast-Away: holds J2, J3, East; a train has entered
    occupied: J2
    switches: P1 reverse (locked), P2 normal (locked), P3 normal (locked)
    green signals: Home
    """
  expect on_station("show")
    == "occupied: none\nswitches: P1 normal, P2 normal, P3 normal\ngreen signals: none"
}

test "a mistake in the script is an error, and not a refusal" {
  expect problem("go") == "expected request, cancel, reset, occupy, clear, wait or show"
  expect problem("cancel Home") == "expected cancel ENTRY_SIGNAL EXIT_SIGNAL"
  expect problem("occupy") == "expected occupy SECTION"
  expect problem(each("wait", "wait 1m 30s")) == "expected wait DURATION"
  expect problem("show all") == "expected show, with nothing after it"
  expect problem("wait {each("-1s", "soon", "99999999999h")}")
    == "expected a time such as 30s or 2m"
  expect problem("{each("request", "cancel", "reset")} Home X") == "the plan has no signal X"
  expect problem("clear X") == "the plan has no section X"
}

test "wherever a # is put in a command, it comments out whole words or is a mistake" {
  command = each(request_main, "occupy\tWest", "wait 90s", "show # all")
  cut = each(0..=command.size)
  kept = command[..cut]
  outcome = problem("{kept}#{command[cut..]}; show")
  if kept.is_empty() or kept.ends_with(" ") or kept.ends_with("\t") or kept.contains("#") {
    expect outcome == problem("{kept}; show")
  } else {
    expect outcome == cut_short
  }
}
