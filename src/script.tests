import ./samples { cut_short, station }

// Plays commands that are separated by semicolons, and returns the response to the last.
fn response(commands: Str) -> Text {
  var tower = Interlocking.new(station()), lines = List<Text>()
  for command in commands.split(';') { lines = play_line(edit tower, command) }
  lines[1..].map(line => Text(line.trim())).join("\n")
}

fn problem(command: Str) -> Text {
  response(command) catch ScriptError(e) { e.message }
}

const set = "request Home MainEast"

test "a command is echoed without its comment, and a blank line says nothing" {
  var tower = Interlocking.new(station())
  expect play_line(edit tower, " occupy  Far # a train")
    == ["> occupy Far", "  Far is occupied; no route holds it"]
  expect play_line(edit tower, each("", " \t", "# a note")) == []
}

test "each refusal says why" {
  expect response("request Home Away")
    == "refused: no path leads there without passing another signal"
  expect response("{set}; request Back MainWest") == "refused: Main is held by route Home-MainEast"
  expect response("occupy J1; {set}") == "refused: J1 is occupied"
  expect response("cancel Home MainEast") == "refused: that route isn't set"
  expect response("{set}; reset Home MainEast") == "refused: that route has no fault"
  expect response("{set}; occupy J1; cancel Home MainEast")
    == "refused: a train has entered that route, and will free it as it goes"
  expect response("{set}; occupy Main; cancel Home MainEast")
    == "refused: that route has a fault, so it has to be reset"
  expect response("{set}; occupy West; cancel Home MainEast; wait 30s; cancel Home MainEast")
    == "refused: that route is already due to be released in 1m30s"
}

test "a command that changes no route is explained too" {
  expect response("clear J1") == "J1 was already empty"
  expect response("wait 0s") == "no delay is running"
  expect response("{set}; occupy Main; clear Main")
    == "Main is empty, and stays held, since route Home-MainEast has a fault"
  expect response("{set}; occupy West; cancel Home MainEast; wait 100s")
    == "Home-MainEast: still held, 20s to go"
}

test "a section that's out of use says why" {
  flicker = "{set}; occupy J1; occupy Main; clear J1; occupy J1; clear J1"
  expect response(flicker)
    == "J1 is empty, and stays out of use, since route Home-MainEast has a fault"
  expect response("{flicker}; request Home LoopEast")
    == "refused: J1 gave route Home-MainEast a fault, and is out of use until that's released"
  expect response("{flicker}; show").lines()[0]
    == "Home-MainEast: holds Main; keeps J1 out of use; FAULT, needs a reset"
}

test "show lists the routes, trains, switches and signals" {
  expect response("request Home LoopEast; request MainEast Away; occupy J2; show") == """
    Home-LoopEast: holds J1, Loop; waiting for a train
    MainEast-Away: holds J2, J3, East; a train has entered
    occupied: J2
    switches: P1 reverse (locked), P2 normal (locked), P3 normal (locked)
    green signals: Home
    """
  expect response("show")
    == "occupied: none\nswitches: P1 normal, P2 normal, P3 normal\ngreen signals: none"
}

test "a mistake in the script is an error, and not a refusal" {
  expect problem("go") == "expected request, cancel, reset, occupy, clear, wait or show"
  expect problem("cancel Home") == "expected cancel ENTRY_SIGNAL EXIT_SIGNAL"
  expect problem("occupy") == "expected occupy SECTION"
  expect problem(each("wait", "wait 1m 30s")) == "expected wait DURATION"
  expect problem("show all") == "expected show, with nothing after it"
  expect problem("wait {each("-1s", "soon", "99999999999h")}")
    == "expected a time such as 30s or 2m"
  expect problem("{each("request", "cancel", "reset")} Home X") == "the plan has no signal X"
  expect problem("clear X") == "the plan has no section X"
}

test "wherever a # is put in a command, it comments out whole words or is a mistake" {
  command = each(set, "occupy\tWest", "wait 90s", "show # all")
  cut = each(0..=command.size)
  kept = command[..cut]
  outcome = problem("{kept}#{command[cut..]}; show")
  if kept.is_empty() or kept.ends_with(" ") or kept.ends_with("\t") or kept.contains("#") {
    expect outcome == problem("{kept}; show")
  } else {
    expect outcome == cut_short
  }
}

const long_train_drops_out = "{set}; occupy West; occupy J1; occupy Main; clear J1"

test "a dropout under a train that's still in front of the signal leaves the switch locked" {
  expect response(long_train_drops_out)
    == "Home-MainEast: FAULT: J1 emptied while the train was still behind it; "
      + "the locks stay on until the route is reset"
  expect response("{long_train_drops_out}; request Home LoopEast")
    == "refused: J1 is held by route Home-MainEast"
  expect response("{long_train_drops_out}; show") == """
    Home-MainEast: holds J1, Main; FAULT, needs a reset
    occupied: West, Main
    switches: P1 normal (locked), P2 normal, P3 normal
    green signals: none
    """
}

test "a detector that sticks at occupied holds its route for as long as it sticks" {
  stuck = "request Back MainWest; occupy J3"
  expect response("{stuck}; cancel Back MainWest")
    == "refused: a train has entered that route, and will free it as it goes"
  expect response("{stuck}; reset Back MainWest") == "refused: that route has no fault"
  expect response("{stuck}; wait 1h; {set}") == "refused: Main is held by route Back-MainWest"
}
