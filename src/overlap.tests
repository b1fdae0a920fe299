// Plays scripts on plans that have overlaps.
import ./interlocking { Interlocking }
import ./plan { Plan }
import ./samples { overlaps_text, ring_text }
import ./script { play_line }

fn tower_on(text: Str) -> Interlocking { Interlocking.new(Plan.parse(text)) }

// Plays commands that are separated by semicolons, and returns the answer to the last.
fn Interlocking.answer(edit self, commands: Str) -> Text {
  var lines = List<Text>()
  for command in commands.split(';') { lines = play_line(edit self, command) }
  lines[1..].map(line => Text(line.trim())).join("\n")
}

fn answer(commands: Str, plan_text: Str = overlaps_text) -> Text {
  var tower = tower_on(plan_text)
  tower.answer(commands)
}

const to_main = "request Home MainEast"

test "a request reserves the overlap, and only an onward route gets any of it" {
  var tower = tower_on(overlaps_text)
  expect tower.answer("request Home LoopEast") == """
    Home-LoopEast: reserved J1, Loop
    Home-LoopEast: switch P1 moved to reverse
    Home-LoopEast: switch P1 locked reverse
    Home-LoopEast: reserved the overlap J2, J3, East
    Home-LoopEast: switch P2 moved to reverse
    Home-LoopEast: switch P2 locked reverse
    Home-LoopEast: switch P3 locked normal
    Home-LoopEast: signal Home is green
    """
  shown = """
    Home-LoopEast: holds J1, Loop; overlap J2, J3, East; waiting for a train
    occupied: none
    switches: P1 reverse (locked), P2 reverse (locked), P3 normal (locked)
    green signals: Home
    """
  expect tower.answer("show") == shown
  expect tower.answer("request Back MainWest")
    == "refused: J3 is in the overlap of route Home-LoopEast"
  expect tower.answer("request LoopEast Buffer")
    == "refused: J2 is in the overlap of route Home-LoopEast"
  expect tower.answer("request LoopEast Away").ends_with("signal LoopEast is green")
  expect tower.answer("cancel LoopEast Away") == """
    LoopEast-Away: signal LoopEast is at stop
    LoopEast-Away: freed J2
    LoopEast-Away: freed J3
    LoopEast-Away: freed East
    LoopEast-Away: released
    """
  expect tower.answer("show") == shown
  expect tower.answer("cancel Home LoopEast").lines().last_items(2) == [
    "Home-LoopEast: freed the overlap J2, J3, East, and unlocked switch P2 and switch P3",
    "Home-LoopEast: released",
  ]
}

test "an overlap has to be free, apart from a green onward route" {
  var tower = tower_on(overlaps_text)
  expect tower.answer("request Back LoopWest; {to_main}")
    == "refused: J1 is in the overlap of route Back-LoopWest"
  expect tower.answer("cancel Back LoopWest; occupy J3; {to_main}")
    == "refused: its overlap isn't free: J3 is occupied"
  expect tower.answer("show").lines()[1] == "switches: P1 reverse, P2 reverse, P3 normal"
  expect tower.answer("clear J3; request MainEast Buffer; {to_main}; show").lines()[3..] == [
    "switches: P1 normal (locked), P2 normal (locked), P3 reverse (locked)",
    "green signals: Home, MainEast",
  ]
  expect tower.answer("cancel Home MainEast").lines().has("Home-MainEast: freed the overlap J2, J3")
}

test "a route from the exit signal is in the way if it's no longer green, or leaves the overlap" {
  stop = each("occupy East", "occupy J2", "occupy Main; cancel MainEast Away; clear Main")
  expect answer("request MainEast Away; {stop}; {to_main}")
    == "refused: its overlap isn't free: J2 is held by route MainEast-Away"
  expect answer("request LoopEast Buffer; request Home LoopEast")
    == "refused: its overlap isn't free: J2 is held by route LoopEast-Buffer"
}

test "a refusal names the first section in the way, and an overlap only as its last reason" {
  expect answer("occupy J2; occupy Main; {to_main}") == "refused: Main is occupied"
  expect answer("{to_main}; occupy East; request LoopEast Away")
    == "refused: J2 is in the overlap of route Home-MainEast"
  expect answer("{to_main}; request MainEast Away; request LoopEast Away")
    == "refused: J2 is held by route MainEast-Away"
  flicker = "request MainEast Away; occupy J2; occupy J3; clear J2; occupy J2; clear J2"
  expect answer("{flicker}; {to_main}")
    == "refused: its overlap isn't free: "
      + "J2 gave route MainEast-Away a fault, and is out of use until that's released"
}

test "two overlaps never share a section" {
  head_on = """
    delay 2m
    track A B C D E
    signal S from A to B
    signal T from B to C
    signal V from E to D
    signal U from D to C
    overlap T C
    overlap U C
    """
  expect answer("request S T; request V U", head_on)
    == "refused: its overlap isn't free: C is in the overlap of route S-T"
}

test "a route whose overlap runs into it uses a section twice" {
  expect answer("{each("", "occupy B")}; request S S", "{ring_text}\noverlap S A")
    == "refused: the path would run through one section twice"
}

test "a route that's canceled in front of a train keeps its overlap for the delay" {
  var tower = tower_on(overlaps_text)
  _ = tower.answer("occupy West; {to_main}; cancel Home MainEast; wait 119s")
  expect tower.answer("request LoopEast Away")
    == "refused: J2 is in the overlap of route Home-MainEast"
  expect tower.answer("wait 1s; request LoopEast Away").ends_with("signal LoopEast is green")
}

test "if one wait frees an overlap and its onward route, only the later unlocks their switch" {
  (first, second, unlock) = each(
    ("Home MainEast", "MainEast Away", "MainEast-Away: freed J2"),
    ("MainEast Away", "Home MainEast", "Home-MainEast: freed the overlap J2, J3"),
  )
  faults = "request {first}; request {second}; occupy Main; occupy East"
  lines = answer("{faults}; reset {first}; reset {second}; wait 2m").lines().map(line => Text(line))
  expect lines.filter(line => line.contains("P2")) == ["{unlock}, and unlocked switch P2"]
}
