import ./event { Change, Fault }
import ./route { Setting }
import ./samples { station }

const to_main = RouteName { entry: "Home", exit: "MainEast" }
const to_loop = RouteName { entry: "Home", exit: "LoopEast" }
const leaving = RouteName { entry: "MainEast", exit: "Away" }
const opposing = RouteName { entry: "Back", exit: "MainWest" }
const opposing_to_loop = RouteName { entry: "Back", exit: "LoopWest" }

fn changes(events: [Event]) -> List<Change> { events.map(event => event.change) }

fn station_with(routes: [RouteName]) -> Interlocking {
  var tower = Interlocking.new(station())
  for name in routes { _ = tower.request(name) }
  tower
}

// Plays detections such as "+A -A", in which A is occupied and then empties.
fn Interlocking.play(edit self, detections: Str) -> List<Change> {
  var all = List<Change>()
  for word in detections.words() { all += changes(@detect(word[1..], word.starts_with("+"))) }
  all
}

fn Interlocking.held(self) -> Text {
  @plan.neighbors.keys().filter(section => @is_held(section)).join(" ")
}

test "a request reserves, then moves and locks, then clears the signal" {
  var tower = station_with([])
  setting = Setting { switch: "P1", position: :reverse }
  expect not tower.is_green("Home")
  expect changes(tower.request(to_loop))
    == [:reserved(["J1", "Loop"]), :switch_moved(setting), :switch_locked(setting), :signal_green]
  expect tower.is_green("Home") and tower.position_in("J1") == :reverse
  expect tower.held() == "J1 Loop" and tower.holder("Loop") == to_loop
}

test "a switch that already lies right is locked without moving" {
  var tower = station_with([])
  setting = Setting { switch: "P1", position: :normal }
  expect changes(tower.request(to_main))
    == [:reserved(["J1", "Main"]), :switch_locked(setting), :signal_green]
}

test "routes that share a section exclude each other, and others don't" {
  var tower = station_with([to_main])
  expect tower.request(each(to_main, to_loop)) fails :held("J1", RouteName { exit: "MainEast", .. })
  expect tower.request(opposing) fails :held("Main", _)
  expect tower.held() == "J1 Main"
  _ = tower.request(opposing_to_loop)
  expect tower.is_green("Home") and tower.is_green("Back")
}

test "a route isn't set over a train, and none of its switches moves" {
  var tower = station_with([])
  _ = tower.play("+Loop")
  expect tower.request(to_loop) fails :occupied("Loop")
  expect tower.position_in("J1") == :normal and tower.held() == ""
}

test "names that aren't in the plan are refused" {
  var tower = station_with([])
  expect tower.request(RouteName { entry: "Home", exit: "X" }) fails :unknown_signal("X")
  expect tower.request(RouteName { entry: "Home", exit: "Away" }) fails :not_next
  expect tower.detect("X", true) fails :unknown_section("X")
}

test "a detection in the middle of a green route puts it to stop for good" {
  var tower = station_with([leaving])
  expect tower.play("+J3 -J3") == [:signal_stop, :fault(:occupied_early("J3"))]
  expect not tower.is_green("MainEast") and tower.held() == "J2 J3 East"
}

test "sections are freed one by one behind a train" {
  var tower = station_with([leaving])
  expect tower.play("+J2") == [:signal_stop, :entered("J2")]
  expect tower.play("+J3") == [:entered("J3")] and tower.held() == "J2 J3 East"
  expect tower.play("-J2") is [:freed(Step { section: "J2", .. })] and tower.held() == "J3 East"
  _ = tower.play("+East -J3 +Beyond")
  expect tower.held() == "East"
  expect tower.play("-East") == [:freed(Step { section: "East" }), :released]
  expect tower.locks.is_empty() and not tower.is_green("MainEast")
}

test "a train may be longer than its route" {
  var tower = station_with([leaving])
  _ = tower.play("+J2 +J3 +East +Beyond -J2 -J3 -East")
  expect tower.locks.is_empty()
}

test "a freed switch can be used while the first train is still on its route" {
  var tower = station_with([to_main])
  _ = tower.play("+J1 +Main -J1")
  _ = tower.request(to_loop)
  expect tower.is_green("Home") and tower.holder("Main") == to_main
  expect tower.play("+J1") == [:signal_stop, :entered("J1")]
}

test "a repeated report changes nothing" {
  var tower = station_with([leaving])
  expect tower.play("-J2 -J3") == [] and tower.is_green("MainEast")
  expect tower.play("+J2 +J2") == [:signal_stop, :entered("J2")]
}

table Glitch      | detections: Str                       | fault: Fault             | still_held: Str {
  first_flickers  | "+J2 -J2"                             | :emptied_early("J2")     | "J2 J3 East"
  next_flickers   | "+J2 +J3 -J3"                         | :emptied_ahead("J3")     | "J2 J3 East"
  middle_flickers | "+J2 +J3 +East -J3"                   | :emptied_ahead("J3")     | "J2 J3 East"
  skipped         | "+J2 +East"                           | :occupied_early("East")  | "J2 J3 East"
  comes_back      | "+J2 +J3 -J2 +J2"                     | :occupied_again("J2")    | "J3 East"
  last_flickers   | "+J2 +J3 -J2 +East -J3 -East"         | :emptied_early("East")   | "East"
  beyond_flickers | "+J2 +J3 -J2 +East +Beyond -Beyond"   | :emptied_ahead("Beyond") | "J3 East"
  beyond_first    | "+Beyond +J2 +J3 -J2 +East -J3 -East" | :emptied_early("East")   | "East"
}

test "after a glitch, even a perfect run frees nothing" {
  glitch = each(Glitch.all)
  var tower = station_with([leaving])
  expect tower.play(glitch.detections).last() == :fault(glitch.fault)
  expect tower.play("-J2 -J3 -East -Beyond +J2 +J3 -J2 +East -J3 +Beyond -East") == []
  expect tower.held() == glitch.still_held and not tower.is_green("MainEast")
}

test "an earlier train may leave the section beyond while this one waits" {
  var tower = station_with([to_main])
  _ = tower.play("+J2 +J1 +Main -J1 -J2 +J2 -Main")
  expect tower.locks.is_empty()
}

test "a train that passes on the other leg isn't taken for the one that's waiting" {
  var tower = station_with([to_main, opposing_to_loop])
  _ = tower.play("+J1 +Main -J1 +J3 +J2 -J3")
  expect tower.play("-Main") == [:fault(:emptied_early("Main"))] and tower.is_held("Main")
}
