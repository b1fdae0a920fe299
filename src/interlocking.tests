import ./event { Change }
import ./route { Setting }
import ./samples { station }

const to_main = RouteName { entry: "Home", exit: "MainEast" }
const to_loop = RouteName { entry: "Home", exit: "LoopEast" }
const leaving = RouteName { entry: "MainEast", exit: "Away" }
const opposing = RouteName { entry: "Back", exit: "MainWest" }
const opposing_to_loop = RouteName { entry: "Back", exit: "LoopWest" }

fn changes(events: [Event]) -> List<Change> { events.map(event => event.change) }

fn station_with(routes: [RouteName]) -> Interlocking {
  var tower = Interlocking.new(station())
  for name in routes { _ = tower.request(name) }
  tower
}

// Plays detections such as "+A -A", in which A is occupied and then empties.
fn Interlocking.play(edit self, detections: Str) -> List<Change> {
  var all = List<Change>()
  for word in detections.words() { all += changes(@detect(word[1..], word.starts_with("+"))) }
  all
}

fn Interlocking.held(self) -> Text {
  @plan.neighbors.keys().filter(section => @is_held(section)).join(" ")
}

test "a request reserves, then moves and locks, then clears the signal" {
  var tower = station_with([])
  setting = Setting { switch: "P1", position: :reverse }
  expect not tower.is_green("Home")
  expect changes(tower.request(to_loop))
    == [:reserved(["J1", "Loop"]), :switch_moved(setting), :switch_locked(setting), :signal_green]
  expect tower.is_green("Home") and tower.position_in("J1") == :reverse
  expect tower.held() == "J1 Loop" and tower.holder("Loop") == to_loop
}

test "a switch that already lies right is locked without moving" {
  var tower = station_with([])
  setting = Setting { switch: "P1", position: :normal }
  expect changes(tower.request(to_main))
    == [:reserved(["J1", "Main"]), :switch_locked(setting), :signal_green]
}

test "routes that share a section exclude each other, and others don't" {
  var tower = station_with([to_main])
  expect tower.request(each(to_main, to_loop)) fails :held("J1", RouteName { exit: "MainEast", .. })
  expect tower.request(opposing) fails :held("Main", _)
  expect tower.held() == "J1 Main"
  _ = tower.request(opposing_to_loop)
  expect tower.is_green("Home") and tower.is_green("Back")
}

test "a route isn't set over a train, and none of its switches moves" {
  var tower = station_with([])
  _ = tower.play("+Loop")
  expect tower.request(to_loop) fails :occupied("Loop")
  expect tower.position_in("J1") == :normal and tower.held() == ""
}

test "names that aren't in the plan are refused" {
  var tower = station_with([])
  expect tower.request(RouteName { entry: "Home", exit: "X" }) fails :unknown_signal("X")
  expect tower.request(RouteName { entry: "Home", exit: "Away" }) fails :not_next
  expect tower.detect("X", true) fails :unknown_section("X")
}

test "a detection in the middle of a green route puts it to stop for good" {
  var tower = station_with([leaving])
  expect tower.play("+J3 -J3") == [:signal_stop, :fault(:occupied_early("J3"))]
  expect not tower.is_green("MainEast") and tower.held() == "J2 J3 East"
}
