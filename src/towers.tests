// Helps tests call the library itself, and look at its events and its state.
import ./event { Change, Event }
import ./interlocking { Interlocking }
import ./lessons { tower_on }
import ./route { RouteName }
import ./samples { station_text }

// Routes of the station.
pub const to_main = named("Home", "MainEast")
pub const to_loop = named("Home", "LoopEast")
pub const leaving = named("MainEast", "Away")
pub const to_bay = named("MainEast", "Buffer")
pub const opposing = named("Back", "MainWest")
pub const opposing_to_loop = named("Back", "LoopWest")

pub fn named(entry: Str, exit: Str) -> RouteName { RouteName { entry, exit } }

pub fn tower_with(plan_text: Str, routes: [RouteName]) -> Interlocking {
  var tower = tower_on(plan_text)
  for name in routes { _ = tower.request(name) }
  tower
}

pub fn station_with(routes: [RouteName]) -> Interlocking { tower_with(station_text, routes) }

pub fn changes(events: [Event]) -> List<Change> { events.map(event => event.change) }

// Reports detections such as "+A -A", in which A is occupied and then empties.
pub fn detect(edit tower: Interlocking, detections: Str) -> List<Change> {
  var all = List<Change>()
  for word in detections.words() {
    all += changes(tower.detect(word[1..], word.starts_with("+")))
  }

  all
}

pub fn held_in(tower: Interlocking) -> Text {
  tower.plan.neighbors.keys().filter(section => tower.is_held(section)).join(" ")
}
