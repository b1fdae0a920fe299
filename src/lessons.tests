// Helps tests play scripts, and has the commands and answers that several of them use.
import ./interlocking { Interlocking }
import ./plan { Plan }
import ./samples { overlaps_text, station_text }
import ./script { play_line }

pub fn tower_on(plan_text: Str) -> Interlocking { Interlocking.new(Plan.parse(plan_text)) }

// Plays commands that are separated by semicolons, and returns the answer to the last.
pub fn play(edit tower: Interlocking, commands: Str) -> Text {
  var lines = List<Text>()
  for command in commands.split(';') { lines = play_line(edit tower, command) }
  lines[1..].map(line => Text(line.trim())).join("\n")
}

// These three start afresh.
pub fn on_plan(plan_text: Str, commands: Str) -> Text {
  var tower = tower_on(plan_text)
  play(edit tower, commands)
}

pub fn on_station(commands: Str) -> Text { on_plan(station_text, commands) }

pub fn on_overlaps(commands: Str) -> Text { on_plan(overlaps_text, commands) }

// Commands for either station. "Main" is the route Home-MainEast, and "away" is MainEast-Away.
pub const request_main = "request Home MainEast"
pub const cancel_main = "cancel Home MainEast"
pub const reset_main = "reset Home MainEast"
pub const request_away = "request MainEast Away"
pub const cancel_away = "cancel MainEast Away"
pub const reset_away = "reset MainEast Away"
pub const run_into_main = "occupy J1; occupy Main; clear J1"

// This leaves Home-MainEast faulty, with J1 as its suspect.
pub const flicker_behind_train = "{request_main}; {run_into_main}; occupy J1; clear J1"

// This leaves MainEast-Buffer counting down at the end of its track.
pub const vanish_in_bay =
  "request MainEast Buffer; occupy J2; occupy J3; clear J2; occupy Bay; clear J3; clear Bay"

// Plays the commands on the station, once a train has run into Main on Home-MainEast.
pub fn with_train_in_main(commands: Str) -> Text {
  on_station("{request_main}; {run_into_main}; {commands}")
}

pub fn fault(route: Str, cause: Str) -> Text {
  "{route}: FAULT: {cause}; the locks stay on until the route is reset"
}

pub fn out_of_use(section: Str, route: Str) -> Text {
  "{section} gave route {route} a fault, and is out of use until that's released"
}
