// Plays a script, a line at a time.
import time
import ./event { Refusal }
import ./explain
import ./interlocking { Interlocking }
import ./lock { Elapsed }
import ./route { RouteName }
import ./words { words_of }

// A line that isn't a command, or that names something that isn't in the plan.
pub data ScriptError { message: Text }

// Returns the command and the lines that explain its outcome, or nothing for a line without one.
// A refusal is an outcome like any other.
pub fn play_line(edit tower: Interlocking, line: Str) -> List<Text> fails ScriptError {
  claim if fails { identical(tower, old tower) }

  words = words_of(line) catch e { fail ScriptError { message: e.message } }
  if words.is_empty() { return [] }

  response = respond(edit tower, words) catch Refusal(reason) {
    message = explain.refusal(reason)
    if reason is :unknown_signal(_) | :unknown_section(_) { fail ScriptError { message } }
    ["refused: {message}"]
  }

  ["> {words.join(" ")}"] + response.map(each => "  {each}")
}

fn respond(edit tower: Interlocking, words: [Str]) -> List<Text> {
  match words {
    ["request", entry, exit] => tower.request(RouteName { entry, exit }).map(explain.event)
    ["cancel", entry, exit] => tower.cancel(RouteName { entry, exit }).map(explain.event)
    ["reset", entry, exit] => tower.reset(RouteName { entry, exit }).map(explain.event)
    ["occupy", section] => detect(edit tower, section, true)
    ["clear", section] => detect(edit tower, section, false)
    ["wait", length] => wait(edit tower, length)
    ["show"] => explain.state(tower)
    else => fail ScriptError { message: "expected {usage(words[0])}" }
  }
}

fn usage(keyword: Str) -> Text {
  match keyword {
    "request" | "cancel" | "reset" => "{keyword} ENTRY_SIGNAL EXIT_SIGNAL"
    "occupy" | "clear" => "{keyword} SECTION"
    "wait" => "wait DURATION"
    "show" => "show, with nothing after it"
    else => "request, cancel, reset, occupy, clear, wait or show"
  }
}

fn detect(edit tower: Interlocking, section: Str, is_occupied: Bool) -> List<Text> {
  is_repeat = tower.occupied.has(section) == is_occupied
  events = tower.detect(section, is_occupied)
  if not events.is_empty() { return events.map(explain.event) }

  state = if is_occupied { "occupied" } else { "empty" }
  if is_repeat { return ["{section} was already {state}"] }

  // The only route that ignores a change in a section of its own is one with a fault.
  if tower.holder(section) is some(name) {
    ["{section} is {state}, and stays held, since route {name} has a fault"]
  } else if tower.suspected_by(section) is some(name) {
    ["{section} is {state}, and stays out of use, since route {name} has a fault"]
  } else {
    ["{section} is {state}; no route holds it"]
  }
}

fn wait(edit tower: Interlocking, length: Str) -> List<Text> {
  elapsed = parse_elapsed(length)
    else fail ScriptError { message: "expected a time such as 30s or 2m" }
  lines = tower.wait(elapsed).map(explain.event) + explain.running_delays(tower)
  if lines.is_empty() { ["no delay is running"] } else { lines }
}

fn parse_elapsed(length: Str) -> Elapsed? { Elapsed.of(try time.parse_duration(length)) }
