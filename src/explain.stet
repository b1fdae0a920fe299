// Puts the interlocking's responses and its state into words for a trainee.
import time
import ./event { Event, Fault, Refusal }
import ./interlocking { Interlocking }
import ./lock { Lock, Phase }
import ./route { Step }

pub fn event(happened: Event) -> Text {
  route = happened.route
  words = match happened.change {
    :reserved(sections) => "reserved {sections.join(", ")}"
    :overlap_reserved(sections) => "reserved the overlap {sections.join(", ")}"
    :switch_moved(setting) => "switch {setting.switch} moved to {setting.position.name}"
    :switch_locked(setting) => "switch {setting.switch} locked {setting.position.name}"
    :set_again => "set again"
    :signal_green => "signal {route.entry} is green"
    :signal_stop => "signal {route.entry} is at stop"
    :approach_locked(section) =>
      "a train is approaching in {section}, so canceling would take the delay"
    :held_for_approach(section, delay) =>
      "held for {length(delay)}, since the train seen in {section} may not be able to stop"
    :held_for_doubt(section, delay) =>
      "held for {length(delay)}, since a train may be in {section}, whose detector isn't trusted"
    :held_at_track_end(section, delay) =>
      "{section} ends the track, so it's freed once it has stayed empty for {length(delay)}"
    :reset(delay) => "will be released if its detectors stay steady for {length(delay)}"
    :delay_ended => "the delay is over"
    :entered(section) => "the train entered {section}"
    :ran_on(section) => "the train passed signal {route.exit} into {section}"
    :freed(step) => "freed {step.section}{unlocked([step])}"
    :overlap_freed(steps) => "freed the overlap {sections_of(steps)}{unlocked(steps)}"
    :released => "released"
    :fault(cause) => "FAULT: {fault(cause)}; the locks stay on until the route is reset"
  }

  "{route}: {words}"
}

fn unlocked(steps: [Step]) -> Text {
  switches = steps.filter_map(step => "switch {try step.setting?.switch}")
  if switches.is_empty() { "" } else { ", and unlocked {switches.join(" and ")}" }
}

fn fault(cause: Fault) -> Text {
  match cause {
    :occupied_early(section) => "{section} became occupied before the section leading to it"
    :emptied_early(section) =>
      "{section} emptied before the train was seen entering the next section"
    :emptied_ahead(section) => "{section} emptied while the train was still behind it"
    :occupied_again(section) => "{section} became occupied again behind the train"
    :unsettled(section) => "{section} changed during the delay"
    :passed_at_stop(section, signal) => "the train passed signal {signal} at stop, into {section}"
    :occupied_in_overlap(section, signal) =>
      "{section} became occupied in the overlap of signal {signal}"
    :emptied_in_overlap(section, signal) => "{section} emptied in the overlap of signal {signal}"
  }
}

pub fn refusal(reason: Refusal) -> Text {
  match reason {
    :unknown_signal(name) => "the plan has no signal {name}"
    :unknown_section(name) => "the plan has no section {name}"
    :not_next => "no path leads there without passing another signal"
    :doubles_back => "the path would run through one section twice"
    :held(section, by) => "{section} is held by route {by}"
    :occupied(section) => "{section} is occupied"
    :suspect(section, by) =>
      "{section} gave route {by} a fault, and is out of use until that's released"
    :in_overlap(section, of) => "{section} is in the overlap of route {of}"
    :overlap_not_free(obstacle) => "its overlap isn't free: {refusal(obstacle)}"
    :not_set => "that route isn't set"
    :already_ending(left) => "that route is already due to be released in {length(left)}"
    :train_in_route => "a train has entered that route, and will free it as it goes"
    :faulty => "that route has a fault, so it has to be reset"
    :no_fault => "that route has no fault"
  }
}

pub fn running_delays(tower: Interlocking) -> List<Text> {
  tower.locks.filter_map(lock => if lock.overlap is :ending(left) {
    "{lock.route.name}: overlap still reserved, {length(left)} to go"
  } else {
    "{lock.route.name}: still held, {length(try lock.time_left())} to go"
  })
}

// Returns a line for each route that's set, and one each for the trains, switches and signals.
pub fn state(tower: Interlocking) -> List<Text> {
  plan = tower.plan
  var lines = tower.locks.map(lock => {
    held = sections_of(lock.route.steps[lock.freed..])
    suspects = if lock.suspects.is_empty() {
      ""
    } else {
      "; keeps {listed(lock.suspects)} out of use"
    }

    "{lock.route.name}: holds {held}{overlap(lock)}{suspects}; {phase(lock.phase)}"
  })

  switches = plan.switches.map((section, switch) => {
    "{switch.name} {tower.position_in(section).name}{if tower.is_locked(section) { " (locked)" } else { "" }}"
  })

  lines.push("occupied: {listed(plan.neighbors.keys().filter(name => tower.occupied.has(name)))}")
  lines.push("switches: {listed(switches)}")
  lines.push("green signals: {listed(plan.signals.keys().filter(name => tower.is_green(name)))}")
  lines
}

fn overlap(lock: Lock) -> Text {
  match lock.overlap {
    :absent => ""
    :reserved => "; overlap {sections_of(lock.route.overlap)}"
    :ending(left) => "; overlap {sections_of(lock.route.overlap)} ({length(left)} to go)"
  }
}

fn phase(current: Phase) -> Text {
  match current {
    :green(is_approached) => if is_approached {
      "a train has approached"
    } else {
      "waiting for a train"
    }
    :canceled(left) => "canceled, {length(left)} to go"
    :following(_) => "a train has entered"
    :faulty => "FAULT, needs a reset"
    :settling(left) => "waiting for steady detectors, {length(left)} to go"
    :released => "released"
  }
}

fn sections_of(steps: [Step]) -> Text { steps.map(step => step.section).join(", ") }

fn listed(items: [Text]) -> Text {
  if items.is_empty() { "none" } else { items.join(", ") }
}

fn length(duration: Duration) -> Text { time.format_duration(duration) }
