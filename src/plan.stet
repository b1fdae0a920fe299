// A track plan: its sections, switches, signals and overlaps, and the text that describes them.
import time
import ./route { Step, are_distinct, step_into, step_through }
import ./route_rules { admits, is_overlap, is_slide, is_unsignaled, steers }
import ./words { keyword_of, words_of }

// A delay of zero would free a canceled route in front of a train that can't stop.
pub type Delay = Duration where it > 0s

// A train that comes from `toe` is steered to `normal` or `reverse`. All three are sections.
pub data Switch { name: Text, toe: Text, normal: Text, reverse: Text }

// A signal faces trains that go from one section to the next. At the end of a track, `to` is none.
pub data Signal { from: Text, to: Text? }

// The only way to get a Plan is `Plan.parse`, so all the names in one fit together.
pub type Plan {
  pub readonly delay: Delay,
  pub readonly neighbors: Map<Text, List<Text>>,  // Every section is a key.
  pub readonly switches: Map<Text, Switch>,       // The key is the section that the switch is in.
  pub readonly signals: Map<Text, Signal>,
  pub readonly overlaps: Map<Text, List<Step>> = Map(),  // The key is the signal.
  signal_names: Map<Signal, Text>,
}
  claim tracks_fit(@neighbors)
  claim switches_fit(@neighbors, @switches)
  claim signals_fit(@neighbors, @signals)
  claim is_index_of(@signal_names, @signals)

  // Every overlap is a way that a train can run on from its signal.
  claim every signal, steps in @overlaps { is_overlap(self, signal, steps) }

  // The track never forks without a switch.
  claim every section, joined in @neighbors { joined.size < 3 or @switches.has(section) }

pub spec fn joins(neighbors: Map<Text, List<Text>>, from: Text, to: Text) -> Bool {
  neighbors.get(from) is some(joined) and joined.has(to)
}

// A section joins at most three others, and each of those joins it.
spec fn tracks_fit(neighbors: Map<Text, List<Text>>) -> Bool {
  every section, joined in neighbors {
    joined.size <= 3
      and every other in joined { other != section and joins(neighbors, other, section) }
  }
}

// A switch leads to three different sections, which all join its own.
spec fn switches_fit(neighbors: Map<Text, List<Text>>, switches: Map<Text, Switch>) -> Bool {
  every section, switch in switches {
    joins(neighbors, section, switch.toe)
      and joins(neighbors, section, switch.normal)
      and joins(neighbors, section, switch.reverse)
      and switch.toe != switch.normal
      and switch.toe != switch.reverse
      and switch.normal != switch.reverse
  }
}

// A signal stands at a joint, or at the end of a track.
spec fn signals_fit(neighbors: Map<Text, List<Text>>, signals: Map<Text, Signal>) -> Bool {
  every _, signal in signals {
    neighbors.get(signal.from) is some(joined)
      and if signal.to is some(to) { joined.has(to) } else { joined.size <= 1 }
  }
}

// Each signal can be found by its place, so no two stand in the same one.
spec fn is_index_of(names: Map<Signal, Text>, signals: Map<Text, Signal>) -> Bool {
  (every name, signal in signals { names.get(signal) == name })
    and every signal, name in names { signals.get(name) == signal }
}

// `line` is none for something that the whole plan lacks.
pub data PlanError { line: Int?, message: Text }

PlanError is Shown {
  fn text(self) -> Text {
    if @line is some(line) { "line {line}: {@message}" } else { @message }
  }
}

// Returns the name of the signal that a train meets as it leaves `from` for `to`, if there's one.
pub fn Plan.signal_between(self, from: Str, take to: Text?) -> Text? {
  @signal_names.get(Signal { from, to })
}

// Reads a plan in the format that README.md describes. Its lines can come in any order, so they're
// read in three passes, each of which needs the ones before it.
pub fn Plan.parse(text: Str) -> Plan fails PlanError {
  passes = Passes.of(text)
  var draft = Draft {}
  for line in passes.tracks {
    draft.add_track(line.words()) catch e { fail line.blame(e) }
  }

  for line in passes.equipment {
    draft.add_equipment(line.words()) catch e { fail line.blame(e) }
  }

  var plan = draft.finish()
  for line in passes.overlaps {
    plan.add_overlap(line.words()) catch e { fail line.blame(e) }
  }

  plan
}

// A plan's lines, by the pass that reads them.
type Passes {
  tracks: List<Line> = [],
  equipment: List<Line> = [],  // The delay, switches and signals, and any line that's unknown.
  overlaps: List<Line> = [],   // These follow the track past switches and signals.
}

fn Passes.of(text: Str) -> Passes {
  var passes = Passes {}
  for index, content in text.trim_prefix("\u{feff}").lines() {
    line = Line { number: index + 1, content }
    keyword = keyword_of(content) else continue
    match keyword {
      "track" => passes.tracks.push(line)
      "overlap" => passes.overlaps.push(line)
      // This may be a spoiled track, which other lines would be blamed for if they were read first.
      _ if keyword.contains("#") => passes.tracks.push(line)
      else => passes.equipment.push(line)
    }
  }

  passes
}

type Line { number: Int, content: Str }

fn Line.words(self) -> List<Str> fails PlanError {
  words_of(@content) catch e { fail mistake(e.message) }
}

fn Line.blame(self, error: PlanError) -> PlanError { PlanError { ..error, line: @number } }

fn Plan.add_overlap(edit self, words: [Str]) {
  [_, name, _, ..] = words else fail mistake("expected overlap SIGNAL SECTION ...")
  signal = @signals.get(name) else fail mistake("there's no signal {name}")
  first = signal.to else fail mistake("signal {name} ends a track, so nothing lies past it")
  if @overlaps.has(name) { fail mistake("signal {name} already has an overlap") }
  if words[2] != first {
    fail mistake("the overlap of signal {name} has to begin with {first}")
  }

  @overlaps[name] = @overlap_steps(signal.from, words[2..])
}

// Returns the steps of a train that comes from `start` and runs through these sections.
fn Plan.overlap_steps(self, start: Str, sections: [Str]) -> List<Step> {
  proved require sections.size > 0 and joins(@neighbors, start, sections[0])
  claim if succeeds {
    result.size == sections.size
      and (every i in 0..result.size { result[i].section == sections[i] })
      and are_distinct(result)
      and is_slide(self, start, result)
  }

  var steps = List<Step>(), seen = Set<Text>()
  for at, section in sections {
    invariant steps.size == at and are_distinct(steps)
    invariant at == 0 or at == sections.size or joins(@neighbors, sections[at - 1], sections[at])
    invariant every i in 0..at { steps[i].section == sections[i] and seen.has(sections[i]) }
    invariant every i in 1..at { is_unsignaled(self, sections[i - 1], sections[i]) }
    invariant every i in 0..at {
      behind = if i == 0 { start } else { sections[i - 1] }
      if i + 1 == sections.size {
        admits(self, behind, steps[i])
      } else {
        steers(self, behind, steps[i], sections[i + 1])
      }
    }

    if seen.has(section) { fail mistake("the overlap runs through {section} twice") }
    seen.add(section)
    from = if at == 0 { start } else { sections[at - 1] }
    if at > 0 and @signal_between(from, section) is some(other) {
      fail mistake("the overlap passes signal {other}")
    }

    step = if sections.get(at + 1) is some(next) {
      step_through(self, from, section, next)
        else fail mistake("no train can run from {from} through {section} to {next}")
    } else {
      step_into(self, from, section)
    }

    steps.push(step)
  }

  steps
}

type Draft {
  delay: Delay? = none,
  neighbors: Map<Text, List<Text>> = Map(),
  switches: Map<Text, Switch> = Map(),
  switch_names: Set<Text> = Set(),
  signals: Map<Text, Signal> = Map(),
  signal_names: Map<Signal, Text> = Map(),
}
  claim tracks_fit(@neighbors)
  claim switches_fit(@neighbors, @switches)
  claim signals_fit(@neighbors, @signals)
  claim is_index_of(@signal_names, @signals)

fn mistake(take message: Text) -> PlanError { PlanError { line: none, message } }

fn Draft.add_track(edit self, words: [Str]) {
  // A track that came later could run on past a signal that was put at its end.
  proved require @signals.is_empty()
  claim @signals.is_empty()

  if words is not ["track", _, ..] { fail mistake("expected track SECTION SECTION ...") }
  sections = words[1..]
  for section in sections { _ = @neighbors.get_or_insert(section, []) }
  for at in 1..sections.size { @join(sections[at - 1], sections[at]) }
}

fn Draft.join(edit self, left: Str, right: Str) {
  proved require @signals.is_empty()

  if left == right { fail mistake("{left} can't join itself") }
  @check_room(left, right)
  @check_room(right, left)
  @neighbors[left].push(right)
  @neighbors[right].push(left)
}

fn Draft.check_room(self, section: Str, neighbor: Str) {
  neighbors = @neighbors[section]
  if neighbors.has(neighbor) { fail mistake("{section} already joins {neighbor}") }
  if neighbors.size == 3 {
    fail mistake("{section} joins more than three sections: give each switch its own section")
  }
}

fn Draft.add_equipment(edit self, words: [Str]) {
  match words {
    ["delay", length] => @set_delay(length)
    ["switch", name, "in", section, "toe", toe, "normal", normal, "reverse", reverse] => {
      @add_switch(section, Switch { name, toe, normal, reverse })
    }
    ["signal", name, "from", from, "to", to] => @add_signal(name, Signal { from, to })
    ["signal", name, "ends", from] => @add_signal(name, Signal { from, to: none })
    else => fail mistake("expected {usage(words[0])}")
  }
}

table usage(keyword: Str) -> Str {
  "delay"  => "delay DURATION"
  "switch" => "switch NAME in SECTION toe SECTION normal SECTION reverse SECTION"
  "signal" => "signal NAME from SECTION to SECTION, or signal NAME ends SECTION"
  else     => "delay, track, switch, signal or overlap"
}

fn Draft.set_delay(edit self, length: Str) {
  if @delay is not none { fail mistake("the delay is given twice") }
  duration = time.parse_duration(length) else fail mistake("expected a delay such as 90s or 2m")
  delay = Delay.of(duration) else fail mistake("the delay has to be more than zero")
  @delay = delay
}

fn Draft.neighbors_of(self, section: Str) -> [Text] {
  @neighbors.get(section) else fail mistake("no track has a section {section}")
}

fn Draft.check_joined(self, section: Str, neighbor: Str) {
  if not @neighbors_of(section).has(neighbor) { fail mistake("{section} doesn't join {neighbor}") }
}

fn Draft.add_switch(edit self, section: Str, take switch: Switch) {
  if @switch_names.has(switch.name) { fail mistake("there's already a switch {switch.name}") }
  if @switches.has(section) { fail mistake("{section} already has a switch") }
  @check_joined(section, switch.toe)
  @check_joined(section, switch.normal)
  @check_joined(section, switch.reverse)
  if switch.toe == switch.normal
      or switch.toe == switch.reverse
      or switch.normal == switch.reverse {
    fail mistake("toe, normal and reverse have to be three different sections")
  }

  @switch_names.add(switch.name)
  @switches[section] = switch
}

fn Draft.add_signal(edit self, name: Str, take signal: Signal) {
  if @signals.has(name) { fail mistake("there's already a signal {name}") }
  if signal.to is some(to) {
    @check_joined(signal.from, to)
  } else if @neighbors_of(signal.from).size > 1 {
    fail mistake("{signal.from} isn't the end of a track")
  }

  if @signal_names.get(signal) is some(other) {
    fail mistake("signal {other} already stands there")
  }

  @signal_names[signal] = name
  @signals[name] = signal
}

fn Draft.finish(take self) -> Plan {
  for section, neighbors in @neighbors {
    if neighbors.size == 3 and not @switches.has(section) {
      fail mistake("{section} joins three sections, so it needs a switch")
    }
  }

  delay = @delay else fail mistake("the plan needs a delay, such as: delay 2m")
  Plan {
    delay,
    neighbors: @neighbors,
    switches: @switches,
    signals: @signals,
    signal_names: @signal_names,
  }
}
