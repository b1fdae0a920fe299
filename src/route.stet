// Finds the route from one signal to the next, so that nobody has to write a table of routes.
part route_proofs

import ./plan { Plan, joins }
import ./route_rules { admits, fits, is_onward, is_path, is_run, is_unsignaled, steers }

pub type Position = normal | reverse

// How a switch has to lie.
pub data Setting { switch: Text, position: Position }

// One section of a route, and what the route needs of that section's switch, if it has one. An
// event that frees a step gives the setting only if that unlocks the switch.
pub data Step { section: Text, setting: Setting? = none }

// A route is known by the signals at its two ends.
pub data RouteName { entry: Text, exit: Text }

RouteName is Shown {
  fn text(self) -> Text { "{@entry}-{@exit}" }
}

pub type Route {
  pub readonly name: RouteName,
  pub readonly approach: Text,  // The section in front of the entry signal.
  pub readonly steps: List<Step>,
  // The section past the exit signal, with how its switch has to lie for a train to get there from
  // this route. It's none at the end of a track.
  pub readonly beyond: Step?,
  pub readonly overlap: List<Step>,  // It's empty if the exit signal has none.
}
  claim @steps.size > 0
  claim are_distinct(@steps)
  claim are_distinct(@overlap)
  claim @overlap.is_empty() or @beyond?.section == @overlap[0].section

pub type NoRoute = unknown_signal(Text) | not_next | doubles_back

pub spec fn are_distinct(steps: [Step]) -> Bool {
  every i in 0..steps.size {
    every j in 0..i { steps[i].section != steps[j].section }
  }
}

// Returns the way from the entry signal to the exit signal that passes no other signal facing the
// train, and uses no section twice. Of several, it takes the one with the fewest sections, and then
// the one that goes normal where they first part.
pub fn Route.find(plan: Plan, name: RouteName) -> Route fails NoRoute {
  claim if succeeds { result.name == name and fits(result, plan) }

  // A route is never refused if there's a path that it could take, and none of those is shorter.
  claim every other: List<Step> {
    if is_path(plan, name, other) and are_distinct(other) {
      succeeds and result.steps.size <= other.size
    }
  }

  claim every other: List<Step> {
    if is_path(plan, name, other) { succeeds or fails :doubles_back }
  }

  claim if fails :doubles_back {
    any path: List<Step> { is_path(plan, name, path) and not are_distinct(path) }
  }

  entry = plan.signals.get(name.entry) else fail :unknown_signal(name.entry)
  exit = plan.signals.get(name.exit) else fail :unknown_signal(name.exit)
  first = entry.to else fail :not_next
  steps = shortest_without_repeat(plan, entry.from, first, name.exit, Set()) else {
    if shortest_path(plan, entry.from, first, name.exit, Set()) is none { fail :not_next }
    fail :doubles_back
  }

  beyond = exit.to.map(section => step_into(plan, exit.from, section))
  Route { name, approach: entry.from, steps, beyond, overlap: plan.overlaps.get(name.exit) else [] }
}

// Whether this route starts where the other ends, and runs along the whole of its overlap.
pub fn Route.is_onward_from(self, behind: Route) -> Bool {
  claim result == is_onward(self, behind)

  if @name.entry != behind.name.exit or @steps.size < behind.overlap.size { return false }
  for at, step in behind.overlap {
    if @steps[at].section != step.section { return false }
  }

  true
}

// Whether the route's overlap comes back into its own sections, as it can on a ring.
pub fn Route.overlaps_itself(self) -> Bool {
  claim result == any ahead in @overlap {
    any step in @steps { step.section == ahead.section }
  }

  @overlap.any(ahead => @steps.any(step => step.section == ahead.section))
}

// A section, and the one that a train leaves it for.
type Departure = (Text, Text?)

// Around a reversing loop, a path comes back through its own switch, which can't lie both ways. A
// route leaves that section only once, so the search is tried again without each way out of it.
// That doubles the work for each such shortcut along one route.
fn shortest_without_repeat(
  plan: Plan,
  approach: Str,
  first: Str,
  exit: Str,
  barred: Set<Departure>,
) -> List<Step>? {
  spec goal = Goal { plan, approach, first, exit, barred }

  proved require joins(plan.neighbors, approach, first)
  claim if result is some(steps) { goal.is_met_by(steps) and are_distinct(steps) }
  claim every other: List<Step> {
    if goal.is_met_by(other) and goal.allows(other) and are_distinct(other) {
      result is some(steps) and steps.size <= other.size
    }
  }

  steps = try shortest_path(plan, approach, first, exit, barred)
  (early, late) = first_repeat(steps) else return steps
  section = steps[early].section
  out: Text? = steps[early + 1].section
  back = steps.get(late + 1)?.section else plan.signals[exit].to
  if out == back {
    panic("a shortest path never leaves a section the same way twice")
  }

  without_out = barred.union(Set.of([(section, out)]))
  without_back = barred.union(Set.of([(section, back)]))
  one = shortest_without_repeat(plan, approach, first, exit, without_out)
  other = shortest_without_repeat(plan, approach, first, exit, without_back)
  if one is some(a) and other is some(b) and rank(b) < rank(a) { other } else { one else other }
}

// Orders paths by their length, and then puts normal before reverse.
fn rank(steps: [Step]) -> (Size, List<Bool>) {
  (steps.size, steps.map(step => step.setting?.position == :reverse))
}

// Returns the first step whose section is used again, and the last that uses it. Starting from the
// first rules out all of a detour at once, however many paths it has.
fn first_repeat(steps: [Step]) -> (Size, Size)? {
  claim (result is none) == are_distinct(steps)
  claim if result is some((early, late)) {
    early < late < steps.size and steps[early].section == steps[late].section
  }

  var last_uses = Map<Text, Size>()
  for at, step in steps {
    invariant every section, last in last_uses { last < at and steps[last].section == section }
    invariant every i in 0..at { last_uses.get(steps[i].section) is some(last) and last >= i }

    last_uses[step.section] = at
  }

  for at, step in steps {
    if last_uses[step.section] != at { return (at, last_uses[step.section]) }
  }

  none
}

// One way through a section. `to` is none at the end of a track.
data Way { step: Step, to: Text? }

// Returns the ways on for a train that enters `section` from `from`, with the normal one first.
fn ways_through(plan: Plan, from: Str, section: Str) -> List<Way> {
  proved require joins(plan.neighbors, from, section)
  claim every way: Way { result.has(way) == is_way(plan, from, section, way) }

  switch = plan.switches.get(section) else {
    other = plan.neighbors[section].first_where(neighbor => neighbor != from)
    return [Way { step: Step { section }, to: other }]
  }

  normal = Step { section, setting: Setting { switch: switch.name, position: :normal } }
  reverse = Step { section, setting: Setting { switch: switch.name, position: :reverse } }
  if from == switch.toe {
    [Way { step: normal, to: switch.normal }, Way { step: reverse, to: switch.reverse }]
  } else {
    [Way { step: if from == switch.normal { normal } else { reverse }, to: switch.toe }]
  }
}

// Returns the step that takes a train from `from` through `section` to `to`, if it can go that way.
pub fn step_through(plan: Plan, from: Str, section: Str, to: Str) -> Step? {
  proved require joins(plan.neighbors, from, section)
  claim if result is some(step) { step.section == section and steers(plan, from, step, to) }

  ways_through(plan, from, section).first_where(way => way.to == to)?.step
}

// A train can enter a switch at its toe whichever way it lies, so that needs no setting.
pub fn step_into(plan: Plan, from: Str, section: Str) -> Step {
  proved require joins(plan.neighbors, from, section)
  claim result.section == section and admits(plan, from, result)

  if ways_through(plan, from, section) is [only] { only.step } else { Step { section } }
}

// The search entered `section` from `from`. `before` is the visit before that, and the step taken.
type Visit { from: Text, section: Text, before: (Size, Step)? }

// Searches breadth first, so a plan with very many paths takes no longer than it takes to read.
fn shortest_path(
  plan: Plan,
  approach: Str,
  first: Str,
  exit: Str,
  barred: Set<Departure>,
) -> List<Step>? {
  spec goal = Goal { plan, approach, first, exit, barred }

  proved require joins(plan.neighbors, approach, first)
  claim if result is some(steps) { goal.is_met_by(steps) }
  claim every other: List<Step> {
    if goal.is_met_by(other) and goal.allows(other) {
      result is some(steps) and steps.size <= other.size
    }
  }

  var visits: List<Visit> = [Visit { from: approach, section: first, before: none }]
  var crossed = Set<(Text, Text)>(), at: Size = 0
  spec var depths: [Int] = [0]
  while at < visits.size {
    // Every visit lies on a proper path from the start, and they're queued in order of depth.
    invariant goal.are_sound(visits) and goal.are_nearest_first(visits, depths, at)
    invariant are_visited(crossed, visits) and goal.are_explored(visits, depths, at)

    spec current = visits[at]
    ways = ways_through(plan, visits[at].from, visits[at].section)
    for tried, way in ways {
      invariant at < visits.size and visits[at] == current
      invariant goal.are_sound(visits) and goal.are_nearest_first(visits, depths, at)
      invariant are_visited(crossed, visits) and goal.are_explored(visits, depths, at)
      invariant every i in 0..tried { goal.is_tried(visits, depths, depths[at], ways[i]) }

      section = way.step.section
      if barred.has((section, way.to)) { continue }
      if plan.signal_between(section, way.to) is some(signal) {
        proof trail_is_run(goal, visits, at, way.step, way.to)
        proof none_is_shorter(goal, visits, depths, at)
        proof trail_has_depth(goal, visits, depths, at, at)
        if signal == exit { return steps_before(visits, at) + [way.step] }
      } else if way.to is some(next) and not crossed.has((section, next)) {
        crossed.add((section, next))
        visits.push(Visit { from: section, section: next, before: (at, way.step) })
        spec depths = depths + [depths[at] + 1]
      }
    }

    at += 1
  }

  proof none_is_shorter(goal, visits, depths, at)
  none
}

fn steps_before(visits: [Visit], last: Size) -> List<Step> {
  proved require every i, visit in visits { visit.before is not some(link) or link.0 < i }
  claim result == trail(visits, last)

  var steps = List<Step>(), at = last
  while visits[at].before is some((earlier, step)) {
    invariant trail(visits, at) + steps.reversed() == trail(visits, last)

    steps.push(step)
    at = earlier
  }

  steps.reverse()
  steps
}
