// The interlocking: it takes commands and detector changes, and returns what each one caused. Its
// commands are request, detect, cancel, reset and wait, and each begins with what it promises.
// interlocking_rules.stet defines the terms that those claims use.
part interlocking_rules, detect_promises, interlocking_proofs, overlap_proofs, detect_proofs

import ./event { Event, Refusal }
import ./lock { Detection, Elapsed, Lock, Overlap, Phase, Report, could_run_on, may_free }
import ./plan { Delay, Plan }
import ./route { Position, Route, RouteName, Step, are_distinct }
import ./route_rules { admits, fits, is_onward, is_overlap, is_run, is_slide, steers }
import ./unlock

pub type Interlocking {
  pub readonly plan: Plan,
  pub readonly locks: List<Lock> = [],  // The routes that hold anything, oldest first.
  pub readonly occupied: Set<Text> = Set(),
  reversed: Set<Text> = Set(),  // The sections whose switches lie reverse.
}
  claim every lock in @locks { lock.phase is not :released }

  // Every route that's set follows the track from its entry signal to its exit signal.
  claim every lock in @locks { fits(lock.route, @plan) }

  // Two routes never hold the same section.
  claim every i, a in @locks {
    every j, b in @locks { i == j or are_apart(a, b) }
  }

  // No route that's green, or is following a train, holds a section whose detector is suspect.
  claim every a in @locks {
    every b in @locks {
      not a.is_watching() or every section in b.suspects { not a.holds(section) }
    }
  }

  // Every switch that a route holds lies the way that the route needs.
  claim every lock in @locks { is_lined_up(lock, @reversed) }

  // A signal is green only while its route is empty, and a route that's following a train has the
  // same idea of where it is as the detectors do.
  claim every lock in @locks { lock.matches(@occupied) }
  claim every lock in @locks { lock.matches_beyond(@occupied) }

  // An overlap shares no section with another, and none with any route but an onward one.
  claim every i, a in @locks {
    every j, b in @locks { i == j or keeps_off_overlap(b, a) }
  }

  // Its switches lie the way that it needs. Until its route has a fault, it's empty, with no
  // suspect.
  claim every lock in @locks { is_overlap_lined_up(lock, @reversed) }
  claim every lock in @locks { lock.matches_overlap(@occupied) }
  claim every a in @locks {
    every b in @locks {
      not a.is_watching() or every section in b.suspects { not a.reserves(section) }
    }
  }

  // When a delay ends, no train is part of the way along the route that's released.
  claim every lock in @locks {
    lock.time_left() is none or lock.is_clear_up_to_last(@occupied)
  }

  // A green route knows of a train that's in front of its signal.
  claim every lock in @locks {
    if lock.is_green() and @occupied.has(lock.route.approach) { lock.phase == :green(true) }
  }

  // The plan never changes, and only a detector changes where the trains are.
  claim every method { identical(@plan, old @plan) }
  claim every method except [detect] { identical(@occupied, old @occupied) }

  // Only a request takes hold of a section.
  claim every method except [request] {
    every section: Text { not @is_held(section) or (old self).is_held(section) }
  }

  // Only a detection makes a section suspect.
  claim every method except [detect] {
    every section: Text { not @is_suspect(section) or (old self).is_suspect(section) }
  }

  // Only a request turns a signal green.
  claim every method except [request] {
    every signal: Text { not @is_green(signal) or (old self).is_green(signal) }
  }

  // Once a train has entered a route or it has had a fault, it's neither green nor canceled, and
  // stays that way until it's released.
  claim every method { revives_none(old @locks, @locks) }

  // A switch never moves while a route holds it, a train is on it or its detector is suspect.
  claim every method {
    every section: Text {
      if not (old self).is_free(section) {
        @position_in(section) == (old self).position_in(section)
      }
    }
  }

  // Nor does one that an overlap locks.
  claim every method {
    every lock in old @locks { is_overlap_lined_up(lock, @reversed) }
  }

// At the start every section is empty, every switch lies normal and every signal is at stop.
pub fn Interlocking.new(take plan: Plan) -> Interlocking {
  claim identical(result.plan, old plan) and result.locks.is_empty() and result.occupied.is_empty()
  claim every section: Text { result.position_in(section) == :normal }

  Interlocking { plan }
}

pub fn Interlocking.is_green(self, signal: Str) -> Bool {
  @locks.any(lock => lock.is_green() and lock.route.name.entry == signal)
}

pub fn Interlocking.is_held(self, section: Str) -> Bool { @locks.any(lock => lock.holds(section)) }

pub fn Interlocking.holder(self, section: Str) -> RouteName? {
  @locks.first_where(lock => lock.holds(section))?.route.name
}

// Returns a route that keeps this section out of use, since its detector gave the route a fault.
pub fn Interlocking.suspected_by(self, section: Str) -> RouteName? {
  @locks.first_where(lock => lock.suspects.has(section))?.route.name
}

// Returns the route that has this section in its overlap.
pub fn Interlocking.overlap_holder(self, section: Str) -> RouteName? {
  @locks.first_where(lock => lock.reserves(section))?.route.name
}

// Whether a route or an overlap keeps the switch in this section from moving.
pub fn Interlocking.is_locked(self, section: Str) -> Bool { unlock.is_locked(@locks, section) }

// Returns how the switch in this section lies. A section without one counts as normal.
pub fn Interlocking.position_in(self, section: Str) -> Position {
  if @reversed.has(section) { :reverse } else { :normal }
}

// Reserves the route and its overlap, moves and locks their switches, and turns its signal green.
// A canceled route that's still counting down has all of that already, and is just set again.
pub fn Interlocking.request(edit self, name: RouteName) -> List<Event> fails Refusal {
  spec is_again = any lock in old @locks { lock.route.name == name and lock.phase is :canceled(_) }

  claim if fails { identical(self, old self) }
  claim if succeeds { @is_green(name.entry) }

  // A canceled route can always be set again. That moves no switch and changes only the route's
  // phase, which remembers the train, so that a second cancel takes the whole delay.
  claim if is_again {
    succeeds
      and identical(@reversed, old @reversed)
      and @locks.size == old @locks.size
      and every i, was in old @locks {
        if was.route.name == name {
          @locks[i].phase == :green(true) and @locks[i].is_same_but_for_phase(was)
        } else {
          @locks[i] == was
        }
      }
  }

  // Any other route is set exactly when all of it and its overlap are free and empty, with no
  // suspect.
  claim if Route.find(old @plan, name) returns route {
    is_again
      or (succeeds == (old self).is_available(route) and (fails or @locks.last()?.route == route))
  }

  claim if Route.find(old @plan, name) fails { fails }

  // The new route counts as approached only if a train is there, and moves only its own switches.
  claim if succeeds and not is_again {
    @locks.last() is some(lock)
      and lock.phase == :green(@occupied.has(lock.route.approach))
      and every section: Text {
        lock.holds(section)
          or lock.overlap_locks(section)
          or @position_in(section) == (old self).position_in(section)
      }
  }

  // The routes that were already set stay as they were.
  claim is_again or (old @locks).is_prefix_of(@locks)

  proof routes_differ(self)
  spec before = self
  if @locks.find_where(lock => lock.is_canceled() and lock.route.name == name) is some(at) {
    events = @locks[at].set_again()
    proof overlaps_stay_apart(before, @locks)
    return events
  }

  route = find_route(@plan, name)
  @check_way(route)
  var events: List<Event> = [
    Event { route: name, change: :reserved(route.steps.map(step => step.section)) },
  ]
  line_up(name, route.steps, edit @reversed, edit events)
  if not route.overlap.is_empty() {
    sections = route.overlap.map(step => Text(step.section))
    events.push(Event { route: name, change: :overlap_reserved(sections) })
    line_up(name, route.overlap, edit @reversed, edit events)
  }

  proof shared_switches_lie_right(before, route)
  is_approached = @occupied.has(route.approach)
  events.push(Event { route: name, change: :signal_green })
  if is_approached {
    events.push(Event { route: name, change: :approach_locked(route.approach) })
  }

  @locks.push(Lock.new(route, is_approached))
  events
}

// Fails with the first thing that's in the route's way.
fn Interlocking.check_way(self, route: Route) fails Refusal {
  claim succeeds == @is_available(route)

  if route.overlaps_itself() { fail :doubles_back }
  for step in route.steps {
    if @obstacle(route, step.section, is_in_overlap: false) is some(reason) { fail reason }
  }

  for step in route.overlap {
    if @obstacle(route, step.section, is_in_overlap: true) is some(reason) {
      fail :overlap_not_free(reason)
    }
  }
}

// Returns why a route can't have this section, for itself or for its overlap.
fn Interlocking.obstacle(self, route: Route, section: Str, is_in_overlap: Bool) -> Refusal? {
  claim (result is none)
    == if is_in_overlap { @may_reserve(route, section) } else { @may_hold(route, section) }

  if @locks.first_where(lock => lock.holds(section)) is some(other)
      and not (is_in_overlap and other.is_green() and other.route.is_onward_from(route)) {
    return :held(section, other.route.name)
  }

  if @occupied.has(section) { return :occupied(section) }
  if @suspected_by(section) is some(other) { return :suspect(section, other) }
  if @locks.first_where(lock => lock.reserves(section)) is some(other)
      and (is_in_overlap or not route.is_onward_from(other.route)) {
    return :in_overlap(section, other.route.name)
  }

  none
}

fn find_route(plan: Plan, name: RouteName) -> Route fails Refusal {
  Route.find(plan, name) catch e {
    match e {
      :unknown_signal(signal) => fail :unknown_signal(signal)
      :not_next => fail :not_next
      :doubles_back => fail :doubles_back
    }
  }
}

// This is the only place where a switch moves.
fn line_up(name: RouteName, steps: [Step], edit reversed: Set<Text>, edit events: List<Event>) {
  proved require are_distinct(steps)
  claim every step in steps { lies_right(step, reversed) }
  claim every section: Text {
    reversed.has(section) == (old reversed).has(section)
      or any step in steps { step.section == section and step.setting is not none }
  }

  for step in steps {
    setting = step.setting else continue
    needs_reverse = setting.position == :reverse
    if reversed.has(step.section) != needs_reverse {
      set_member(edit reversed, step.section, needs_reverse)
      events.push(Event { route: name, change: :switch_moved(setting) })
    }

    events.push(Event { route: name, change: :switch_locked(setting) })
  }
}

// Takes a detector's reading. One that repeats what's already known has no effect.
pub fn Interlocking.detect(edit self, section: Str, is_occupied: Bool) -> List<Event>
    fails Refusal {
  spec reading = Reading { was: old self, section, is_occupied }

  claim fails == not old @plan.neighbors.has(section)
  claim if not reading.is_change() { identical(self, old self) }

  // detect_promises.stet spells out each of these.
  claim @records_just(reading)
  claim @frees_exactly_behind_train(reading)
  claim @gives_tails(reading)
  claim @frees_overlap_exactly_onward(reading)
  claim @faults_dropout_beyond(reading)
  claim @faults_return_behind(reading)
  claim @faults_change_in_overlap(reading)
  claim @tells_trains_apart(reading)
  claim @moves_nothing_on_glitch(reading)
  claim @keeps_glitch_out_of_use(reading)

  // Every route is told of every change, so the claims of `Lock.detect` hold for all of them.
  claim if reading.is_change() {
    reported = (old self).detection(section, is_occupied)
    every lock in old @locks {
      told = once_told(lock, reported, old @occupied, (old self).disputes(reported), @plan.delay)
      told.phase is :released or @locks.has(told)
    }
  }

  if not @plan.neighbors.has(section) { fail :unknown_section(section) }
  if @occupied.has(section) == is_occupied { return [] }

  detection = @detection(section, is_occupied)
  is_disputed = @disputes(detection)
  var reports = List<Report>()
  prove is_disputed or detection.fouled_signal is none
  spec before = self
  spec earlier = @locks
  for at, edit lock in @locks {
    invariant every i in 0..at {
      @locks[i] == once_told(earlier[i], detection, @occupied, is_disputed, @plan.delay)
    }

    invariant every i in 0..at { is_told(before, detection, earlier[i], @locks[i]) }

    proof holder_tells_trains_apart(before, section, lock)
    lock.detect(detection, @occupied, is_disputed, @plan.delay, edit reports)
  }

  prove every i in 0..earlier.size {
    @locks[i] == once_told(earlier[i], detection, @occupied, is_disputed, @plan.delay)
  }

  set_member(edit @occupied, section, is_occupied)
  proof routes_keep_up(before, detection, @locks, @occupied)
  spec told_locks = @locks
  events = finish(edit @locks, @plan, reports)
  proof those_left_keep_rules(before, told_locks, @locks)
  proof promises_are_kept(reading, detection, told_locks, self)
  events
}

// Two routes can watch one section, and what either takes for a glitch is no train to the other.
fn Interlocking.disputes(self, detection: Detection) -> Bool {
  claim result == any lock in @locks { lock.disputes(detection, @occupied) }

  @locks.any(lock => lock.disputes(detection, @occupied))
}

fn Interlocking.detection(self, section: Str, is_occupied: Bool) -> Detection {
  // What the routes are told is true.
  claim result.section == section and result.is_occupied == is_occupied
  claim (result.position == :reverse) == @reversed.has(section)
  claim match result.holder {
    none => not @is_held(section)
    some(name) => any lock in @locks { lock.route.name == name and lock.holds(section) }
  }

  claim result.is_awaited == any lock in @locks { lock.holds(section) and lock.awaits_train() }

  claim result.is_approach_in_doubt
    == any lock in @locks { lock.holds(section) and @is_in_doubt(lock.route.approach) }

  claim (result.fouled_signal is not none)
    == (is_occupied and any lock in @locks { lock.is_fouled_in(section) })

  holder = @locks.first_where(lock => lock.holds(section))
  fouled = @locks.first_where(lock => is_occupied and lock.is_fouled_in(section))
  Detection {
    section,
    is_occupied,
    position: @position_in(section),
    holder: holder?.route.name,
    is_awaited: holder is some(onward) and onward.awaits_train(),
    is_approach_in_doubt: holder is some(lock) and @is_approach_in_doubt(lock.route),
    fouled_signal: fouled?.route.name.exit,
  }
}

// Puts the route's signal to stop. The route is released at once, or after the plan's delay if a
// train has approached or the approach is in doubt.
pub fn Interlocking.cancel(edit self, name: RouteName) -> List<Event> fails Refusal {
  claim if fails { identical(self, old self) }

  // A green route can always be canceled, and its signal is then at stop.
  claim succeeds == any lock in old @locks { lock.route.name == name and lock.is_green() }
  claim if succeeds { not @is_green(name.entry) }

  // It touches only a green route of that name. It holds all of it if a train has approached or the
  // approach is in doubt, and otherwise frees all of it.
  claim every lock in old @locks {
    if lock.route.name != name or not lock.is_green() {
      @locks.has(lock)
    } else if lock.phase == :green(true) or (old self).is_in_doubt(lock.route.approach) {
      @keeps(lock, :canceled(@plan.delay))
    } else {
      @has_released(lock)
    }
  }

  proof routes_differ(self)
  spec before = self
  at = @find_lock(name)
  var reports = List<Report>()
  is_approach_in_doubt = @is_approach_in_doubt(@locks[at].route)
  @locks[at].cancel(is_approach_in_doubt, @plan.delay, edit reports)
  spec canceled = @locks
  events = finish(edit @locks, @plan, reports)
  proof those_left_keep_rules(before, canceled, @locks)
  events
}

// Recovers from a fault. The route is released once its detectors have been steady for the delay.
pub fn Interlocking.reset(edit self, name: RouteName) -> List<Event> fails Refusal {
  claim if fails { identical(self, old self) }

  // A faulty route can always be reset, unless a train is part of the way along it.
  claim succeeds == any lock in old @locks {
    lock.route.name == name and lock.phase is :faulty and lock.is_clear_up_to_last(old @occupied)
  }

  // It touches only the route of that name. It starts the delay, and frees nothing yet.
  claim every lock in old @locks {
    if succeeds and lock.route.name == name {
      lock.phase is :faulty and @keeps(lock, :settling(@plan.delay))
    } else {
      @locks.has(lock)
    }
  }

  proof routes_differ(self)
  spec before = self
  at = @find_lock(name)
  events = @locks[at].reset(@occupied, @plan.delay)
  proof overlaps_stay_apart(before, @locks)
  events
}

// Lets time pass. The interlocking has no clock of its own.
pub fn Interlocking.wait(edit self, elapsed: Elapsed) -> List<Event> {
  // A route is left as it was unless its delay is running, and is released exactly when all of that
  // has passed. The same goes for an overlap and its countdown.
  claim every lock in old @locks {
    match lock.phase {
      :canceled(left) if left > elapsed => @keeps(lock, :canceled(left - elapsed))
      :settling(left) if left > elapsed => @keeps(lock, :settling(left - elapsed))
      :canceled(_) | :settling(_) => @has_released(lock)
      else => match lock.overlap {
        :ending(left) if left > elapsed => @changes_overlap(lock, :ending(left - elapsed))
        :ending(_) => @changes_overlap(lock, :absent)
        else => @locks.has(lock)
      }
    }
  }

  var reports = List<Report>()
  spec before = self
  for at, edit lock in @locks {
    invariant every i in 0..at { has_waited(before.locks[i], @locks[i], elapsed) }

    lock.wait(elapsed, edit reports)
  }

  proof suspects_stay_out_of_use(before, elapsed, @locks)
  spec waited = @locks
  events = finish(edit @locks, @plan, reports)
  proof those_left_keep_rules(before, waited, @locks)
  proof released_are_gone(before, elapsed, waited, @locks)
  events
}

// Ends each command that may free something: it drops the released routes, and returns the events.
// It can't be a method, since an interlocking never has a released route.
fn finish(edit locks: List<Lock>, plan: Plan, take reports: List<Report>) -> List<Event> {
  claim locks == (old locks).filter(lock => lock.phase is not :released)

  locks.retain(lock => lock.phase is not :released)
  unlock.events_from(reports, locks, plan)
}

// Whether a train may be in front of this route's signal, whatever the detector there says.
fn Interlocking.is_approach_in_doubt(self, route: Route) -> Bool {
  claim result == @is_in_doubt(route.approach)

  @locks.any(lock => not lock.is_watching() and lock.guards(route.approach))
}

fn Interlocking.find_lock(self, name: RouteName) -> Size fails Refusal {
  if not @plan.signals.has(name.entry) { fail :unknown_signal(name.entry) }
  if not @plan.signals.has(name.exit) { fail :unknown_signal(name.exit) }
  @locks.find_where(lock => lock.route.name == name) else fail :not_set
}

fn set_member(edit sections: Set<Text>, section: Str, is_member: Bool) {
  if is_member { sections.add(section) } else { _ = sections.swap_remove(section) }
}
