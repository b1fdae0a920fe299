// The state machine of one route, from when it's set until it holds nothing. Its commands are
// detect, cancel, set_again, reset and wait.
part lock_faults, lock_rules, lock_promises

import ./event { Event, Change, Fault, Refusal }
import ./plan { Delay }
import ./route { Position, Route, RouteName, Step }

pub type Phase =
  // The route is waiting for a train. In every other phase its signal is at stop. Once a train has
  // approached, that's remembered, so that a flicker of the approach can't cut the delay out.
  | green(is_approached: Bool)
  | canceled(left: Delay)  // A train may be too close to stop, so the route is still held.
  // A train has entered this many sections. The one past the exit signal counts too.
  | following(reached: Int)
  | faulty                 // The detectors can't be trusted, so nothing is freed.
  | settling(left: Delay)  // The route is released if none of its detectors changes for this long.
  | released

pub type Overlap =
  | absent  // The exit signal has none, or it has been freed.
  | reserved
  | ending(left: Delay)  // The train is in the last section, and has this long to come to a stand.

pub type Lock {
  pub readonly route: Route,
  pub readonly freed: Size,  // The route holds its sections from this number on.
  pub readonly phase: Phase,
  // The sections that gave the route a fault though it doesn't hold them. A train may be on one
  // whatever its detector says, so they're kept out of use until the route is released.
  pub readonly suspects: List<Text> = [],
  // The approach was occupied or in doubt when the train entered, and the train hasn't been seen to
  // leave it.
  pub readonly has_tail: Bool = false,
  pub readonly overlap: Overlap,
}
  claim @freed <= @route.steps.size
  claim (@freed == @route.steps.size) == (@phase is :released)
  claim if @awaits_train() { @freed == 0 }
  claim not @is_watching() or @suspects.is_empty()
  claim if @has_tail { @phase is :following(_) and @freed == 0 }
  claim if @phase is :following(reached) {
    @freed < reached <= @route.steps.size + if @route.beyond is none { 0 } else { 1 }
  }

  // On a ring, the section beyond may be one of the route's own, and counts only once it's freed.
  claim if @phase is :following(reached) and reached > @route.steps.size {
    every i in @freed..@route.steps.size { @route.beyond?.section != @route.steps[i].section }
  }

  // A route has its overlap for as long as it waits for a train, and never once the train has left.
  claim not @route.overlaps_itself()
  claim if @overlap is :absent {
    @route.overlap.is_empty() or not @awaits_train()
  } else {
    not @route.overlap.is_empty() and @phase is not :released and @reached() <= @route.steps.size
  }

  claim (@overlap is :ending(_)) == (@overlap is not :absent and @reached() == @route.steps.size)

  // An overlap is never taken back. Short of a release, it's never freed after a fault, or in front
  // of a train that has yet to reach the last section.
  claim every method {
    (@overlap is :absent) == (old @overlap is :absent)
      or (@overlap is :absent
        and (@phase is :released or (old self).reached() == @route.steps.size))
  }

  // A route never takes a section back, and only setting it again turns its signal green.
  claim every method { @route == old @route and @freed >= old @freed }
  claim every method except [set_again] { not @is_green() or (old self).is_green() }

  // It never waits for a train again once one has entered it, or it has had a fault.
  claim every method { not @awaits_train() or (old self).awaits_train() }

  // Nor does it forget a suspect.
  claim every method { (old @suspects).is_prefix_of(@suspects) }

pub type Elapsed = Duration where it >= 0s

// A detector's change, with how that section's switch lies and which route holds it.
pub data Detection {
  section: Text,
  is_occupied: Bool,
  position: Position,
  holder: RouteName?,
  is_awaited: Bool = false,            // The holder awaits a train.
  is_approach_in_doubt: Bool = false,  // That's the holder's approach.
  fouled_signal: Text? = none,         // The change fouls this signal's overlap.
}

// What a route tells the interlocking. A route can't know whether letting go of a section unlocks
// the switch there, so unlock.stet makes the events for that.
pub type Report =
  | event(Event)
  | let_go(route: RouteName, step: Step)
  | let_go_of_overlap(route: RouteName, steps: List<Step>)

pub fn Lock.new(take route: Route, is_approached: Bool) -> Lock {
  proved require not route.overlaps_itself()

  overlap: Overlap = if route.overlap.is_empty() { :absent } else { :reserved }
  Lock { route, freed: 0, phase: :green(is_approached), overlap }
}

pub fn Lock.is_green(self) -> Bool { @phase is :green(_) }

pub fn Lock.is_canceled(self) -> Bool { @phase is :canceled(_) }

// Whether the route is green or canceled, so that a train may still take it.
pub fn Lock.awaits_train(self) -> Bool {
  // The code and the claims both rely on this, so it has a claim of its own.
  claim result == (@is_green() or @is_canceled())

  @phase is :green(_) | :canceled(_)
}

// Whether every detection so far has fitted a train that runs along the route.
pub fn Lock.is_watching(self) -> Bool { @awaits_train() or @phase is :following(_) }

// Returns how long it is until the route is released, if its delay is running.
pub fn Lock.time_left(self) -> Delay? {
  if @phase is :canceled(left) | :settling(left) { left } else { none }
}

pub fn Lock.holds(self, section: Str) -> Bool {
  claim result == any i in @freed..@route.steps.size { @route.steps[i].section == section }

  @place_of(section) is not none
}

// Whether the section is in the route's overlap, and that hasn't been freed.
pub fn Lock.reserves(self, section: Str) -> Bool {
  claim result
    == (@overlap is not :absent and any step in @route.overlap { step.section == section })

  @overlap is not :absent and @route.overlap.any(step => step.section == section)
}

// Whether the route's overlap locks a switch in this section.
pub fn Lock.overlap_locks(self, section: Str) -> Bool {
  @overlap is not :absent
    and @route.overlap.any(step => step.section == section and step.setting is not none)
}

// Whether the route keeps every other route off this section.
pub fn Lock.guards(self, section: Str) -> Bool { @holds(section) or @suspects.has(section) }

// Returns where a section comes in the route, if the route still holds it.
fn Lock.place_of(self, section: Str) -> Int? {
  claim if result is some(at) {
    @freed <= at < @route.steps.size and @route.steps[at].section == section
  }

  claim if result is none {
    every i in @freed..@route.steps.size { @route.steps[i].section != section }
  }

  for at in @freed..@route.steps.size {
    if @route.steps[at].section == section { return at }
  }

  none
}

// Takes in a detector's change. `occupied` has the sections that were occupied before it.
// `is_disputed` says that some route disputes it, so that it can't count as a train moving.
pub fn Lock.detect(
  edit self,
  detection: Detection,
  occupied: Set<Text>,
  is_disputed: Bool,
  delay: Delay,
  edit reports: List<Report>,
) {
  // lock_promises.stet spells out each of these.
  spec seen = Sighting { was: old self, detection, occupied, is_disputed }

  claim @counts_train_in_order(seen)
  claim @keeps_up_with_detectors(seen)
  claim @frees_exactly_behind_train(seen)
  claim @remembers_tail(seen)
  claim @frees_nothing_over_tail(seen)
  claim @finds_exactly_five_faults(seen)
  claim @keeps_glitch_out_of_use(seen)
  claim @disputes_its_own_faults(seen)
  claim @stays_put_if_disputed(seen)
  claim @ends_overlap_when_due(seen, delay)
  claim @remembers_approach(seen)
  claim @never_shortens_delay(seen, delay)
  claim @ignores_other_sections(seen)

  section = detection.section
  place = @place_of(section)
  found = @fault_in(detection, place, occupied, is_disputed)
  if @is_green() and (place is not none or found is not none) {
    @report(:signal_stop, edit reports)
  }

  if found is some(fault) {
    @fault(section, fault, edit reports)
  } else if place is some(at) and @is_watching() {
    @follow(at, detection, occupied, delay, edit reports)
  } else if @runs_on(detection) and not is_disputed {
    @report(:ran_on(section), edit reports)
    free_overlap(@route, edit @overlap, edit reports)
    @phase = :following(@route.steps.size + 1)
  } else if @phase == :green(false) and detection.is_occupied and section == @route.approach {
    @phase = :green(true)
    @report(:approach_locked(section), edit reports)
  } else if @has_tail
      and not detection.is_occupied
      and section == @route.approach
      and not is_disputed {
    @has_tail = false
  }
}

// Whether the whole train is in the route's last section, and the track ends there.
fn Lock.is_at_track_end(self) -> Bool {
  @route.beyond is none and @phase is :following(_) and @freed == @route.steps.size - 1
}

// Whether this could be the train running on from the last section. If the switch there lies the
// other way, or the section is held for an oncoming train, then what's detected is some other
// train.
fn Lock.runs_on(self, detection: Detection) -> Bool {
  beyond = @route.beyond else return false
  detection.is_occupied
    and @phase == :following(@route.steps.size)
    and beyond.section == detection.section
    and (beyond.setting is none or beyond.setting?.position == detection.position)
    and (detection.holder is none or detection.holder?.entry == @route.name.exit)
}

// The train has entered or left the section number `at`, in the proper order.
fn Lock.follow(
  edit self,
  at: Int,
  detection: Detection,
  occupied: Set<Text>,
  delay: Delay,
  edit reports: List<Report>,
) {
  proved require @is_watching() and @freed <= at < @route.steps.size
  proved require not detection.is_occupied or at == @reached()
  proved require detection.is_occupied
    or (at == @freed and (@reached() > at + 1 or @is_at_track_end()))

  section = @route.steps[at].section
  if at == 0 {
    @has_tail =
      detection.is_occupied and (occupied.has(@route.approach) or detection.is_approach_in_doubt)
  }

  if detection.is_occupied {
    // If the route was canceled, that ends its delay, and it's freed behind the train instead.
    @phase = :following(at + 1)
    if at + 1 == @route.steps.size and @overlap is :reserved { @overlap = :ending(delay) }
    @report(:entered(section), edit reports)
  } else if @is_at_track_end() {
    // No next section can confirm that the train has gone, so the delay rules out a flicker.
    @phase = :settling(delay)
    @report(:held_at_track_end(section, delay), edit reports)
  } else {
    @free_up_to(at + 1, edit reports)
  }
}

// Puts the signal to stop, and releases the route at once unless a train may be in front of it.
pub fn Lock.cancel(edit self, is_approach_in_doubt: Bool, delay: Delay, edit reports: List<Report>)
    fails Refusal {
  claim succeeds == (old self).is_green()
  claim if fails { self == old self }
  claim if old @phase == :green(true) { @phase == :canceled(delay) }
  claim if old @phase == :green(false) {
    if is_approach_in_doubt { @phase == :canceled(delay) } else { @phase is :released }
  }

  is_approached = match @phase {
    :green(is_approached) => is_approached
    :canceled(left) | :settling(left) => fail :already_ending(left)
    :following(_) => fail :train_in_route
    :faulty => fail :faulty
    :released => fail :not_set
  }

  @report(:signal_stop, edit reports)
  if is_approached {
    @phase = :canceled(delay)
    @report(:held_for_approach(@route.approach, delay), edit reports)
  } else if is_approach_in_doubt {
    @phase = :canceled(delay)
    @report(:held_for_doubt(@route.approach, delay), edit reports)
  } else {
    @free_up_to(@route.steps.size, edit reports)
  }
}

// Undoes a cancel. The train that the route was held for still counts as approaching, whatever the
// approach shows now, or a dropout there would let a second cancel skip the delay.
pub fn Lock.set_again(edit self) -> List<Event> {
  proved require @is_canceled()

  @phase = :green(true)
  [@event(:set_again), @event(:signal_green), @event(:approach_locked(@route.approach))]
}

// Starts the delay after which a faulty route is released.
pub fn Lock.reset(edit self, occupied: Set<Text>, delay: Delay) -> List<Event> fails Refusal {
  claim succeeds == (old @phase is :faulty and (old self).is_clear_up_to_last(occupied))
  claim if fails { self == old self } else { @phase == :settling(delay) and @freed == old @freed }

  if @phase is :settling(left) { fail :already_ending(left) }
  if @phase is not :faulty { fail :no_fault }

  // A train may stand in the last section, since there's nothing of the route ahead of it.
  for at in 0..@route.steps.size - 1 {
    section = @route.steps[at].section
    if occupied.has(section) and (at >= @freed or @suspects.has(section)) {
      fail :occupied(section)
    }
  }

  @phase = :settling(delay)
  [@event(:reset(delay))]
}

// Counts down the route's delay and its overlap's, and frees whichever has run out.
pub fn Lock.wait(edit self, elapsed: Elapsed, edit reports: List<Report>) {
  // Time only counts a delay down, and releases the route exactly when none of it is left.
  claim match (old self).time_left() {
    none => @is_same_but_for_overlap(old self)
    some(left) if left > elapsed => @time_left() == left - elapsed and @freed == old @freed
    some(_) => @phase is :released
  }

  claim if @time_left() is not none { (@phase is :canceled(_)) == (old @phase is :canceled(_)) }

  // The same goes for the overlap's countdown.
  claim @overlap == match old @overlap {
    :ending(left) if left > elapsed => :ending(left - elapsed)
    :reserved if @phase is not :released => :reserved
    else => :absent
  }

  match @overlap {
    :ending(left) if left > elapsed => @overlap = :ending(left - elapsed)
    :ending(_) => free_overlap(@route, edit @overlap, edit reports)
    :absent | :reserved => {}
  }

  left = @time_left() else return
  if left > elapsed {
    @phase = if @phase is :canceled(_) {
      :canceled(left - elapsed)
    } else {
      :settling(left - elapsed)
    }
  } else {
    @report(:delay_ended, edit reports)
    @free_up_to(@route.steps.size, edit reports)
  }
}

// This is the only place where a section is freed.
fn Lock.free_up_to(edit self, end: Size, edit reports: List<Report>) {
  proved require end == @route.steps.size
    or (@phase is :following(reached) and @freed <= end < reached and end < @route.steps.size)
  proved require not @has_tail

  for at in @freed..end { reports.push(:let_go(@route.name, @route.steps[at])) }
  @freed = end
  if end == @route.steps.size {
    free_overlap(@route, edit @overlap, edit reports)
    @phase = :released
    @report(:released, edit reports)
  }
}

// This is the only place where an overlap is freed.
fn free_overlap(route: Route, edit overlap: Overlap, edit reports: List<Report>) {
  if overlap is :absent { return }
  overlap = :absent
  reports.push(:let_go_of_overlap(route.name, route.overlap))
}

fn Lock.fault(edit self, section: Str, take fault: Fault, edit reports: List<Report>) {
  proved require @phase is not :released

  @phase = :faulty
  @has_tail = false
  if @overlap is :ending(_) { @overlap = :reserved }
  if not @guards(section) { @suspects.push(section) }
  @report(:fault(fault), edit reports)
}

fn Lock.report(self, take change: Change, edit reports: List<Report>) {
  reports.push(:event(@event(change)))
}

fn Lock.event(self, take change: Change) -> Event { Event { route: @route.name, change } }
