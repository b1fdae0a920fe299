// Which changes are faults for a route.
part of lock

// Returns the fault that a change gives the route, if it gives one. Each of README.md's five kinds
// has a function here, in the same order. `place` is the section's number, if the route holds it.
fn Lock.fault_in(
  self,
  detection: Detection,
  place: Int?,
  occupied: Set<Text>,
  is_disputed: Bool,
) -> Fault? {
  @overlap_is_entered(detection, place)
    else @overlap_stirs(detection)
    else @out_of_turn(detection, place, occupied, is_disputed)
    else @beyond_drops_out(detection)
    else @rear_comes_back(detection)
}

// Something enters the overlap of a route that's watching, and isn't its train going on into an
// onward route that's waiting for it.
fn Lock.overlap_is_entered(self, detection: Detection, place: Int?) -> Fault? {
  section = detection.section
  if not detection.is_occupied { return none }

  // A route that holds the section can only be the onward one, and the overlap is the route
  // behind's.
  if place is not none {
    return :occupied_in_overlap(section, try detection.fouled_signal)
  }

  if not (@is_watching() and @reserves(section)) { return none }
  if @is_fouled_in(section) { return :occupied_in_overlap(section, @route.name.exit) }
  if detection.is_awaited and @runs_on(detection) { return none }
  :passed_at_stop(section, @route.name.exit)
}

// The overlap of a route that's faulty or being reset changes, with no onward route to explain it.
fn Lock.overlap_stirs(self, detection: Detection) -> Fault? {
  section = detection.section
  if @is_watching() or detection.holder is not none or not @reserves(section) { return none }
  if @phase is :settling(_) { return :unsettled(section) }
  if @suspects.has(section) { return none }  // It has been reported already.
  if detection.is_occupied { return :occupied_in_overlap(section, @route.name.exit) }
  :emptied_in_overlap(section, @route.name.exit)
}

// A section that the route holds or suspects changes, and that's neither the train's front entering
// the next section nor its rear leaving one. A route that's already faulty doesn't report that.
fn Lock.out_of_turn(
  self,
  detection: Detection,
  place: Int?,
  occupied: Set<Text>,
  is_disputed: Bool,
) -> Fault? {
  section = detection.section
  if @phase is :settling(_) and (place is not none or @suspects.has(section)) {
    return :unsettled(section)
  }

  at = try place
  if not @is_watching() { return none }
  reached = if @phase is :following(count) { count } else { 0 }
  if detection.is_occupied {
    if at != reached { return :occupied_early(section) }
  } else {
    // A tail is remembered while the approach may be falsely empty, and counts if it shows again.
    is_tail_seen = @has_tail and occupied.has(@route.approach)
    if at != @freed or is_tail_seen { return :emptied_ahead(section) }
    if reached <= at + 1 and not @is_at_track_end() { return :emptied_early(section) }
  }

  // This looks like the train's rear moving on, but the route behind still has its tail.
  if is_disputed { :emptied_ahead(section) } else { none }
}

// The section past the exit signal empties before the last section does. Until the train is seen
// there, it can only be emptying behind an earlier train.
fn Lock.beyond_drops_out(self, detection: Detection) -> Fault? {
  drops_out = not detection.is_occupied
    and @phase is :following(reached)
    and reached > @route.steps.size
    and @route.beyond?.section == detection.section
  if drops_out { :emptied_ahead(detection.section) } else { none }
}

// The section that was freed last is occupied again, with no other route to explain it, and the
// train can't have come around to it. If it's a suspect, that has been reported already.
fn Lock.rear_comes_back(self, detection: Detection) -> Fault? {
  comes_back = detection.is_occupied
    and detection.holder is none
    and 0 < @freed < @route.steps.size
    and @route.steps[@freed - 1].section == detection.section
    and not @runs_on(detection)
    and not @suspects.has(detection.section)
  if comes_back { :occupied_again(detection.section) } else { none }
}

// A route disputes a change that's a fault for it, or that's in a section which it holds or
// suspects while it's faulty. That's about one change, whereas a section stays in doubt until a
// release.
pub fn Lock.disputes(self, detection: Detection, occupied: Set<Text>) -> Bool {
  // The claims of `detect` say what it disputes in every other phase.
  claim if @phase is :faulty {
    result
      == (@holds(detection.section)
        or @suspects.has(detection.section)
        or (@reserves(detection.section) and detection.holder is none)
        or (detection.is_occupied
          and detection.holder is none
          and @has_just_left(detection.section)))
  }

  place = @place_of(detection.section)
  @fault_in(detection, place, occupied, is_disputed: false) is not none
    or (@phase is :faulty and @guards(detection.section))
}

// Whether something in this section would be in the overlap, and couldn't be the route's own train.
pub fn Lock.is_fouled_in(self, section: Str) -> Bool {
  @reserves(section)
    and @is_watching()
    and not (@phase == :following(@route.steps.size) and @route.beyond?.section == section)
}
