// The terms in which claims describe one route. The code never calls these.
part of lock

pub spec fn Lock.reached(self) -> Int {
  if @phase is :following(count) { count } else { 0 }
}

// Whether this section is the route's number `at`, where the one past the exit signal comes last.
spec fn is_place(route: Route, at: Int, section: Text) -> Bool {
  if 0 <= at < route.steps.size {
    route.steps[at].section == section
  } else {
    at == route.steps.size and route.beyond?.section == section
  }
}

// Of the sections that the route holds, just those that it takes the train to be in are occupied.
pub spec fn Lock.matches(self, occupied: Set<Text>) -> Bool {
  not @is_watching() or every i in @freed..@route.steps.size {
    occupied.has(@route.steps[i].section) == (i < @reached())
  }
}

// If the route takes the train to have passed its exit signal, the section there is occupied.
pub spec fn Lock.matches_beyond(self, occupied: Set<Text>) -> Bool {
  @reached() <= @route.steps.size
    or (@route.beyond is some(beyond) and occupied.has(beyond.section))
}

// Until the route has a fault, its overlap is empty.
pub spec fn Lock.matches_overlap(self, occupied: Set<Text>) -> Bool {
  not @is_watching()
    or @overlap is :absent
    or every step in @route.overlap { not occupied.has(step.section) }
}

pub spec fn Lock.is_clear_up_to_last(self, occupied: Set<Text>) -> Bool {
  every i in 0..@route.steps.size - 1 {
    section = @route.steps[i].section
    not occupied.has(section) or (i < @freed and not @suspects.has(section))
  }
}

// The section number `at` is the rearmost under a train that has been followed into the next one,
// and is still seen there. No tail of that train is seen in the approach.
pub spec fn may_free(lock: Lock, at: Int, occupied: Set<Text>) -> Bool {
  at == lock.freed < lock.route.steps.size
    and lock.phase is :following(reached)
    and reached > at + 1
    and occupied.has(lock.route.steps[at].section)
    and (lock.route.steps.get(at + 1) else lock.route.beyond) is some(next)
    and occupied.has(next.section)
    and not (lock.has_tail and occupied.has(lock.route.approach))
}

// Whether what's detected past the exit signal could be this route's train.
pub spec fn could_run_on(lock: Lock, detection: Detection) -> Bool {
  not lock.holds(detection.section)
    and (lock.route.beyond?.setting is not some(setting) or setting.position == detection.position)
    and (detection.holder is not some(other) or other.entry == lock.route.name.exit)
}

// The section was the last to be freed behind the train, and isn't also the next in front of it.
pub spec fn Lock.has_just_left(self, section: Text) -> Bool {
  is_place(@route, @freed - 1, section)
    and not (@is_watching() and is_place(@route, @reached(), section))
}

pub spec fn Lock.is_same_but_for_overlap(self, other: Lock) -> Bool {
  @route == other.route
    and @freed == other.freed
    and @phase == other.phase
    and @suspects == other.suspects
    and @has_tail == other.has_tail
}

pub spec fn Lock.is_same_but_for_phase(self, other: Lock) -> Bool {
  @route == other.route
    and @freed == other.freed
    and @suspects == other.suspects
    and @has_tail == other.has_tail
    and @overlap == other.overlap
}
