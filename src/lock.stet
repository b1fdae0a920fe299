// The state machine of one route, from when it's set until it holds nothing.
import ./event { Event, Change, Fault }
import ./route { Position, Route }

pub type Phase =
  | green  // The route is waiting for a train. In every other phase its signal is at stop.
  // A train has entered this many sections. The one past the exit signal counts too.
  | following(reached: Int)
  | faulty  // The detectors can't be trusted, so nothing is freed.
  | released

// The route holds its sections from number `freed` on.
pub type Lock { pub readonly route: Route, pub readonly freed: Size, pub readonly phase: Phase }
  claim @freed <= @route.steps.size
  claim (@freed == @route.steps.size) == (@phase is :released)
  claim if @phase is :green { @freed == 0 }
  claim if @phase is :following(reached) {
    @freed < reached <= @route.steps.size + if @route.beyond is none { 0 } else { 1 }
  }

  // A route never takes a section back, and its signal never turns green again.
  claim every method {
    @route == old @route and @freed >= old @freed and (@phase is not :green or old @phase is :green)
  }

// A detector's change, with how that section's switch lies and whether any route holds it.
pub data Detection { section: Text, is_occupied: Bool, position: Position, is_held: Bool }

// Of the sections that the route holds, just those that it takes the train to be in are occupied.
pub spec fn Lock.matches(self, occupied: Set<Text>) -> Bool {
  not @is_watching() or every i in @freed..@route.steps.size {
    occupied.has(@route.steps[i].section) == (i < @reached())
  }
}

// Whether every detection so far has fitted a train that runs along the route.
pub spec fn Lock.is_watching(self) -> Bool { @phase is :green | :following(_) }

pub spec fn Lock.reached(self) -> Int {
  if @phase is :following(count) { count } else { 0 }
}

// Whether this section is the route's number `at`, where the one past the exit signal comes last.
spec fn is_place(route: Route, at: Int, section: Text) -> Bool {
  if 0 <= at < route.steps.size {
    route.steps[at].section == section
  } else {
    at == route.steps.size and route.beyond?.section == section
  }
}

// The section number `at` is the rearmost under a train that has been followed into the next one.
pub spec fn may_free(lock: Lock, at: Int, occupied: Set<Text>) -> Bool {
  at == lock.freed < lock.route.steps.size
    and lock.phase is :following(reached)
    and reached > at + 1
    and occupied.has(lock.route.steps[at].section)
    and (at + 1 == lock.route.steps.size or occupied.has(lock.route.steps[at + 1].section))
}

pub fn Lock.new(take route: Route) -> Lock { Lock { route, freed: 0, phase: :green } }

pub fn Lock.holds(self, section: Str) -> Bool { @place_of(section) is not none }

// Returns where a section comes in the route, if the route still holds it.
fn Lock.place_of(self, section: Str) -> Int? {
  claim if result is some(at) {
    @freed <= at < @route.steps.size and @route.steps[at].section == section
  }

  claim if result is none {
    every i in @freed..@route.steps.size { @route.steps[i].section != section }
  }

  for at in @freed..@route.steps.size {
    if @route.steps[at].section == section { return at }
  }

  none
}

pub fn Lock.detect(edit self, detection: Detection, edit events: List<Event>) {
  spec was = old self
  spec front_moves = detection.is_occupied and is_place(was.route, was.reached(), detection.section)
  spec rear_moves = not detection.is_occupied
    and is_place(was.route, was.freed, detection.section)
    and was.reached() > was.freed + 1

  // The train is counted into sections only one at a time, in order, as each becomes occupied.
  claim if @is_watching() {
    was.is_watching()
      and (@reached() == was.reached() or (@reached() == was.reached() + 1 and front_moves))
  }

  // A section is freed exactly when it empties behind a train that was counted into the next.
  claim @freed == was.freed + if rear_moves { 1 } else { 0 }

  // Any other change in a section that the route holds is a fault, and no detection clears that.
  claim if was.holds(detection.section) and not front_moves and not rear_moves { @phase is :faulty }
  claim if was.phase is :faulty { @phase is :faulty }

  claim if @is_watching() {
    every i in @freed..@route.steps.size {
      (i < @reached())
        == if @route.steps[i].section == detection.section {
          detection.is_occupied
        } else {
          i < was.reached()
        }
    }
  }

  match @phase {
    :green => if @place_of(detection.section) is some(at) {
      @report(:signal_stop, edit events)
      @follow(0, at, detection, edit events)
    }
    :following(reached) => if @place_of(detection.section) is some(at) {
      @follow(reached, at, detection, edit events)
    } else if reached >= @route.steps.size and @leads_to(detection) {
      // Until the train is seen there, the section beyond can only empty behind an earlier train.
      if detection.is_occupied or reached > @route.steps.size {
        @follow(reached, @route.steps.size, detection, edit events)
      }
    } else if @is_just_behind(detection) {
      @fault(:occupied_again(detection.section), edit events)
    }
    :faulty | :released => {}
  }
}

// Whether a train could run on from the last section into this one. If the switch there lies the
// other way, then what's detected is some other train.
fn Lock.leads_to(self, detection: Detection) -> Bool {
  beyond = @route.beyond else return false
  beyond.section == detection.section
    and (beyond.setting is none or beyond.setting?.position == detection.position)
}

// Whether the section that was freed last is occupied again, with no other route to explain it.
fn Lock.is_just_behind(self, detection: Detection) -> Bool {
  detection.is_occupied
    and not detection.is_held
    and @freed > 0
    and @route.steps[@freed - 1].section == detection.section
}

// Only two changes fit a moving train: its front enters the next section, or its rear leaves one.
fn Lock.follow(edit self, reached: Int, at: Int, detection: Detection, edit events: List<Event>) {
  proved require @phase == :following(reached) or (@phase is :green and reached == 0)
  proved require at < @route.steps.size or (at == @route.steps.size and @route.beyond is not none)

  if detection.is_occupied {
    if at != reached {
      return @fault(:occupied_early(detection.section), edit events)
    }

    @phase = :following(reached + 1)
    @report(:entered(detection.section), edit events)
  } else if at != @freed {
    @fault(:emptied_ahead(detection.section), edit events)
  } else if reached <= at + 1 {
    @fault(:emptied_early(detection.section), edit events)
  } else {
    @free_up_to(at + 1, edit events)
  }
}

// This is the only place where a section is freed.
fn Lock.free_up_to(edit self, end: Size, edit events: List<Event>) {
  proved require end == @route.steps.size
    or (@phase is :following(reached) and @freed <= end < reached and end < @route.steps.size)

  for at in @freed..end { @report(:freed(@route.steps[at]), edit events) }
  @freed = end
  if end == @route.steps.size {
    @phase = :released
    @report(:released, edit events)
  }
}

fn Lock.fault(edit self, take fault: Fault, edit events: List<Event>) {
  proved require @phase is not :released

  @phase = :faulty
  @report(:fault(fault), edit events)
}

fn Lock.report(self, take change: Change, edit events: List<Event>) {
  events.push(Event { route: @route.name, change })
}
