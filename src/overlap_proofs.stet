// Why the interlocking keeps its rules for overlaps.
part of interlocking

// The track has only one way through the overlap's sections, so both need the same of its switches.
proof fn onward_agrees(plan: Plan, route: Route, behind: Route) {
  require fits(route, plan), fits(behind, plan), is_onward(route, behind)

  claim every i, step in behind.overlap { step.setting is none or step == route.steps[i] } by {
    step_agrees(plan, route, behind, i)
  }
}

proof fn step_agrees(plan: Plan, route: Route, behind: Route, at: Int) {
  require fits(route, plan), fits(behind, plan), is_onward(route, behind)
  require 0 <= at < behind.overlap.size

  claim behind.overlap[at].setting is none or behind.overlap[at] == route.steps[at]

  prove is_slide(plan, route.approach, behind.overlap)
  prove is_run(plan, route.approach, route.steps, route.beyond?.section)
}

// So whichever of the two is set later has none of the other's switches to move.
proof fn shared_switches_lie_right(tower: Interlocking, route: Route) {
  require fits(route, tower.plan), tower.is_available(route)

  claim every lock in tower.locks {
    every step in route.overlap {
      if lock.holds(step.section) { lies_right(step, tower.reversed) }
    }
  } by {
    onward_agrees(tower.plan, lock.route, route)
  }

  claim every lock in tower.locks {
    every step in route.steps {
      if lock.overlap_locks(step.section) { lies_right(step, tower.reversed) }
    }
  } by {
    onward_agrees(tower.plan, route, lock.route)
  }
}

// If no route takes a section or an overlap, none comes to share one.
proof fn overlaps_stay_apart(tower: Interlocking, later: [Lock]) {
  require later.size == tower.locks.size and every i, now in later {
    was = tower.locks[i]
    now.route == was.route
      and now.freed >= was.freed
      and (now.overlap is :absent or was.overlap is not :absent)
  }

  claim every i, a in later {
    every j, b in later { i == j or keeps_off_overlap(b, a) }
  }

  claim every lock in later { is_overlap_lined_up(lock, tower.reversed) }
}

// What the routes are told picks out a train that goes on into an onward route, and none disputes
// it.
proof fn onward_is_recognized(tower: Interlocking, section: Text, lock: Lock) {
  require tower.locks.has(lock), lock.overlap is not :absent

  claim tower.leads_onward(lock, section)
    == (lock.reached() == lock.route.steps.size
      and lock.route.beyond?.section == section
      and tower.detection(section, true).is_awaited)
  claim lock.route.beyond is some(beyond) and lies_right(beyond, tower.reversed)
  claim if tower.leads_onward(lock, section) {
    tower.detection(section, true).holder?.entry == lock.route.name.exit
      and not tower.disputes(tower.detection(section, true))
  }

  overlap_admits_train(tower.plan, lock.route)
}

proof fn overlap_admits_train(plan: Plan, route: Route) {
  require fits(route, plan), not route.overlap.is_empty()

  claim route.beyond is some(beyond) and (beyond.setting is none or beyond == route.overlap[0])
}
