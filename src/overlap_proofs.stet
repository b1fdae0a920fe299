// Why the interlocking keeps its rules for overlaps.
part of interlocking

// The track has only one way through the overlap's sections, so both need the same of its switches.
proof fn onward_agrees(plan: Plan, route: Route, behind: Route) {
  require fits(route, plan), fits(behind, plan), is_onward(route, behind)

  claim every i, step in behind.overlap { step.setting is none or step == route.steps[i] } by {
    step_agrees(plan, route, behind, i)
  }
}

proof fn step_agrees(plan: Plan, route: Route, behind: Route, at: Int) {
  require fits(route, plan), fits(behind, plan), is_onward(route, behind)
  require 0 <= at < behind.overlap.size

  claim behind.overlap[at].setting is none or behind.overlap[at] == route.steps[at]

  prove is_slide(plan, route.approach, behind.overlap)
  prove is_run(plan, route.approach, route.steps, route.beyond?.section)
}

// So whichever of the two is set later has none of the other's switches to move.
proof fn shared_switches_lie_right(tower: Interlocking, route: Route) {
  require fits(route, tower.plan), tower.is_available(route)

  claim every lock in tower.locks {
    every step in route.overlap {
      if lock.holds(step.section) { lies_right(step, tower.reversed) }
    }
  } by {
    onward_agrees(tower.plan, lock.route, route)
  }

  claim every lock in tower.locks {
    every step in route.steps {
      if lock.overlap_locks(step.section) { lies_right(step, tower.reversed) }
    }
  } by {
    onward_agrees(tower.plan, route, lock.route)
  }
}

// If no route takes a section or an overlap, none comes to share one.
proof fn overlaps_stay_apart(tower: Interlocking, later: [Lock]) {
  require later.size == tower.locks.size and every i, now in later {
    was = tower.locks[i]
    now.route == was.route
      and now.freed >= was.freed
      and (now.overlap is :absent or was.overlap is not :absent)
  }

  claim every i, a in later {
    every j, b in later { i == j or keeps_off_overlap(b, a) }
  }

  claim every lock in later { is_overlap_lined_up(lock, tower.reversed) }
}

// What a change does to the overlap of a route that it takes from `was` to `now`.
spec fn minds_overlap(was: Lock, now: Lock, detection: Detection, is_doubted: Bool) -> Bool {
  opaque

  goes_on = detection.is_occupied
    and detection.is_awaited
    and was.reached() == was.route.steps.size
    and was.route.beyond?.section == detection.section
    and could_run_on(was, detection)
  (now.overlap is :absent) == (was.overlap is :absent or (goes_on and not is_doubted))
    and (goes_on
      or not (detection.is_occupied and now.is_watching() and now.reserves(detection.section)))
    and (not was.reserves(detection.section)
      or detection.holder is not none
      or (was.is_watching() and not detection.is_occupied)
      or detection.is_awaited
      or (now.phase is :faulty and now.guards(detection.section)))
}

// What the routes are told picks out a train that goes on into an onward route, and none doubts it.
proof fn onward_is_recognized(tower: Interlocking, section: Text, lock: Lock) {
  require tower.locks.has(lock), lock.overlap is not :absent

  claim tower.leads_onward(lock, section)
    == (lock.reached() == lock.route.steps.size
      and lock.route.beyond?.section == section
      and tower.detection(section, true).is_awaited)
  claim lock.route.beyond is some(beyond) and lies_right(beyond, tower.reversed)
  claim if tower.leads_onward(lock, section) {
    tower.detection(section, true).holder?.entry == lock.route.name.exit
      and not tower.doubts(tower.detection(section, true))
  }

  overlap_admits_train(tower.plan, lock.route)
}

proof fn overlap_admits_train(plan: Plan, route: Route) {
  require fits(route, plan), not route.overlap.is_empty()

  claim route.beyond is some(beyond) and (beyond.setting is none or beyond == route.overlap[0])
}

spec fn mind_overlaps(tower: Interlocking, detection: Detection, told: [Lock]) -> Bool {
  told.size == tower.locks.size and every i in 0..told.size {
    minds_overlap(tower.locks[i], told[i], detection, tower.doubts(detection))
  }
}

proof fn overlaps_keep_up(
  tower: Interlocking,
  detection: Detection,
  told: [Lock],
  occupied: Set<Text>,
) {
  require are_told(tower, detection, told), mind_overlaps(tower, detection, told)
  require detection == tower.detection(detection.section, detection.is_occupied)
  require tower.occupied.has(detection.section) != detection.is_occupied
  require every other: Text {
    other == detection.section or occupied.has(other) == tower.occupied.has(other)
  }

  claim every lock in told { lock.matches_overlap(occupied) }
  claim every a in told {
    every b in told {
      not a.is_watching() or every section in b.suspects { not a.reserves(section) }
    }
  }

  prove every i, now in told {
    if detection.is_occupied and now.is_watching() and tower.locks[i].overlap is not :absent {
      not now.reserves(detection.section)
    }
  } by {
    onward_is_recognized(tower, detection.section, tower.locks[i])
  }
}

// Until a route has a fault its overlap is empty, so the only change there is something entering.
proof fn stirring_is_a_fault(
  tower: Interlocking,
  detection: Detection,
  told: [Lock],
  left: [Lock],
) {
  require are_left(tower, detection, told, left), mind_overlaps(tower, detection, told)
  require detection == tower.detection(detection.section, detection.is_occupied)
  require tower.occupied.has(detection.section) != detection.is_occupied

  claim every lock in tower.locks {
    if lock.reserves(detection.section) and not tower.is_held(detection.section) {
      are_kept(left, lock, :faulty) and any now in left { now.suspects.has(detection.section) }
    }
  }

  faults_free_nothing(tower, detection, told, left)
}

proof fn frees_overlap_when_due(
  tower: Interlocking,
  detection: Detection,
  told: [Lock],
  left: [Lock],
) {
  require are_left(tower, detection, told, left), mind_overlaps(tower, detection, told)
  require detection == tower.detection(detection.section, detection.is_occupied)

  claim every lock in tower.locks {
    lock.overlap is :absent
      or has_overlap(left, lock.route)
        != (detection.is_occupied and tower.leads_onward(lock, detection.section))
  }

  routes_differ(tower)
  prove every i, lock in tower.locks {
    if lock.overlap is not :absent {
      told[i].route == lock.route
        and (told[i].overlap is :absent)
          == (detection.is_occupied and tower.leads_onward(lock, detection.section))
    }
  } by {
    onward_is_recognized(tower, detection.section, lock)
  }
}
