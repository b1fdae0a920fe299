// What follows for the interlocking from the way that its routes fit the plan.
part of interlocking

// A train can't turn around in a section, so an oncoming route never starts at the lock's exit.
proof fn holder_tells_trains_apart(tower: Interlocking, section: Text, lock: Lock) {
  require fits(lock.route, tower.plan)

  claim if tower.is_for_another_train(section, lock) {
    tower.holder(section) is some(holder)
      and (holder.entry != lock.route.name.exit
        or lock.route.beyond is not some(beyond)
        or beyond.section != section
        or not lies_right(beyond, tower.reversed))
  }
}

// A route holds its last section to the end, so no two that are set have the same exit. A green one
// holds its first, so no two of those have the same entry.
proof fn routes_differ(tower: Interlocking) {
  claim every i, a in tower.locks {
    every j, b in tower.locks { i == j or a.route.name.exit != b.route.name.exit }
  }

  claim every i, a in tower.locks {
    every j, b in tower.locks {
      if i != j and a.is_green() and b.is_green() { a.route.name.entry != b.route.name.entry }
    }
  }
}

// Each route has kept or given up what it had, and taken nothing. `left` has those of them that
// aren't released.
spec fn have_given_up(tower: Interlocking, later: [Lock], left: [Lock]) -> Bool {
  left == later.filter(lock => lock.phase is not :released)
    and later.size == tower.locks.size
    and every i, now in later {
      was = tower.locks[i]
      now.route == was.route
        and now.freed >= was.freed
        and (now.overlap is :absent or was.overlap is not :absent)
        and (was.awaits_train() or not now.awaits_train())
    }
}

// This goes with `finish`, at the end of each command that may free something.
proof fn those_left_keep_rules(tower: Interlocking, later: [Lock], left: [Lock]) {
  require have_given_up(tower, later, left)

  claim every i, a in left {
    every j, b in left { i == j or (are_apart(a, b) and keeps_off_overlap(b, a)) }
  }

  claim every lock in left { is_overlap_lined_up(lock, tower.reversed) }
  claim revives_none(tower.locks, left)

  overlaps_stay_apart(tower, later)
  those_left_stay_apart(later, left)
}

// Dropping the released routes brings no two routes or overlaps together.
proof fn those_left_stay_apart(locks: [Lock], left: [Lock]) {
  require left == locks.filter(lock => lock.phase is not :released)
  require every i, a in locks {
    every j, b in locks { i == j or (are_apart(a, b) and keeps_off_overlap(b, a)) }
  }

  claim every i, a in left {
    every j, b in left { i == j or (are_apart(a, b) and keeps_off_overlap(b, a)) }
  }
}

// If a section empties in turn for the route that holds it, only a route behind can object.
proof fn only_a_tail_casts_doubt(tower: Interlocking, detection: Detection) {
  require detection == tower.detection(detection.section, detection.is_occupied)

  claim every lock in tower.locks {
    if not detection.is_occupied
        and may_free(lock, lock.freed, tower.occupied)
        and lock.route.steps[lock.freed].section == detection.section {
      tower.doubts(detection) == tower.has_tail_behind(detection.section)
    }
  }
}

// What the lemmas below need to know of how a change takes a route from `was` to `now`.
spec fn takes_in(
  was: Lock,
  now: Lock,
  detection: Detection,
  occupied: Set<Text>,
  is_doubted: Bool,
) -> Bool {
  opaque

  section = detection.section
  is_new_fault = now.phase is :faulty and was.phase is not :faulty
  rear_moves = not detection.is_occupied
    and not is_doubted
    and not (was.has_tail and occupied.has(was.route.approach))
    and was.route.steps.get(was.freed)?.section == section
    and was.reached() > was.freed + 1
  now.route == was.route
    and now.freed == was.freed + (if rear_moves { 1 } else { 0 })
    and (was.is_watching() or not now.is_watching())
    and (was.awaits_train() or not now.awaits_train())
    and (was.is_green() or not now.is_green())
    and (not (was.awaits_train() and now.phase is :following(_))
      or (was.holds(section)
        and now.has_tail == (occupied.has(was.route.approach) or detection.is_approach_in_doubt)))
    and (now.phase != :green(false)
      or (was.phase == :green(false)
        and not (detection.is_occupied and section == was.route.approach)))
    and (not now.is_watching() or every i in now.freed..now.route.steps.size {
      (i < now.reached())
        == if now.route.steps[i].section == section {
          detection.is_occupied
        } else {
          i < was.reached()
        }
    })
    and (now.reached() <= now.route.steps.size
      or if now.route.beyond?.section == section {
        detection.is_occupied
      } else {
        was.reached() > was.route.steps.size
      })
    and (not is_new_fault or now.guards(section))
    and (now.time_left() is none
      or (now == was and not now.guards(section))
      or (now.suspects.is_empty() and now.freed == now.route.steps.size - 1))
    and if is_doubted {
      (now == was or now.phase is :faulty or (was.is_green() and now.phase == :green(true)))
        and (now.phase is :faulty or not now.holds(section))
        and (now.overlap is :absent) == (was.overlap is :absent)
        and (now.suspects == was.suspects or now.suspects == was.suspects + [section])
    } else {
      now.suspects == was.suspects
        and not is_new_fault
        and (was.phase is not :faulty or not was.guards(section))
    }
}

// What a change that can't be the route's own train does to it.
spec fn minds_strays(tower: Interlocking, was: Lock, now: Lock, detection: Detection) -> Bool {
  opaque

  section = detection.section
  comes_back = detection.is_occupied and not tower.is_held(section) and was.has_just_left(section)
  drops_out = not detection.is_occupied
    and was.route.beyond?.section == section
    and was.reached() > was.route.steps.size
  is_another =
    detection.is_occupied and was.reached() > 0 and tower.is_for_another_train(section, was)
  if comes_back or drops_out or (is_another and was.reserves(section)) {
    now.phase is :faulty
  } else {
    not is_another or now == was
  }
}

spec fn are_told(tower: Interlocking, detection: Detection, told: [Lock]) -> Bool {
  told.size == tower.locks.size and every i in 0..told.size {
    takes_in(tower.locks[i], told[i], detection, tower.occupied, tower.doubts(detection))
  }
}

// Each route keeps up with the detectors, and a delay that goes on running wasn't told of any
// section that it needs to be empty.
proof fn routes_keep_up(
  tower: Interlocking,
  detection: Detection,
  told: [Lock],
  occupied: Set<Text>,
) {
  require are_told(tower, detection, told)
  require occupied.has(detection.section) == detection.is_occupied
  require every other: Text {
    other == detection.section or occupied.has(other) == tower.occupied.has(other)
  }

  claim every lock in told { lock.matches(occupied) }
  claim every lock in told { lock.matches_beyond(occupied) }
  claim every lock in told {
    if lock.is_green() and occupied.has(lock.route.approach) { lock.phase == :green(true) }
  }

  claim every lock in told {
    lock.time_left() is none or lock.is_clear_up_to_last(occupied)
  }
}

// `left` has the routes that weren't released by the change.
spec fn are_left(tower: Interlocking, detection: Detection, told: [Lock], left: [Lock]) -> Bool {
  are_told(tower, detection, told)
    and (every lock in left { told.has(lock) })
    and every lock in told { lock.phase is :released or left.has(lock) }
}

proof fn frees_when_due(tower: Interlocking, detection: Detection, told: [Lock], left: [Lock]) {
  require are_left(tower, detection, told, left)
  require detection == tower.detection(detection.section, detection.is_occupied)

  claim every lock in tower.locks {
    every i in lock.freed..lock.route.steps.size {
      left.any(each => each.holds(lock.route.steps[i].section))
        != (may_free(lock, i, tower.occupied)
          and lock.route.steps[i].section == detection.section
          and not detection.is_occupied
          and not tower.has_tail_behind(detection.section))
    }
  }

  only_a_tail_casts_doubt(tower, detection)
}

// A train enters only the route that holds the section, and that's the one whose approach is
// judged.
proof fn tails_are_given(tower: Interlocking, detection: Detection, told: [Lock], left: [Lock]) {
  require are_left(tower, detection, told, left)
  require detection == tower.detection(detection.section, detection.is_occupied)

  claim every was in tower.locks {
    every now in left {
      if now.route.name == was.route.name and was.awaits_train() and now.phase is :following(_) {
        now.has_tail
          == (tower.occupied.has(was.route.approach) or tower.is_in_doubt(was.route.approach))
      }
    }
  }

  routes_differ(tower)
}

// A route that has a fault after the change still has all that it had before.
proof fn faults_free_nothing(
  tower: Interlocking,
  detection: Detection,
  told: [Lock],
  left: [Lock],
) {
  require are_left(tower, detection, told, left), mind_overlaps(tower, detection, told)

  claim every i, lock in tower.locks {
    if told[i].phase is :faulty { are_kept(left, lock, :faulty) }
  }
}

// Only a doubted change gives a route a fault or a suspect, and then the section's holder has a
// fault too.
proof fn glitch_is_contained(
  tower: Interlocking,
  detection: Detection,
  told: [Lock],
  left: [Lock],
) {
  require are_left(tower, detection, told, left)

  claim every section: Text {
    not left.any(lock => lock.holds(section)) or tower.is_held(section)
  }

  claim every signal: Text {
    not left.any(lock => lock.is_green() and lock.route.name.entry == signal)
      or tower.is_green(signal)
  }

  claim every a in left {
    every b in left {
      not a.is_watching() or every section in b.suspects { not a.holds(section) }
    }
  }

  claim if any lock in tower.locks {
    are_kept(left, lock, :faulty) and (lock.phase is not :faulty or lock.guards(detection.section))
  } {
    every lock in tower.locks {
      left.has(lock)
        or are_kept(left, lock, :faulty)
        or (lock.is_green() and are_kept(left, lock, :green(true)))
    }
  }

  claim if any lock in tower.locks { lock.phase is not :faulty and are_kept(left, lock, :faulty) } {
    any lock in left { lock.guards(detection.section) }
  }

  routes_differ(tower)
}

// How time takes a route from `was` to `now`.
spec fn has_waited(was: Lock, now: Lock, elapsed: Elapsed) -> Bool {
  is_kept = now.freed == was.freed and now.overlap == was.overlap
  now.route == was.route and now.suspects == was.suspects and match was.phase {
    :canceled(left) if left > elapsed => is_kept and now.phase == :canceled(left - elapsed)
    :settling(left) if left > elapsed => is_kept and now.phase == :settling(left - elapsed)
    :canceled(_) | :settling(_) => now.phase is :released
    else => now.is_same_but_for_overlap(was) and match was.overlap {
      :ending(left) if left > elapsed => now.overlap == :ending(left - elapsed)
      :ending(_) => now.overlap is :absent
      else => now == was
    }
  }
}

spec fn have_waited(tower: Interlocking, elapsed: Elapsed, waited: [Lock]) -> Bool {
  waited.size == tower.locks.size
    and every i in 0..waited.size { has_waited(tower.locks[i], waited[i], elapsed) }
}

// Time gives no route a suspect, and sets none watching again.
proof fn suspects_stay_out_of_use(tower: Interlocking, elapsed: Elapsed, waited: [Lock]) {
  require have_waited(tower, elapsed, waited)

  claim every a in waited {
    every b in waited {
      not a.is_watching()
        or every section in b.suspects { not a.holds(section) and not a.reserves(section) }
    }
  }
}

// What a released route had, no other route has.
proof fn released_are_gone(tower: Interlocking, elapsed: Elapsed, waited: [Lock], left: [Lock]) {
  require have_waited(tower, elapsed, waited)
  require every lock in left { waited.has(lock) }

  claim every at, lock in tower.locks {
    if waited[at].phase is :released {
      not has_overlap(left, lock.route) and every i in lock.freed..lock.route.steps.size {
        not left.any(each => each.holds(lock.route.steps[i].section))
      }
    }
  }

  routes_differ(tower)
}
