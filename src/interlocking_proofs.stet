// What follows for the interlocking from the way that its routes fit the plan.
part of interlocking

// A route holds its last section to the end, so no two that are set have the same exit. A green one
// holds its first, so no two of those have the same entry.
proof fn routes_differ(tower: Interlocking) {
  claim every i, a in tower.locks {
    every j, b in tower.locks { i == j or a.route.name.exit != b.route.name.exit }
  }

  claim every i, a in tower.locks {
    every j, b in tower.locks {
      if i != j and a.is_green() and b.is_green() { a.route.name.entry != b.route.name.entry }
    }
  }
}

// Each route has kept or given up what it had, and taken nothing. `left` has those of them that
// aren't released.
spec fn have_given_up(tower: Interlocking, later: [Lock], left: [Lock]) -> Bool {
  left == later.filter(lock => lock.phase is not :released)
    and later.size == tower.locks.size
    and every i, now in later {
      was = tower.locks[i]
      now.route == was.route
        and now.freed >= was.freed
        and (now.overlap is :absent or was.overlap is not :absent)
        and (was.awaits_train() or not now.awaits_train())
    }
}

// This goes with `finish`, at the end of each command that may free something.
proof fn those_left_keep_rules(tower: Interlocking, later: [Lock], left: [Lock]) {
  require have_given_up(tower, later, left)

  claim every i, a in left {
    every j, b in left { i == j or (are_apart(a, b) and keeps_off_overlap(b, a)) }
  }

  claim every lock in left { is_overlap_lined_up(lock, tower.reversed) }
  claim revives_none(tower.locks, left)

  overlaps_stay_apart(tower, later)
  those_left_stay_apart(later, left)
}

// Dropping the released routes brings no two routes or overlaps together.
proof fn those_left_stay_apart(locks: [Lock], left: [Lock]) {
  require left == locks.filter(lock => lock.phase is not :released)
  require every i, a in locks {
    every j, b in locks { i == j or (are_apart(a, b) and keeps_off_overlap(b, a)) }
  }

  claim every i, a in left {
    every j, b in left { i == j or (are_apart(a, b) and keeps_off_overlap(b, a)) }
  }
}

// How time takes a route from `was` to `now`.
spec fn has_waited(was: Lock, now: Lock, elapsed: Elapsed) -> Bool {
  is_kept = now.freed == was.freed and now.overlap == was.overlap
  now.route == was.route and now.suspects == was.suspects and match was.phase {
    :canceled(left) if left > elapsed => is_kept and now.phase == :canceled(left - elapsed)
    :settling(left) if left > elapsed => is_kept and now.phase == :settling(left - elapsed)
    :canceled(_) | :settling(_) => now.phase is :released
    else => now.is_same_but_for_overlap(was) and match was.overlap {
      :ending(left) if left > elapsed => now.overlap == :ending(left - elapsed)
      :ending(_) => now.overlap is :absent
      else => now == was
    }
  }
}

spec fn have_waited(tower: Interlocking, elapsed: Elapsed, waited: [Lock]) -> Bool {
  waited.size == tower.locks.size
    and every i in 0..waited.size { has_waited(tower.locks[i], waited[i], elapsed) }
}

// Time gives no route a suspect, and sets none watching again.
proof fn suspects_stay_out_of_use(tower: Interlocking, elapsed: Elapsed, waited: [Lock]) {
  require have_waited(tower, elapsed, waited)

  claim every a in waited {
    every b in waited {
      not a.is_watching()
        or every section in b.suspects { not a.holds(section) and not a.reserves(section) }
    }
  }
}

// What a released route had, no other route has.
proof fn released_are_gone(tower: Interlocking, elapsed: Elapsed, waited: [Lock], left: [Lock]) {
  require have_waited(tower, elapsed, waited)
  require every lock in left { waited.has(lock) }

  claim every at, lock in tower.locks {
    if waited[at].phase is :released {
      not has_overlap(left, lock.route) and every i in lock.freed..lock.route.steps.size {
        not left.any(each => each.holds(lock.route.steps[i].section))
      }
    }
  }

  routes_differ(tower)
}
