// What holds in every state of the interlocking beyond its type's claims, and then the terms in
// which claims describe it. The code never calls these.
part of interlocking

// A driver who sees green has a whole route ahead that's held and empty, and the switches, as they
// really lie, steer the train along it to the next signal.
pub proof fn green_is_safe(tower: Interlocking, signal: Text) {
  require tower.is_green(signal)

  claim any lock in tower.locks {
    lock.route.name.entry == signal
      and fits(lock.route, tower.plan)
      and every step in lock.route.steps {
        tower.holder(step.section) == lock.route.name
          and not tower.occupied.has(step.section)
          and not tower.is_suspect(step.section)
          and if tower.plan.switches.has(step.section) {
            step.setting?.position == tower.position_in(step.section)
          } else {
            step.setting is none
          }
      }
  }
}

// If that driver slides past the next signal, the plan's whole overlap is reserved and empty there,
// and its switches are locked to steer the train along it.
pub proof fn green_has_its_overlap(tower: Interlocking, lock: Lock) {
  require tower.locks.has(lock), lock.is_green()

  claim if tower.plan.overlaps.get(lock.route.name.exit) is some(steps) {
    is_overlap(tower.plan, lock.route.name.exit, steps) and every step in steps {
      tower.overlap_holder(step.section) == lock.route.name
        and not tower.occupied.has(step.section)
        and not tower.is_suspect(step.section)
        and (step.setting is not some(setting)
          or (tower.is_locked(step.section)
            and tower.position_in(step.section) == setting.position))
    }
  }
}

// Whatever faults other routes have, a train that enters its route's next section is disputed only
// if that's in the overlap of a route which it can't have come from properly.
pub proof fn entering_is_believed(tower: Interlocking, lock: Lock, section: Text) {
  require tower.locks.has(lock), lock.is_watching()
  require lock.route.steps.get(lock.reached())?.section == section

  claim tower.disputes(tower.detection(section, true)) == any behind in tower.locks {
    behind.is_watching() and behind.reserves(section) and not tower.leads_onward(behind, section)
  }

  // The section is held, so no route that's faulty or being reset objects.
  prove every other in tower.locks {
    other.is_watching() or not other.disputes(tower.detection(section, true), tower.occupied)
  }
}

spec fn are_apart(a: Lock, b: Lock) -> Bool {
  every i in a.freed..a.route.steps.size { not b.holds(a.route.steps[i].section) }
}

spec fn keeps_off_overlap(lock: Lock, owner: Lock) -> Bool {
  opaque

  owner.overlap is :absent or every step in owner.route.overlap {
    not lock.reserves(step.section)
      and (not lock.holds(step.section) or is_onward(lock.route, owner.route))
  }
}

spec fn lies_right(step: Step, reversed: Set<Text>) -> Bool {
  if step.setting is some(setting) {
    reversed.has(step.section) == (setting.position == :reverse)
  } else {
    true
  }
}

spec fn is_lined_up(lock: Lock, reversed: Set<Text>) -> Bool {
  every i in lock.freed..lock.route.steps.size { lies_right(lock.route.steps[i], reversed) }
}

spec fn is_overlap_lined_up(lock: Lock, reversed: Set<Text>) -> Bool {
  lock.overlap is :absent or every step in lock.route.overlap { lies_right(step, reversed) }
}

spec fn revives_none(earlier: [Lock], later: [Lock]) -> Bool {
  opaque

  every was in earlier {
    every now in later {
      if now.route.name == was.route.name and now.awaits_train() { was.awaits_train() }
    }
  }
}

spec fn Interlocking.is_suspect(self, section: Text) -> Bool {
  any lock in @locks { lock.suspects.has(section) }
}

// A route that holds or suspects the section has a fault, or is waiting for steady detectors.
spec fn Interlocking.is_in_doubt(self, section: Text) -> Bool {
  any lock in @locks {
    lock.phase is :faulty | :settling(_) and lock.guards(section)
  }
}

spec fn Interlocking.is_free(self, section: Text) -> Bool {
  not @occupied.has(section) and not @is_held(section) and not @is_suspect(section)
}

spec fn Interlocking.is_available(self, route: Route) -> Bool {
  not route.overlaps_itself()
    and (every step in route.steps { @may_hold(route, step.section) })
    and every step in route.overlap { @may_reserve(route, step.section) }
}

spec fn Interlocking.may_hold(self, route: Route, section: Text) -> Bool {
  @is_free(section)
    and every lock in @locks { not lock.reserves(section) or is_onward(route, lock.route) }
}

spec fn Interlocking.may_reserve(self, route: Route, section: Text) -> Bool {
  not @occupied.has(section) and not @is_suspect(section) and every lock in @locks {
    not lock.reserves(section)
      and (not lock.holds(section) or (lock.is_green() and is_onward(lock.route, route)))
  }
}

// The lock's train was followed into its last section with no fault, and this section is the first
// of an onward route that's green or canceled.
spec fn Interlocking.leads_onward(self, lock: Lock, section: Text) -> Bool {
  lock.reached() == lock.route.steps.size and any onward in @locks {
    onward.awaits_train()
      and is_onward(onward.route, lock.route)
      and onward.route.steps[0].section == section
  }
}

// A route has followed its train past its exit signal into this section, and not yet seen it go.
spec fn Interlocking.has_tail_behind(self, section: Text) -> Bool {
  any lock in @locks {
    lock.route.beyond?.section == section and lock.reached() > lock.route.steps.size
  }
}

// Some other route holds this section, and it either runs toward the lock's last section or has the
// switch here set against it.
spec fn Interlocking.is_for_another_train(self, section: Text, lock: Lock) -> Bool {
  not lock.holds(section) and any other in @locks {
    other.holds(section)
      and ((other.route.steps.last()?.section == section
          and other.route.beyond?.section == lock.route.steps.last()?.section)
        or (lock.route.beyond is some(beyond) and not lies_right(beyond, @reversed)))
  }
}

// The route holds, reserves and suspects all that it did earlier, and is now in this phase.
spec fn Interlocking.keeps(self, earlier: Lock, phase: Phase) -> Bool {
  any lock in @locks {
    lock.route == earlier.route
      and lock.freed == earlier.freed
      and (lock.overlap is :absent) == (earlier.overlap is :absent)
      and earlier.suspects.is_prefix_of(lock.suspects)
      and lock.phase == phase
  }
}

// The route is as it was earlier, apart from its overlap.
spec fn Interlocking.changes_overlap(self, earlier: Lock, overlap: Overlap) -> Bool {
  any lock in @locks {
    lock.overlap == overlap and lock.is_same_but_for_overlap(earlier)
  }
}

// Nothing that the route held earlier is held any more, and its overlap is freed.
spec fn Interlocking.has_released(self, earlier: Lock) -> Bool {
  not has_overlap(@locks, earlier.route) and every i in earlier.freed..earlier.route.steps.size {
    not @is_held(earlier.route.steps[i].section)
  }
}

spec fn has_overlap(locks: [Lock], route: Route) -> Bool {
  any lock in locks { lock.route == route and lock.overlap is not :absent }
}

// A claim can't make a call that edits, so this makes it on a copy.
fn once_told(
  take lock: Lock,
  detection: Detection,
  occupied: Set<Text>,
  is_disputed: Bool,
  delay: Delay,
) -> Lock {
  var reports = List<Report>()
  lock.detect(detection, occupied, is_disputed, delay, edit reports)
  lock
}
