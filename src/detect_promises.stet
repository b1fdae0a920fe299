// What `Interlocking.detect` promises. In each promise, self is the interlocking afterward.
part of interlocking

// What a detector shows, and the interlocking as it was before that.
spec data Reading { was: Interlocking, section: Text, is_occupied: Bool }

spec fn Reading.is_accepted(self) -> Bool { @was.plan.neighbors.has(@section) }

spec fn Reading.is_change(self) -> Bool {
  @is_accepted() and @was.occupied.has(@section) != @is_occupied
}

// The section is now as reported, and every other is as it was.
spec fn Interlocking.records_just(self, reading: Reading) -> Bool {
  Reading { was, section, is_occupied } = reading
  (not reading.is_accepted() or @occupied.has(section) == is_occupied) and every other: Text {
    other == section or @occupied.has(other) == was.occupied.has(other)
  }
}

// A detection frees no section but its own, and frees that exactly when it's behind a train, with
// none of the train known to be behind it.
spec fn Interlocking.frees_exactly_behind_train(self, reading: Reading) -> Bool {
  Reading { was, section, is_occupied } = reading
  every lock in was.locks {
    every i in lock.freed..lock.route.steps.size {
      @is_held(lock.route.steps[i].section)
        != (reading.is_accepted()
          and may_free(lock, i, was.occupied)
          and lock.route.steps[i].section == section
          and not is_occupied
          and not was.has_tail_behind(section))
    }
  }
}

// A train that enters a route has a tail exactly when the approach is occupied or in doubt.
spec fn Interlocking.gives_tails(self, reading: Reading) -> Bool {
  was = reading.was
  every lock in was.locks {
    every now in @locks {
      if now.route.name == lock.route.name and lock.awaits_train() and now.phase is :following(_) {
        now.has_tail
          == (was.occupied.has(lock.route.approach) or was.is_in_doubt(lock.route.approach))
      }
    }
  }
}

// A detection frees an overlap exactly when the train goes on into an onward route.
spec fn Interlocking.frees_overlap_exactly_onward(self, reading: Reading) -> Bool {
  Reading { was, section, is_occupied } = reading
  every lock in was.locks {
    lock.overlap is :absent
      or has_overlap(@locks, lock.route)
        != (reading.is_accepted() and is_occupied and was.leads_onward(lock, section))
  }
}

// A flicker past the exit signal, once the train was seen there, leaves the locks on.
spec fn Interlocking.faults_dropout_beyond(self, reading: Reading) -> Bool {
  Reading { was, section, is_occupied } = reading
  every lock in was.locks {
    if reading.is_accepted()
        and not is_occupied
        and lock.route.beyond?.section == section
        and lock.reached() > lock.route.steps.size {
      @keeps(lock, :faulty)
    }
  }
}

// A section that shows occupied again just behind a train leaves the locks on, unless another route
// has taken it or the train could have come around to it.
spec fn Interlocking.faults_return_behind(self, reading: Reading) -> Bool {
  Reading { was, section, is_occupied } = reading
  every lock in was.locks {
    if reading.is_change()
        and is_occupied
        and not was.is_held(section)
        and lock.has_just_left(section) {
      @keeps(lock, :faulty)
    }
  }
}

// Whatever state a route is in, a change in its overlap that no route holds is a fault for it. So
// that ends a reset's delay, and keeps the section out of use.
spec fn Interlocking.faults_change_in_overlap(self, reading: Reading) -> Bool {
  Reading { was, section, .. } = reading
  every lock in was.locks {
    if reading.is_change() and lock.reserves(section) and not was.is_held(section) {
      @keeps(lock, :faulty) and @is_suspect(section)
    }
  }
}

// A train that's oncoming, or on a switch's other leg, is never taken for the one in a route. It's
// a fault if it's in the route's overlap.
spec fn Interlocking.tells_trains_apart(self, reading: Reading) -> Bool {
  Reading { was, section, is_occupied } = reading
  every lock in was.locks {
    if is_occupied and lock.reached() > 0 and was.is_for_another_train(section, lock) {
      if reading.is_accepted() and lock.reserves(section) {
        @keeps(lock, :faulty)
      } else {
        @locks.has(lock)
      }
    }
  }
}

// A change that's a fault for one route, or is in a section that a faulty route guards, gets no
// route any further: nothing is freed, no train is moved on and no delay starts.
spec fn Interlocking.moves_nothing_on_glitch(self, reading: Reading) -> Bool {
  Reading { was, section, .. } = reading
  is_glitch = any lock in was.locks {
    @keeps(lock, :faulty) and (lock.phase is not :faulty or lock.guards(section))
  }

  not is_glitch or every lock in was.locks {
    @locks.has(lock) or @keeps(lock, :faulty) or (lock.is_green() and @keeps(lock, :green(true)))
  }
}

// Whatever section gives a route a fault is kept from every other route.
spec fn Interlocking.keeps_glitch_out_of_use(self, reading: Reading) -> Bool {
  Reading { was, section, .. } = reading
  is_new_fault = any lock in was.locks { lock.phase is not :faulty and @keeps(lock, :faulty) }
  not is_new_fault or @is_held(section) or @is_suspect(section)
}
