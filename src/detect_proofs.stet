// Why `Interlocking.detect` keeps its promises, and the claims of its type. First comes what a
// change does to one route, and then what follows for all of them.
part of interlocking

// All that the lemmas need to know of how a change takes a route from `was` to `now`.
spec fn is_told(tower: Interlocking, detection: Detection, was: Lock, now: Lock) -> Bool {
  is_disputed = tower.disputes(detection)
  only_gives_up(was, now)
    and rear_moves_in_turn(was, now, detection, tower.occupied, is_disputed)
    and notes_approach(was, now, detection, tower.occupied)
    and follows_detectors(was, now, detection)
    and delay_is_undisturbed(was, now, detection.section)
    and faults_only_if_disputed(was, now, detection.section, is_disputed)
    and minds_overlap(was, now, detection, is_disputed)
    and rejects_strays(tower, was, now, detection)
}

// It's the same route, and it doesn't go back to an earlier phase.
spec fn only_gives_up(was: Lock, now: Lock) -> Bool {
  now.route == was.route
    and (was.is_watching() or not now.is_watching())
    and (was.awaits_train() or not now.awaits_train())
    and (was.is_green() or not now.is_green())
}

// It frees its rearmost section if the train has left that properly, and otherwise nothing.
spec fn rear_moves_in_turn(
  was: Lock,
  now: Lock,
  detection: Detection,
  occupied: Set<Text>,
  is_disputed: Bool,
) -> Bool {
  opaque

  rear_moves = not detection.is_occupied
    and not is_disputed
    and not (was.has_tail and occupied.has(was.route.approach))
    and was.route.steps.get(was.freed)?.section == detection.section
    and was.reached() > was.freed + 1
  now.freed == was.freed + if rear_moves { 1 } else { 0 }
}

// It notices a train that approaches, and gives one that enters its tail.
spec fn notes_approach(was: Lock, now: Lock, detection: Detection, occupied: Set<Text>) -> Bool {
  opaque

  approaches = detection.is_occupied and detection.section == was.route.approach
  enters = was.awaits_train() and now.phase is :following(_)
  may_have_tail = occupied.has(was.route.approach) or detection.is_approach_in_doubt
  (now.phase != :green(false) or (was.phase == :green(false) and not approaches))
    and (not enters or (was.holds(detection.section) and now.has_tail == may_have_tail))
}

// It takes the train to be where the detectors show it, in the route and past the exit signal.
spec fn follows_detectors(was: Lock, now: Lock, detection: Detection) -> Bool {
  opaque

  section = detection.section
  in_route = not now.is_watching() or every i in now.freed..now.route.steps.size {
    (i < now.reached())
      == if now.route.steps[i].section == section {
        detection.is_occupied
      } else {
        i < was.reached()
      }
  }

  beyond = now.reached() <= now.route.steps.size
    or if now.route.beyond?.section == section {
      detection.is_occupied
    } else {
      was.reached() > was.route.steps.size
    }

  in_route and beyond
}

// A delay is running only if the change was elsewhere, or has just started it at the end of a
// track.
spec fn delay_is_undisturbed(was: Lock, now: Lock, section: Text) -> Bool {
  opaque

  now.time_left() is none
    or (now == was and not now.guards(section))
    or (now.suspects.is_empty() and now.freed == now.route.steps.size - 1)
}

// Only a disputed change gives it a fault or a suspect. That gets it no further, and is a fault if
// it holds the section.
spec fn faults_only_if_disputed(was: Lock, now: Lock, section: Text, is_disputed: Bool) -> Bool {
  opaque

  is_new_fault = now.phase is :faulty and was.phase is not :faulty
  if is_disputed {
    (now == was or now.phase is :faulty or (was.is_green() and now.phase == :green(true)))
      and (now.phase is :faulty or not now.holds(section))
      and (not is_new_fault or now.guards(section))
      and (now.overlap is :absent) == (was.overlap is :absent)
      and (now.suspects == was.suspects or now.suspects == was.suspects + [section])
  } else {
    now.suspects == was.suspects
      and not is_new_fault
      and (was.phase is not :faulty or not was.guards(section))
  }
}

// Its overlap is freed if the train goes on into an onward route, and any other change there that
// no route explains is a fault.
spec fn minds_overlap(was: Lock, now: Lock, detection: Detection, is_disputed: Bool) -> Bool {
  opaque

  section = detection.section
  goes_on = detection.is_occupied
    and detection.is_awaited
    and was.reached() == was.route.steps.size
    and was.route.beyond?.section == section
    and could_run_on(was, detection)
  is_unexplained = was.reserves(section)
    and detection.holder is none
    and not detection.is_awaited
    and (detection.is_occupied or not was.is_watching())
  (now.overlap is :absent) == (was.overlap is :absent or (goes_on and not is_disputed))
    and (goes_on or not (detection.is_occupied and now.is_watching() and now.reserves(section)))
    and (not is_unexplained or (now.phase is :faulty and now.guards(section)))
}

// A change that can't be its own train is a fault, or else leaves it as it was.
spec fn rejects_strays(tower: Interlocking, was: Lock, now: Lock, detection: Detection) -> Bool {
  opaque

  section = detection.section
  comes_back = detection.is_occupied and not tower.is_held(section) and was.has_just_left(section)
  drops_out = not detection.is_occupied
    and was.route.beyond?.section == section
    and was.reached() > was.route.steps.size
  is_another =
    detection.is_occupied and was.reached() > 0 and tower.is_for_another_train(section, was)
  if comes_back or drops_out or (is_another and was.reserves(section)) {
    now.phase is :faulty
  } else {
    not is_another or now == was
  }
}

// A train can't turn around in a section, so an oncoming route never starts at the lock's exit.
proof fn holder_tells_trains_apart(tower: Interlocking, section: Text, lock: Lock) {
  require fits(lock.route, tower.plan)

  claim if tower.is_for_another_train(section, lock) {
    tower.holder(section) is some(holder)
      and (holder.entry != lock.route.name.exit
        or lock.route.beyond is not some(beyond)
        or beyond.section != section
        or not lies_right(beyond, tower.reversed))
  }
}

// The detection is a real change, and `told` has each of the tower's routes as it leaves them.
spec fn are_told(tower: Interlocking, detection: Detection, told: [Lock]) -> Bool {
  detection == tower.detection(detection.section, detection.is_occupied)
    and tower.occupied.has(detection.section) != detection.is_occupied
    and told.size == tower.locks.size
    and every i in 0..told.size { is_told(tower, detection, tower.locks[i], told[i]) }
}

// The type's claims about detectors and suspects still hold, with `occupied` as it now is.
proof fn routes_keep_up(
  tower: Interlocking,
  detection: Detection,
  told: [Lock],
  occupied: Set<Text>,
) {
  require are_told(tower, detection, told)
  require occupied.has(detection.section) == detection.is_occupied
  require every other: Text {
    other == detection.section or occupied.has(other) == tower.occupied.has(other)
  }

  claim every lock in told { lock.matches(occupied) }
  claim every lock in told { lock.matches_beyond(occupied) }
  claim every lock in told { lock.matches_overlap(occupied) }
  claim every lock in told {
    if lock.is_green() and occupied.has(lock.route.approach) { lock.phase == :green(true) }
  }

  claim every lock in told {
    lock.time_left() is none or lock.is_clear_up_to_last(occupied)
  }

  claim every a in told {
    every b in told {
      not a.is_watching() or every section in b.suspects { not a.holds(section) }
    }
  }

  claim every a in told {
    every b in told {
      not a.is_watching() or every section in b.suspects { not a.reserves(section) }
    }
  }

  prove every i, now in told {
    if detection.is_occupied and now.is_watching() and tower.locks[i].overlap is not :absent {
      not now.reserves(detection.section)
    }
  } by {
    onward_is_recognized(tower, detection.section, tower.locks[i])
  }
}

// The reading was a change that every route was told of, and `after` has those that weren't
// released.
spec fn is_outcome(
  reading: Reading,
  detection: Detection,
  told: [Lock],
  after: Interlocking,
) -> Bool {
  reading.is_accepted()
    and detection.section == reading.section
    and detection.is_occupied == reading.is_occupied
    and are_told(reading.was, detection, told)
    and (every lock in after.locks { told.has(lock) })
    and every lock in told { lock.phase is :released or after.locks.has(lock) }
}

// The lemmas after this one each prove the promises on one subject.
proof fn promises_are_kept(
  reading: Reading,
  detection: Detection,
  told: [Lock],
  after: Interlocking,
) {
  require is_outcome(reading, detection, told, after)

  claim after.frees_exactly_behind_train(reading) by {
    frees_when_due(reading, detection, told, after)
  }

  claim after.gives_tails(reading) by { tails_are_given(reading, detection, told, after) }
  claim after.frees_overlap_exactly_onward(reading) by {
    frees_overlap_when_due(reading, detection, told, after)
  }

  claim after.faults_dropout_beyond(reading)
      and after.faults_return_behind(reading)
      and after.faults_change_in_overlap(reading)
      and after.tells_trains_apart(reading) by {
    strays_are_faults(reading, detection, told, after)
  }

  claim after.moves_nothing_on_glitch(reading) and after.keeps_glitch_out_of_use(reading) by {
    glitch_is_contained(reading, detection, told, after)
  }

  // These two are claimed of every method but `request`.
  claim every section: Text { not after.is_held(section) or reading.was.is_held(section) }
  claim every signal: Text { not after.is_green(signal) or reading.was.is_green(signal) }
}

proof fn frees_when_due(reading: Reading, detection: Detection, told: [Lock], after: Interlocking) {
  require is_outcome(reading, detection, told, after)

  claim after.frees_exactly_behind_train(reading)

  only_a_tail_disputes(reading.was, detection)
}

// If a section empties in turn for the route that holds it, only a route behind can object.
proof fn only_a_tail_disputes(tower: Interlocking, detection: Detection) {
  require detection == tower.detection(detection.section, detection.is_occupied)

  claim every lock in tower.locks {
    if not detection.is_occupied
        and may_free(lock, lock.freed, tower.occupied)
        and lock.route.steps[lock.freed].section == detection.section {
      tower.disputes(detection) == tower.has_tail_behind(detection.section)
    }
  }
}

// A train enters only the route that holds the section, and that's the one whose approach is
// judged.
proof fn tails_are_given(
  reading: Reading,
  detection: Detection,
  told: [Lock],
  after: Interlocking,
) {
  require is_outcome(reading, detection, told, after)

  claim after.gives_tails(reading)

  routes_differ(reading.was)
}

proof fn frees_overlap_when_due(
  reading: Reading,
  detection: Detection,
  told: [Lock],
  after: Interlocking,
) {
  require is_outcome(reading, detection, told, after)

  claim after.frees_overlap_exactly_onward(reading)

  tower = reading.was
  routes_differ(tower)
  prove every i, lock in tower.locks {
    if lock.overlap is not :absent {
      told[i].route == lock.route
        and (told[i].overlap is :absent)
          == (detection.is_occupied and tower.leads_onward(lock, detection.section))
    }
  } by {
    onward_is_recognized(tower, detection.section, lock)
  }
}

// Each of these changes is a fault for the route, which then still has all that it had before.
proof fn strays_are_faults(
  reading: Reading,
  detection: Detection,
  told: [Lock],
  after: Interlocking,
) {
  require is_outcome(reading, detection, told, after)

  claim after.faults_dropout_beyond(reading)
  claim after.faults_return_behind(reading)
  claim after.faults_change_in_overlap(reading)
  claim after.tells_trains_apart(reading)

  prove every i, lock in reading.was.locks {
    if told[i].phase is :faulty { after.keeps(lock, :faulty) }
  }
}

// Only a disputed change gives a route a fault or a suspect, and then the section's holder has a
// fault too.
proof fn glitch_is_contained(
  reading: Reading,
  detection: Detection,
  told: [Lock],
  after: Interlocking,
) {
  require is_outcome(reading, detection, told, after)

  claim after.moves_nothing_on_glitch(reading)
  claim after.keeps_glitch_out_of_use(reading)

  routes_differ(reading.was)
}
