// What `Lock.detect` promises. In each promise, self is the route once it has taken in the change.
part of lock

// A detector's change as one route meets it. `was` and `occupied` are from before the change.
spec data Sighting { was: Lock, detection: Detection, occupied: Set<Text>, is_disputed: Bool }

// The train is counted into sections only one at a time, in order, as each becomes occupied.
spec fn Lock.counts_train_in_order(self, seen: Sighting) -> Bool {
  not @is_watching()
    or (seen.was.is_watching()
      and @reached() == seen.was.reached() + if seen.front_moves() { 1 } else { 0 })
}

// While it's watching, the route takes the train to be where the detectors show it.
spec fn Lock.keeps_up_with_detectors(self, seen: Sighting) -> Bool {
  not @is_watching() or every i in @freed..@route.steps.size {
    (i < @reached())
      == if @route.steps[i].section == seen.detection.section {
        seen.detection.is_occupied
      } else {
        i < seen.was.reached()
      }
  }
}

// A section is freed exactly when it empties behind a train that was counted into the next.
spec fn Lock.frees_exactly_behind_train(self, seen: Sighting) -> Bool {
  @freed == seen.was.freed + if seen.rear_moves() { 1 } else { 0 }
}

// Whatever is or may be in the approach when the train enters is its tail, and nothing that comes
// later is. It's remembered until it leaves, the train's rear moves on or the route has a fault.
spec fn Lock.remembers_tail(self, seen: Sighting) -> Bool {
  @has_tail
    == if seen.was.reached() == 0 {
      seen.front_moves() and (seen.is_approach_occupied() or seen.detection.is_approach_in_doubt)
    } else {
      seen.was.has_tail
        and not (seen.tail_leaves()
          or seen.rear_moves()
          or seen.leaves_track_end()
          or @phase is :faulty)
    }
}

// While a train stays in front of the signal, no other detector gets any of its route freed, now or
// after a delay. Once the train has entered, the route either knows of its tail or has a fault.
spec fn Lock.frees_nothing_over_tail(self, seen: Sighting) -> Bool {
  was = seen.was
  train_stays = (was.has_tail or was.awaits_train())
    and seen.is_approach_occupied()
    and seen.detection.section != was.route.approach
  not train_stays or (@freed == 0 and (@awaits_train() or @phase is :faulty or @has_tail))
}

// The five glitches below are faults, nothing else is, and no detection clears one.
spec fn Lock.finds_exactly_five_faults(self, seen: Sighting) -> Bool {
  (@phase is :faulty)
    == (seen.was.phase is :faulty or seen.is_out_of_turn() or seen.is_glitch_outside())
}

// The section that causes a fault is kept out of use, and no other becomes a suspect.
spec fn Lock.keeps_glitch_out_of_use(self, seen: Sighting) -> Bool {
  section = seen.detection.section
  (@guards(section) or not (seen.is_out_of_turn() or seen.is_glitch_outside()))
    and (@suspects == seen.was.suspects
      or (@suspects == seen.was.suspects + [section] and seen.is_glitch_outside()))
}

// The route disputes every change that's a fault of its own finding.
spec fn Lock.disputes_its_own_faults(self, seen: Sighting) -> Bool {
  seen.is_disputed
    or (@phase is :faulty)
      == (seen.was.phase is :faulty or seen.was.disputes(seen.detection, seen.occupied))
}

// A disputed change is no move.
spec fn Lock.stays_put_if_disputed(self, seen: Sighting) -> Bool {
  was = seen.was
  not seen.is_disputed
    or (@freed == was.freed
      and (self == was or @phase is :faulty or (was.is_green() and @phase == :green(true))))
}

// The overlap's countdown starts as the train enters the last section, and a fault ends it. The
// overlap is freed only as the train goes on from there into a route that's waiting for it.
spec fn Lock.ends_overlap_when_due(self, seen: Sighting, delay: Delay) -> Bool {
  was = seen.was
  size = was.route.steps.size
  goes_on = seen.front_moves() and was.reached() == size and seen.detection.is_awaited
  if was.overlap is :absent or goes_on {
    @overlap is :absent
  } else if @phase is :faulty {
    @overlap is :reserved
  } else if seen.front_moves() and was.reached() == size - 1 {
    @overlap == :ending(delay)
  } else {
    @overlap == was.overlap
  }
}

// An approaching train is noticed and never forgotten.
spec fn Lock.remembers_approach(self, seen: Sighting) -> Bool {
  approaches = seen.detection.is_occupied and seen.detection.section == @route.approach
  @phase is not :green(is_approached)
    or is_approached == (seen.was.phase == :green(true) or approaches)
}

// A train that leaves the end of a track starts the whole delay, and no detection shortens one.
spec fn Lock.never_shortens_delay(self, seen: Sighting, delay: Delay) -> Bool {
  if seen.leaves_track_end() {
    @phase == :settling(delay)
  } else {
    @time_left() is none or (self == seen.was and not @guards(seen.detection.section))
  }
}

// A detection that's none of the route's business leaves it as it was.
spec fn Lock.ignores_other_sections(self, seen: Sighting) -> Bool {
  self == seen.was
    or seen.was.holds(seen.detection.section)
    or seen.front_moves()
    or (seen.tail_leaves() and @phase == seen.was.phase)
    or @phase is :faulty
    or (@is_green() and seen.detection.section == @route.approach)
}

// The four ways in which a change can be the train moving properly.

spec fn Sighting.front_moves(self) -> Bool {
  fouls_overlap_behind = @detection.fouled_signal is not none and @was.holds(@detection.section)
  @is_next_ahead() and not (@is_disputed or @overlap_is_entered() or fouls_overlap_behind)
}

spec fn Sighting.rear_moves(self) -> Bool {
  @may_be_leaving()
    and not @is_tail_seen()
    and is_place(@was.route, @was.freed, @detection.section)
    and @was.reached() > @was.freed + 1
}

spec fn Sighting.leaves_track_end(self) -> Bool {
  @may_be_leaving()
    and not @is_tail_seen()
    and @was.holds(@detection.section)
    and @was.route.beyond is none
    and @was.reached() == @was.route.steps.size == @was.freed + 1
}

spec fn Sighting.tail_leaves(self) -> Bool {
  @may_be_leaving() and @was.has_tail and @detection.section == @was.route.approach
}

// The five glitches, which lock_faults.stet has to find.

spec fn Sighting.overlap_is_entered(self) -> Bool {
  @detection.is_occupied
    and @was.is_watching()
    and @was.reserves(@detection.section)
    and not (@is_next_ahead() and @detection.is_awaited)
}

spec fn Sighting.overlap_stirs(self) -> Bool {
  not @was.is_watching() and @was.reserves(@detection.section) and @detection.holder is none
}

spec fn Sighting.is_out_of_turn(self) -> Bool {
  @was.phase is not :released
    and @was.guards(@detection.section)
    and not (@front_moves() or @rear_moves() or @leaves_track_end())
}

spec fn Sighting.beyond_drops_out(self) -> Bool {
  size = @was.route.steps.size
  not @detection.is_occupied
    and @was.reached() > size
    and is_place(@was.route, size, @detection.section)
}

spec fn Sighting.rear_comes_back(self) -> Bool {
  @detection.is_occupied
    and @was.phase is not :released
    and is_place(@was.route, @was.freed - 1, @detection.section)
    and @detection.holder is none
    and not @is_next_ahead()
}

// It's one of the four that can be in a section that the route doesn't hold or suspect.
spec fn Sighting.is_glitch_outside(self) -> Bool {
  @beyond_drops_out() or @rear_comes_back() or @overlap_is_entered() or @overlap_stirs()
}

// What the moves and the glitches are made of.

// The section in front of the train becomes occupied, and it could be by that train.
spec fn Sighting.is_next_ahead(self) -> Bool {
  @detection.is_occupied
    and @was.is_watching()
    and is_place(@was.route, @was.reached(), @detection.section)
    and (@was.reached() < @was.route.steps.size or could_run_on(@was, @detection))
}

spec fn Sighting.may_be_leaving(self) -> Bool { not @detection.is_occupied and not @is_disputed }

spec fn Sighting.is_approach_occupied(self) -> Bool { @occupied.has(@was.route.approach) }

spec fn Sighting.is_tail_seen(self) -> Bool { @was.has_tail and @is_approach_occupied() }
