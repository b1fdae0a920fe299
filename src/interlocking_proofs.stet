// What follows for the interlocking from the way that its routes fit the plan.
part of interlocking

// A train can't turn around in a section, so an oncoming route never starts at the lock's exit.
proof fn holder_tells_trains_apart(tower: Interlocking, section: Text, lock: Lock) {
  require fits(lock.route, tower.plan), tower.is_for_another_train(section, lock)

  claim tower.holder(section) is some(holder)
    and (holder.entry != lock.route.name.exit
      or lock.route.beyond is not some(beyond)
      or beyond.section != section
      or not lies_right(beyond, tower.reversed))
}

// A route holds its last section to the end, so no two that are set have the same exit. A green one
// holds its first, so no two of those have the same entry.
proof fn routes_differ(tower: Interlocking) {
  claim every i, a in tower.locks {
    every j, b in tower.locks { i == j or a.route.name.exit != b.route.name.exit }
  }

  claim every i, a in tower.locks {
    every j, b in tower.locks {
      if i != j and a.is_green() and b.is_green() { a.route.name.entry != b.route.name.entry }
    }
  }
}
