// The reasons why the search finds a shortest path whenever there's one. `depths` has the number of
// steps that led to each visit, and the visits before number `at` have been explored.
part of route

// What the search is looking for.
spec data Goal { plan: Plan, approach: Text, first: Text, exit: Text, barred: Set<Departure> }

spec fn Goal.is_met_by(self, steps: [Step]) -> Bool {
  steps.size > 0
    and steps[0].section == @first
    and @plan.signals.get(@exit) is some(end)
    and end.from == steps[steps.size - 1].section
    and is_run(@plan, @approach, steps, end.to)
}

// No step of the path leaves its section by a way that's barred.
spec fn Goal.allows(self, steps: [Step]) -> Bool {
  every i in 0..steps.size {
    to = steps.get(i + 1)?.section else @plan.signals.get(@exit)?.to
    not @barred.has((steps[i].section, to))
  }
}

spec fn is_way(plan: Plan, from: Text, section: Text, way: Way) -> Bool {
  way.step.section == section and steers(plan, from, way.step, way.to)
}

// Each visit is the start of the search, or one proper step on from an earlier visit.
spec fn Goal.are_sound(self, visits: [Visit]) -> Bool {
  every i, visit in visits {
    joins(@plan.neighbors, visit.from, visit.section) and match visit.before {
      none => visit.from == @approach and visit.section == @first
      some((earlier, step)) => 0 <= earlier < i
        and step.section == visit.from
        and step.section == visits[earlier].section
        and steers(@plan, visits[earlier].from, step, visit.section)
        and is_unsignaled(@plan, visit.from, visit.section)
    }
  }
}

spec fn Goal.are_nearest_first(self, visits: [Visit], depths: [Int], at: Int) -> Bool {
  0 <= at <= visits.size == depths.size
    and visits.size > 0
    and visits[0].from == @approach
    and visits[0].section == @first
    and (every i, visit in visits {
      match visit.before {
        none => depths[i] == 0
        some((earlier, _)) => 0 <= earlier < i and depths[i] == depths[earlier] + 1
      }
    })
    and (every j in 0..depths.size {
      every i in 0..j { depths[i] <= depths[j] }
    })
    and (at == depths.size or every depth in depths { depth <= depths[at] + 1 })
}

spec fn are_visited(crossed: Set<(Text, Text)>, visits: [Visit]) -> Bool {
  every joint in crossed {
    any visit in visits { visit.from == joint.0 and visit.section == joint.1 }
  }
}

// The search has entered `section` from `from`, after no more than `depth` steps.
spec fn is_reached(visits: [Visit], depths: [Int], from: Text, section: Text, depth: Int) -> Bool {
  visits.size == depths.size and any i in 0..visits.size {
    visits[i].from == from and visits[i].section == section and depths[i] <= depth
  }
}

// Unless it's barred, the way doesn't end at the exit, and if it leads on with no signal, the
// search has followed it.
spec fn Goal.is_tried(self, visits: [Visit], depths: [Int], depth: Int, way: Way) -> Bool {
  section = way.step.section
  if @barred.has((section, way.to)) { return true }
  (@plan.signals.get(@exit) is not some(end) or end.from != section or end.to != way.to)
    and (way.to is not some(next)
      or not is_unsignaled(@plan, section, next)
      or is_reached(visits, depths, section, next, depth + 1))
}

spec fn Goal.are_explored(self, visits: [Visit], depths: [Int], at: Int) -> Bool {
  at <= visits.size == depths.size and every i in 0..at {
    every way: Way {
      not is_way(@plan, visits[i].from, visits[i].section, way)
        or @is_tried(visits, depths, depths[i], way)
    }
  }
}

// The steps that led to a visit.
spec fn trail(visits: [Visit], last: Int) -> [Step] {
  decreases max(last, 0)

  if visits.get(last)?.before is some((earlier, step)) and 0 <= earlier < last {
    trail(visits, earlier) + [step]
  } else {
    []
  }
}

proof fn trail_is_run(goal: Goal, visits: [Visit], at: Int, last: Step, to: Text?) {
  require goal.are_sound(visits), 0 <= at < visits.size
  require last.section == visits[at].section, steers(goal.plan, visits[at].from, last, to)
  decreases at

  claim (trail(visits, at) + [last])[0].section == goal.first
  claim is_run(goal.plan, goal.approach, trail(visits, at) + [last], to)

  if visits[at].before is some((earlier, step)) {
    trail_is_run(goal, visits, earlier, step, last.section)
  }
}

proof fn trail_has_depth(goal: Goal, visits: [Visit], depths: [Int], at: Int, last: Int) {
  require goal.are_nearest_first(visits, depths, at), 0 <= last < visits.size
  decreases last

  claim trail(visits, last).size == depths[last]

  if visits[last].before is some((earlier, _)) {
    trail_has_depth(goal, visits, depths, at, earlier)
  }
}

// A path can't reach the exit by explored visits alone, so it passes one that's still waiting, and
// those are all at least as deep as number `at`.
proof fn none_is_shorter(goal: Goal, visits: [Visit], depths: [Int], at: Int) {
  require goal.are_nearest_first(visits, depths, at), goal.are_explored(visits, depths, at)

  claim every path: List<Step> {
    if goal.is_met_by(path) and goal.allows(path) { at < visits.size and depths[at] < path.size }
  } by {
    leaves_explored(goal, visits, depths, at, path, 0, 0)
  }
}

// Follows the path on from its step number `done`, which the search has reached as visit `i`.
proof fn leaves_explored(
  goal: Goal,
  visits: [Visit],
  depths: [Int],
  at: Int,
  path: List<Step>,
  done: Int,
  i: Int,
) {
  require goal.are_nearest_first(visits, depths, at), goal.are_explored(visits, depths, at)
  require goal.is_met_by(path), goal.allows(path), 0 <= done < path.size, 0 <= i < visits.size
  require visits[i].from == if done == 0 { goal.approach } else { path[done - 1].section }
  require visits[i].section == path[done].section, depths[i] <= done
  decreases path.size - done

  claim at < visits.size and depths[at] < path.size

  // An explored visit has had every way tried, so the path's next step has a visit too.
  if i < at {
    to = path.get(done + 1)?.section else goal.plan.signals[goal.exit].to
    prove every j in 0..visits.size {
      if visits[j].from == path[done].section
          and visits[j].section == to
          and depths[j] <= done + 1 {
        at < visits.size and depths[at] < path.size
      }
    } by {
      leaves_explored(goal, visits, depths, at, path, done + 1, j)
    }
  }
}
