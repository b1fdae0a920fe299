// The reasons why the search finds the right path.
part of route

// Each visit is the start of the search, or one proper step on from an earlier visit.
spec fn are_sound(plan: Plan, approach: Text, first: Text, visits: [Visit]) -> Bool {
  every i, visit in visits {
    joins(plan.neighbors, visit.from, visit.section) and match visit.before {
      none => visit.from == approach and visit.section == first
      some((earlier, step)) => 0 <= earlier < i
        and step.section == visit.from
        and step.section == visits[earlier].section
        and steers(plan, visits[earlier].from, step, visit.section)
        and is_unsignaled(plan, visit.from, visit.section)
    }
  }
}

// The steps that led to a visit.
spec fn trail(visits: [Visit], at: Int) -> [Step] {
  decreases max(at, 0)

  if visits.get(at)?.before is some((earlier, step)) and 0 <= earlier < at {
    trail(visits, earlier) + [step]
  } else {
    []
  }
}

proof fn trail_is_run(
  plan: Plan,
  approach: Text,
  first: Text,
  visits: [Visit],
  at: Int,
  last: Step,
  to: Text?,
) {
  require are_sound(plan, approach, first, visits), 0 <= at < visits.size
  require last.section == visits[at].section, steers(plan, visits[at].from, last, to)
  decreases at

  claim (trail(visits, at) + [last])[0].section == first
  claim is_run(plan, approach, trail(visits, at) + [last], to)

  if visits[at].before is some((earlier, step)) {
    trail_is_run(plan, approach, first, visits, earlier, step, last.section)
  }
}
