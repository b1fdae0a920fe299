// What it means for a route to be right for a plan. Only claims use these rules, and they share no
// code with the search that they judge.
import ./plan { Plan, Switch }
import ./route { Position, Route, RouteName, Step, are_distinct }

pub spec fn fits(route: Route, plan: Plan) -> Bool {
  opaque

  is_path(plan, route.name, route.steps)
    and plan.signals.get(route.name.entry)?.from == route.approach
    and plan.signals.get(route.name.exit) is some(exit)
    and exit.to == route.beyond?.section
    and (route.beyond is not some(beyond) or admits(plan, exit.from, beyond))
    and route.overlap == (plan.overlaps.get(route.name.exit) else [])
}

// The steps begin just past the signal, and use no section twice.
pub spec fn is_overlap(plan: Plan, signal: Text, steps: [Step]) -> Bool {
  steps.size > 0
    and plan.signals.get(signal) is some(start)
    and start.to == steps[0].section
    and are_distinct(steps)
    and is_slide(plan, start.from, steps)
}

// A train that comes from `from` is steered through the steps and into the last, and no signal
// faces it between two of them.
pub spec fn is_slide(plan: Plan, from: Text, steps: [Step]) -> Bool {
  opaque

  every i in 0..steps.size {
    behind = if i == 0 { from } else { steps[i - 1].section }
    (i == 0 or is_unsignaled(plan, behind, steps[i].section))
      and if i + 1 == steps.size {
        admits(plan, behind, steps[i])
      } else {
        steers(plan, behind, steps[i], steps[i + 1].section)
      }
  }
}

// The route starts at the other's exit signal, and runs along the whole of its overlap.
pub spec fn is_onward(route: Route, behind: Route) -> Bool {
  route.name.entry == behind.name.exit
    and behind.overlap.size <= route.steps.size
    and every i in 0..behind.overlap.size { route.steps[i].section == behind.overlap[i].section }
}

// The steps take a train from the entry signal to the exit signal.
pub spec fn is_path(plan: Plan, name: RouteName, steps: [Step]) -> Bool {
  steps.size > 0
    and plan.signals.get(name.entry) is some(entry)
    and plan.signals.get(name.exit) is some(exit)
    and entry.to == steps[0].section
    and exit.from == steps[steps.size - 1].section
    and is_run(plan, entry.from, steps, exit.to)
}

// A train that comes from `from` is steered through all the steps and out into `to`, and no signal
// faces it between two of them.
pub spec fn is_run(plan: Plan, from: Text, steps: [Step], to: Text?) -> Bool {
  every i in 0..steps.size {
    behind = if i == 0 { from } else { steps[i - 1].section }
    ahead: Text? = if i + 1 == steps.size { to } else { steps[i + 1].section }
    steers(plan, behind, steps[i], ahead)
      and (i == 0 or is_unsignaled(plan, behind, steps[i].section))
  }
}

pub spec fn is_unsignaled(plan: Plan, from: Text, to: Text) -> Bool {
  every _, signal in plan.signals { signal.from != from or signal.to != to }
}

// A train that enters the step's section from `from` leaves it for `to`, which is none only where
// the track ends. If there's a switch, the step has to say how it lies.
pub spec fn steers(plan: Plan, from: Text, step: Step, to: Text?) -> Bool {
  joined = plan.neighbors.get(step.section) else return false
  is_way_on = match to {
    some(next) => next != from and joined.has(next)
    none => every other in joined { other == from }
  }

  is_set_right = match plan.switches.get(step.section) {
    none => step.setting is none and joined.size <= 2
    some(switch) => step.setting is some(setting)
      and setting.switch == switch.name
      and ((from == switch.toe and to == leg(switch, setting.position))
        or (to == switch.toe and from == leg(switch, setting.position)))
  }

  joined.has(from) and is_way_on and is_set_right
}

// The step asks just what it takes to let in a train from `from`, which at a toe is nothing.
pub spec fn admits(plan: Plan, from: Text, step: Step) -> Bool {
  if plan.switches.get(step.section) is some(switch) and from != switch.toe {
    step.setting is some(setting)
      and setting.switch == switch.name
      and from == leg(switch, setting.position)
  } else {
    step.setting is none
  }
}

spec fn leg(switch: Switch, position: Position) -> Text {
  match position {
    :normal => switch.normal
    :reverse => switch.reverse
  }
}
