// Decides which event calls a switch unlocked. An overlap and its onward route lock the same
// switches and neither knows of the other, so that falls to the last of them to let go.
import ./event { Event }
import ./lock { Lock, Report }
import ./plan { Plan }
import ./route { Step }

pub fn is_locked(locks: [Lock], section: Str) -> Bool {
  locks.any(lock => lock.holds(section) or lock.overlap_locks(section))
}

// Returns the events for what the routes reported in one command, which has left them as `locks`.
pub fn events_from(take reports: List<Report>, locks: [Lock], plan: Plan) -> List<Event> {
  var events = List<Event>(), let_go_later = Set<Text>()
  events.reserve(reports.size)
  while reports.pop() is some(report) {
    events.push(match take report {
      :event(event) => event
      :let_go(route, step) => Event {
        route,
        change: :freed(as_freed(step, locks, plan, edit let_go_later)),
      }
      :let_go_of_overlap(route, steps) => {
        freed = steps.map(step => as_freed(step, locks, plan, edit let_go_later))
        Event { route, change: :overlap_freed(freed) }
      }
    })
  }

  events.reverse()
  events
}

// This is the only place where an unlock is decided. It returns the step with its setting if
// letting go of it unlocks its switch, and otherwise without. It's asked about the latest report
// first.
fn as_freed(take step: Step, locks: [Lock], plan: Plan, edit let_go_later: Set<Text>) -> Step {
  // With no overlaps, nothing else can lock the switch, which saves a search of every route.
  if step.setting is none or plan.overlaps.is_empty() { return step }

  is_last = not let_go_later.has(step.section) and not is_locked(locks, step.section)
  let_go_later.add(step.section)
  if is_last { step } else { Step { section: step.section } }
}
