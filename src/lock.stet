// The state machine of one route, from when it's set until it holds nothing.
import ./event { Event, Change, Fault }
import ./route { Route }

pub type Phase =
  | green   // The route is waiting for a train. In every other phase its signal is at stop.
  | faulty  // The detectors can't be trusted, so nothing is freed.

pub type Lock { pub readonly route: Route, pub readonly phase: Phase }

// A detector's change.
pub data Detection { section: Text, is_occupied: Bool }

pub fn Lock.new(take route: Route) -> Lock { Lock { route, phase: :green } }

pub fn Lock.holds(self, section: Str) -> Bool { @route.steps.any(step => step.section == section) }

pub fn Lock.detect(edit self, detection: Detection, edit events: List<Event>) {
  claim @route == old @route
  claim if @phase is :green { old @phase is :green and not @holds(detection.section) }

  if @phase is :green and @holds(detection.section) {
    @report(:signal_stop, edit events)
    @fault(:occupied_early(detection.section), edit events)
  }
}

fn Lock.fault(edit self, take fault: Fault, edit events: List<Event>) {
  @phase = :faulty
  @report(:fault(fault), edit events)
}

fn Lock.report(self, take change: Change, edit events: List<Event>) {
  events.push(Event { route: @route.name, change })
}
