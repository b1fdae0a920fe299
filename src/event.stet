// What the interlocking reports: the things that a command caused, or why it was refused.
import ./route { RouteName, Setting, Step }

pub data Event { route: RouteName, change: Change }

pub type Change =
  | reserved(sections: List<Text>)
  | overlap_reserved(sections: List<Text>)
  | switch_moved(Setting)
  | switch_locked(Setting)
  | set_again  // The route was canceled, and its delay has now stopped.
  | signal_green
  | signal_stop
  | approach_locked(section: Text)  // From now on, canceling the route takes the delay.
  | held_for_approach(section: Text, delay: Duration)
  | held_for_doubt(section: Text, delay: Duration)  // No train was seen, but one may be there.
  | held_at_track_end(section: Text, delay: Duration)
  | reset(delay: Duration)
  | delay_ended
  | entered(section: Text)
  | ran_on(section: Text)  // The train passed the exit signal, into this section.
  // In these two, a step has its setting only if this unlocks its switch, as unlock.stet decides.
  | freed(Step)
  | overlap_freed(List<Step>)
  | released  // The route holds nothing any more.
  | fault(Fault)

// A detection that doesn't fit a train running along the route.
pub type Fault =
  | occupied_early(section: Text)  // No train had reached the section before this one.
  | emptied_early(section: Text)  // The train hadn't reached the next section.
  | emptied_ahead(section: Text)  // The train is still in the section before this one.
  | occupied_again(section: Text)  // The train had just left this section.
  | unsettled(section: Text)  // It changed while the route was waiting to be released.
  | passed_at_stop(section: Text, signal: Text)  // No onward route was waiting for the train.
  | occupied_in_overlap(section: Text, signal: Text)  // No train was followed to there.
  | emptied_in_overlap(section: Text, signal: Text)  // No onward route holds it.

pub type Refusal =
  | unknown_signal(Text)
  | unknown_section(Text)
  | not_next  // The exit signal isn't a next signal after the entry signal.
  | doubles_back
  | held(section: Text, by: RouteName)
  | occupied(section: Text)
  | suspect(section: Text, by: RouteName)  // Its detector gave that route a fault.
  | in_overlap(section: Text, of: RouteName)
  | overlap_not_free(Refusal)  // That's in the way in the requested route's own overlap.
  | not_set
  | already_ending(left: Duration)  // The route's delay is running.
  | train_in_route
  | faulty
  | no_fault
