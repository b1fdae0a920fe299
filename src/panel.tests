// What a reader of the events alone would believe. It checks that each event fits those before it.
import ./event { Event, Fault }
import ./route { RouteName }

pub data Panel {
  holders: Map<Text, RouteName> = Map(),
  overlaps: Map<Text, RouteName> = Map(),
  green: Set<Text> = Set(),
  faulty: Set<RouteName> = Set(),
  blamed: List<(Text, RouteName)> = [],  // The sections named by each unreleased route's faults.
  locked: Set<Text> = Set(),             // These two have the names of switches.
  reversed: Set<Text> = Set(),
}

pub fn Panel.read(edit self, event: Event) {
  match event.change {
    :reserved(reserved) => for section in reserved {
      // Whatever the rules for faults are, no train is sent over a detector that caused one.
      expect @blamed.all(blame => blame.0 != section)
      @holders[section] = event.route
    }
    :freed(step) => {
      expect @holders.swap_remove(step.section) == event.route
      if step.setting is some(setting) { expect @locked.swap_remove(setting.switch) }
    }
    :overlap_reserved(reserved) => for section in reserved {
      expect @blamed.all(blame => blame.0 != section) and not @overlaps.has(section)
      @overlaps[section] = event.route
    }
    :overlap_freed(steps) => for step in steps {
      expect @overlaps.swap_remove(step.section) == event.route
      if step.setting is some(setting) { expect @locked.swap_remove(setting.switch) }
    }
    :switch_locked(setting) => {
      expect @reversed.has(setting.switch) == (setting.position == :reverse)
      @locked.add(setting.switch)
    }
    :fault(cause) => {
      @faulty.add(event.route)
      @blamed.push((section_of(cause), event.route))
    }
    :released => @blamed.retain(blame => blame.1 != event.route)
    :reset(_) => expect @faulty.swap_remove(event.route)
    :signal_green => @green.add(event.route.entry)
    :signal_stop => expect @green.swap_remove(event.route.entry)
    :switch_moved(setting) => {
      expect not @locked.has(setting.switch)
      expect @reversed.has(setting.switch) == (setting.position == :normal)
      if setting.position == :reverse {
        @reversed.add(setting.switch)
      } else {
        _ = @reversed.swap_remove(setting.switch)
      }
    }
    else => {}
  }
}

// Whether a fault named this section or the route that holds it, and that route isn't yet released.
pub fn Panel.blames(self, section: Str) -> Bool {
  @blamed.any(((named, route)) => named == section or @holders.get(section) == route)
}

fn section_of(cause: Fault) -> Text {
  match cause {
    :occupied_early(section) | :occupied_again(section) | :unsettled(section) => section
    :emptied_early(section) | :emptied_ahead(section) => section
    :passed_at_stop(section, _) | :occupied_in_overlap(section, _) => section
    :emptied_in_overlap(section, _) => section
  }
}
